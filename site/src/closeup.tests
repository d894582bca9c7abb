import test_tabs { css, wait }
import ./helpers { open_game, placement, play_shot, set_shot }

with test_tabs

const upright = "translate(0.0 -53.0) rotate(0.0)"

test "the figures follow the soufflé" {
  tab = open_game()
  expect tab.texts(css(".closeup dd")) == ["10 cm", "0", "85", "1.50 s", "0.50 s"]
  play_shot(tab, 53, 76)
  tab.type("Replay", "99")
  expect tab.texts(css(".closeup .main dd")) == ["10 cm", "82"]
}

test "the soufflé is drawn leaning with its sway, and squatting with its bob" {
  tab = open_game()
  expect placement(tab, ".closeup .crown") == upright
  play_shot(tab, 53, 76)

  // The sway is 55 and the bob is -22 at this tick, and each is drawn at 34/110 of its size.
  tab.type("Replay", "174")
  expect placement(tab, ".closeup .crown").starts_with("translate(17.0 -46.2)")
  expect placement(tab, ".dessert .crown") == placement(tab, ".closeup .crown")
}

test "a sunken soufflé settles down, but doesn't rise again" {
  tab = open_game()
  play_shot(tab, 40, 95)
  wait(10s)
  expect tab.texts(css(".closeup dd"))[0] == "2 cm"
  expect placement(tab, ".closeup .crown") == "translate(0.0 -27.4) rotate(0.0)"
  expect placement(tab, ".dessert .crown") == placement(tab, ".closeup .crown")
}

test "a soufflé that settles after it has stopped earns no star for that" {
  tab = open_game()
  set_shot(tab, 53, 68)
  tab.click("Slide")
  wait(4s)
  expect tab.is_visible("Try again") and placement(tab, ".closeup .crown") != upright
  wait(10s)
  expect placement(tab, ".closeup .crown") == upright and tab.count(css(".earned")) == 2
}
