import test_tabs { BrowserTab, css, wait }
import ./helpers { go_to_table, open_game, shown_shot }

with test_tabs

test "the arrows aim, and S slides and then tries again" {
  tab = open_game()
  for key in ["left", "left", "right", "down", "down", "down", "up"] { tab.press(key) }
  expect shown_shot(tab) == "46° 68%"
  tab.press("s")
  wait(7s)
  expect tab.is_visible("Try again")
  tab.press("s")
  expect tab.is_visible("Slide")
}

test "a key that's held goes on aiming, but doesn't skip the review" {
  tab = open_game()
  tab.key_down("up")
  tab.key_repeat("up")
  tab.key_up("up")
  expect shown_shot(tab) == "45° 72%"
  tab.key_down("s")
  wait(7s)
  tab.key_repeat("s")
  expect tab.is_visible("Try again")
}

test "Escape calls a slide off" {
  tab = open_game()
  tab.press("s")
  wait(500ms)
  tab.press("escape")
  wait(7s)
  expect tab.is_visible("Slide")
}

test "an arrow on a slider moves only that slider" {
  tab = open_game()
  tab.press_in("Push strength", "right")
  expect shown_shot(tab) == "45° 71%"
}

test "the up arrow still pushes harder once a table has been chosen" {
  tab = open_game()
  go_to_table(tab, 2)
  tab.press("up")
  expect shown_shot(tab) == "45° 71%"
}

fn choices(tab: BrowserTab) -> List<Text> { tab.texts(css(".dial .reading, .ticket .heading")) }

test "wherever the focus is, an arrow changes just one of the direction, the push and the table" {
  set_time_limit(120s)
  tab = open_game()

  // That's enough presses of Tab to go round every control.
  for _ in 0..18 {
    for key in ["left", "right", "up", "down"] {
      before = choices(tab)
      tab.press(key)
      after = choices(tab)
      expect [0, 1, 2].count(i => after[i] != before[i]) == 1
    }

    tab.press("tab")
  }
}

test "a slide that's called off and begun again at once starts from the beginning" {
  tab = open_game()
  tab.press("s")
  wait(2s)
  expect tab.count(css(".impact")) > 0
  tab.press("escape")
  tab.press("s")
  wait(200ms)
  expect tab.is_visible("Sliding…") and tab.count(css(".impact")) == 0
}
