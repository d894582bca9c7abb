import test_tabs { css, wait }
import ./helpers {
  after_one, at_start, dish, drawn, open_game, placement, play_shot, set_shot, shown_shot,
}

with test_tabs

test "the first table is laid as its rules say" {
  tab = open_game()
  expect dish(tab) == at_start
  expect placement(tab, ".place") == "translate(860.0 118.0)"
  expect drawn(tab, ".rail", "d").ends_with("M 335 250 L 335 460 M 630 0 L 630 210")

  // Their outlines add 1.5, which makes the radii 105 and 30.
  expect drawn(tab, ".mat", "r") == "103.5" and drawn(tab, ".plate", "r") == "28.5"
}

test "a dish is drawn where it stops, and trying again keeps the shot" {
  tab = open_game()
  play_shot(tab, 0, 20)
  expect dish(tab) == after_one
  tab.click("Try again")
  expect dish(tab) == at_start and shown_shot(tab) == "0° 20%"
}

test "the small buttons change the shot by one" {
  tab = open_game()
  tab.click("Turn left")
  tab.click("Softer")
  expect shown_shot(tab) == "46° 69%"
  tab.click("Turn right")
  tab.click("Harder")
  expect shown_shot(tab) == "45° 70%"
}

test "a second press doesn't disturb a slide" {
  tab = open_game()
  set_shot(tab, 0, 20)
  tab.click("Slide")
  wait(1s)
  tab.press("enter")

  // The slide takes 275 ticks, which is 1375 ms.
  wait(300ms)
  expect tab.is_visible("Sliding…")
  wait(200ms)
  expect tab.is_visible("Not served")
}

test "changing the shot in the middle of a slide starts afresh, with no review" {
  tab = open_game()
  tab.click("Slide")
  wait(1s)
  expect dish(tab) != at_start
  tab.click("Harder")
  wait(7s)
  expect dish(tab) == at_start and tab.is_visible("One Gruyère soufflé")
}

test "a slide waits while its tab is hidden" {
  tab = open_game()
  tab.click("Slide")
  wait(500ms)
  tab.hide()
  wait(1m)
  tab.show()
  wait(200ms)
  expect tab.is_visible("Sliding…")
}

test "keys don't reach the counter while the instructions are open" {
  tab = open_game()
  tab.click("How to play")
  tab.press("s")
  tab.press("up")
  expect tab.is_visible("How to slide a soufflé")
  tab.press("escape")
  expect not tab.is_visible("How to slide a soufflé")
  expect tab.is_visible("Slide") and shown_shot(tab) == "45° 70%"
}

test "the page fits a phone, with the counter and its button on one screen" {
  tab = open_game()
  tab.resize(360, 720)
  button = tab.bounding_box("Slide")
  expect button.y + button.height <= 720.0
  play_shot(tab, 40, 95)
  expect not tab.overflows_horizontally(css("html"))
}

test "the instructions open at their top on a phone that's held sideways" {
  tab = open_game()
  tab.resize(844, 390)
  tab.click("How to play")
  expect tab.bounding_box(css("dialog h2")).y >= tab.bounding_box(css("dialog")).y
}

test "every dialog opens at its first line, however short the screen" {
  set_time_limit(120s)
  tab = open_game()
  opener = each("How to play", "★ 0 of 21")
  for (width, height) in [(320, 480), (360, 560), (844, 390), (568, 320), (1280, 800)] {
    tab.resize(width, height)
    tab.click(opener)
    top = tab.bounding_box(css("dialog")).y
    expect tab.bounding_boxes(css("dialog :is(h2, p)")).all(line => line.y >= top)
    tab.press("escape")
    expect tab.is_focused(opener)
  }
}

test "sound that's turned off stays off after a reload" {
  tab = open_game()
  expect tab.attribute("Sound", "aria-pressed") == "true"
  tab.click("Sound")
  tab.reload()
  expect tab.attribute("Sound", "aria-pressed") == "false"
}

test "nothing that's pressed at random breaks the page" {
  set_time_limit(120s)
  open_game().run_random_steps(80)
}

test "the instructions explain the service, and what the keys do in it" {
  tab = open_game()
  tab.click("How to play")
  expect tab.has_text(css("dialog"), "one soufflé and three pushes")
  expect tab.has_text(css("dialog"), "€4 for each cm, and €20 more")
  expect tab.has_text(css("dialog"), "press “Choose an evening” in Dinner service")
  expect tab.is_visible("Call off a drag or a slide")
  tab.press("escape")
  tab.click("Dinner service")
  tab.click("How to play")
  expect tab.is_visible("Call off a drag") and not tab.is_visible("Call off a drag or a slide")
}
