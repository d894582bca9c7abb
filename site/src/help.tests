import test_tabs { css }
import ./helpers { open_game, shown_shot }

with test_tabs

test "keys don't reach the counter while the instructions are open" {
  tab = open_game()
  tab.click("How to play")
  tab.press("s")
  tab.press("up")
  expect tab.is_visible("How to slide a soufflé")
  tab.press("escape")
  expect not tab.is_visible("How to slide a soufflé")
  expect tab.is_visible("Slide") and shown_shot(tab) == "45° 70%"
}

test "the instructions explain the service, and what the keys do in it" {
  tab = open_game()
  tab.click("How to play")
  expect tab.has_text(css("dialog"), "one soufflé and three pushes")
  expect tab.has_text(css("dialog"), "€4 for each cm, and €20 more")
  expect tab.has_text(css("dialog"), "press “Choose an evening” in Dinner service")
  expect tab.is_visible("Call off a drag or a slide")
  tab.press("escape")
  tab.click("Dinner service")
  tab.click("How to play")
  expect tab.is_visible("Call off a drag") and not tab.is_visible("Call off a drag or a slide")
}
