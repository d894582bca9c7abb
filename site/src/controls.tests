import test_tabs { wait }
import ./helpers {
  main_button, open_game, open_service, play_shot, saved_pushes, set_shot, shown_shot, tally,
}

with test_tabs

test "a double click slides again in Practice, but not in service" {
  tab = open_game()
  play_shot(tab, 0, 20)
  tab.double_click("Try again")
  expect main_button(tab) == "Sliding…" and shown_shot(tab) == "0° 20%"
  tab.click("Dinner service")
  play_shot(tab, 0, 20)
  tab.double_click("Push again")
  expect main_button(tab) == "Slide" and tally(tab)[1] == "2"
}

test "a double click or a held key doesn't play a push again" {
  tab = open_service()
  play_shot(tab, 0, 20)
  if each(true, false) {
    tab.double_click("Push again")
  } else {
    tab.focus("Push again")
    tab.key_down("enter")
    tab.key_repeat("enter")
  }

  expect main_button(tab) == "Slide" and saved_pushes(tab) == 1
}

test "the small buttons change the shot by one" {
  tab = open_game()
  tab.click("Turn left")
  tab.click("Softer")
  expect shown_shot(tab) == "46° 69%"
  tab.click("Turn right")
  tab.click("Harder")
  expect shown_shot(tab) == "45° 70%"
}

test "a second press doesn't disturb a slide" {
  tab = open_game()
  set_shot(tab, 0, 20)
  tab.click("Slide")
  wait(1s)
  tab.press("enter")

  // The slide takes 275 ticks, which is 1375 ms.
  wait(300ms)
  expect tab.is_visible("Sliding…")
  wait(200ms)
  expect tab.is_visible("Not served")
}
