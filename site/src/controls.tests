import test_tabs
import ./helpers { main_button, open_game, play_shot, shown_shot, tally }

with test_tabs

test "a double click slides again in Practice, but not in service" {
  tab = open_game()
  play_shot(tab, 0, 20)
  tab.double_click("Try again")
  expect main_button(tab) == "Sliding…" and shown_shot(tab) == "0° 20%"
  tab.click("Dinner service")
  play_shot(tab, 0, 20)
  tab.double_click("Push again")
  expect main_button(tab) == "Slide" and tally(tab)[1] == "2"
}
