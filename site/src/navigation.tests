import test_tabs { BrowserTab, css }
import ./helpers { drag_to, main_button, open_game, open_service, set_shot, shown_shot, tally }

with test_tabs

fn open_in_mid_drag() -> BrowserTab {
  tab = open_game()
  set_shot(tab, 53, 76)
  drag_to(tab, 300, 200)
  expect tab.is_visible("Let go on the dish to cancel.") and shown_shot(tab) == "37° 83%"
  tab
}

test "a drag that's held through a switch to service aims and slides in neither game" {
  tab = open_in_mid_drag()
  tab.press_in("Dinner service", "enter")
  tab.pointer_up()
  expect tally(tab)[1] == "3" and shown_shot(tab) == "45° 70%"
  tab.click("Practice")
  expect shown_shot(tab) == "53° 76%"
}

test "a drag that's held as another table is chosen slides nothing there" {
  tab = open_in_mid_drag()
  tab.press_in(css("[role=tab]:nth-child(1)"), "right")
  tab.pointer_up()
  expect tab.is_visible("Table 2 · Monsieur Gaston")
  expect main_button(tab) == "Slide" and shown_shot(tab) == "45° 70%"
}

test "choosing the game that's already on calls a drag off too" {
  tab = open_in_mid_drag()
  tab.press_in("Practice", "enter")
  tab.pointer_up()
  expect main_button(tab) == "Slide" and shown_shot(tab) == "53° 76%"
}

test "a drag is called off when the window loses the focus" {
  tab = open_in_mid_drag()
  tab.hide()
  tab.show()
  tab.pointer_up()
  expect main_button(tab) == "Slide" and shown_shot(tab) == "53° 76%"
}

test "a drag that's held as the dialog opens plays no push" {
  tab = open_service()
  drag_to(tab, 300, 200)
  tab.press_in("Choose an evening", "enter")
  tab.press("escape")
  tab.pointer_up()
  expect tally(tab) == ["1", "3", "€0"] and shown_shot(tab) == "45° 70%"
}
