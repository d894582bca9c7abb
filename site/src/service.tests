// Pushing a dish in Dinner service. What's saved is in saving.tests.
import test_tabs { BrowserTab, css, wait }
import ./helpers {
  after_one, at_start, dish, drag_to, figures, main_button, open_service, open_service_at,
  placement, play_shot, saved_pushes, scene, set_shot, shown_shot,
}

with test_tabs

test "a dish is pushed again from where it lies, three times, with the sliders as they were" {
  set_time_limit(120s)
  tab = open_service()
  play_shot(tab, 0, 20)
  tab.click("Push again")
  expect dish(tab) == after_one and shown_shot(tab) == "0° 20%"
  expect placement(tab, ".arrow") == "{after_one} rotate(0)" and tab.count(css(".last-try")) == 0
  play_shot(tab, 180, 20)
  tab.reload()
  expect dish(tab) == at_start and shown_shot(tab) == "180° 20%"
  play_shot(tab, 0, 20)
  expect dish(tab) == after_one and main_button(tab) == "Next table"
  tab.press("s")
  expect tab.is_visible("Table 2 · Monsieur Gaston") and shown_shot(tab) == "45° 70%"
}

test "a drag or a tap aims from where the dish lies, even after a replay" {
  tab = open_service()
  play_shot(tab, 0, 20)
  tab.type("Replay", "0")
  drag_to(tab, 251.8, 200)
  expect shown_shot(tab) == "90° 50%" and dish(tab) == after_one
  tab.point_at(scene(), 255, 345)
  tab.pointer_up()
  expect shown_shot(tab) == "0° 20%" and saved_pushes(tab) == 1
  tab.point_at(scene(), 101.8, 350)
  tab.pointer_down()
  tab.pointer_up()
  expect shown_shot(tab) == "180° 50%" and saved_pushes(tab) == 1

  // The table's start is now just another spot.
  drag_to(tab, 100, 350)
  tab.pointer_up()
  expect main_button(tab) == "Sliding…" and saved_pushes(tab) == 2
}

fn try_everything(tab: BrowserTab) {
  for key in ["escape", "left", "right", "right", "up", "down", "down"] { tab.press(key) }
  tab.press_in("Direction", "right")
  tab.press_in("Harder", "enter")
  tab.click(scene())
  drag_to(tab, 300, 200)
  tab.pointer_up()
}

test "nothing calls a push off, and nothing brings a fresh soufflé once it's served" {
  set_time_limit(120s)
  tab = open_service()
  set_shot(tab, 53, 76)
  tab.click("Slide")
  wait(500ms)
  try_everything(tab)
  tab.press("s")
  expect main_button(tab) == "Sliding…" and shown_shot(tab) == "53° 76%"
  wait(3s)
  stop = dish(tab)
  try_everything(tab)
  expect tab.is_visible("Served, 8 cm tall") and figures(tab) == ["8 cm", "15"]
  expect dish(tab) == stop and tab.value("Direction") == "53" and saved_pushes(tab) == 1
}

test "a press that's held through a slide doesn't push again when it's let go" {
  tab = open_service()
  set_shot(tab, 0, 20)
  if each(true, false) {
    drag_to(tab, 160, 350)
    tab.press("s")
  } else {
    tab.press("s")
    drag_to(tab, 160, 350)
  }

  wait(3s)
  tab.point_at(scene(), 300, 200)
  tab.pointer_up()
  expect main_button(tab) == "Push again" and saved_pushes(tab) == 1
}

test "nothing that's pressed at random breaks the service" {
  set_time_limit(120s)
  open_service_at(each(3, 7), [(90, 60)]).run_random_steps(40)
}
