import test_tabs { wait }
import ./helpers {
  main_button, open_game, open_game_for, open_service, play_shot, saved_pushes, scene_box, set_shot,
  shown_shot, swipe, tally,
}

with test_tabs

test "a double click slides again in Practice, but not in service" {
  tab = open_game()
  play_shot(tab, 0, 20)
  tab.double_click("Try again")
  expect main_button(tab) == "Sliding…" and shown_shot(tab) == "0° 20%"
  tab.click("Dinner service")
  play_shot(tab, 0, 20)
  tab.double_click("Push again")
  expect main_button(tab) == "Slide" and tally(tab)[1] == "2"
}

test "a double click or a held key doesn't play a push again" {
  tab = open_service()
  play_shot(tab, 0, 20)
  if each(true, false) {
    tab.double_click("Push again")
  } else {
    tab.focus("Push again")
    tab.key_down("enter")
    tab.key_repeat("enter")
  }

  expect main_button(tab) == "Slide" and saved_pushes(tab) == 1
}

test "the small buttons change the shot by one" {
  tab = open_game()
  tab.click("Turn left")
  tab.click("Softer")
  expect shown_shot(tab) == "46° 69%"
  tab.click("Turn right")
  tab.click("Harder")
  expect shown_shot(tab) == "45° 70%"
}

test "a second press doesn't disturb a slide" {
  tab = open_game()
  set_shot(tab, 0, 20)
  tab.click("Slide")
  wait(1s)
  tab.press("enter")

  // The slide takes 275 ticks, which is 1375 ms.
  wait(300ms)
  expect tab.is_visible("Sliding…")
  wait(200ms)
  expect tab.is_visible("Not served")
}

test "a swipe that begins on a slider keeps the shot and its review, but a tap or a drag sets it" {
  set_time_limit(120s)
  (slider, tapped, dragged) =
    each(("Direction", "-179° 76%", "180° 76%"), ("Push strength", "53° 10%", "53° 100%"))
  tab = open_game_for(:finger, 740, 360)
  play_shot(tab, 53, 76)
  (track, top) = (tab.bounding_box(slider), scene_box(tab).y)
  swipe(tab, track.x + 30.0, track.y + track.height / 2.0, track.y - 40.0)
  expect scene_box(tab).y < top - 20.0
  expect shown_shot(tab) == "53° 76%" and tab.is_visible("Try again")
  expect [tab.value("Direction"), tab.value("Push strength")] == ["53", "76"]

  middle = track.height / 2.0
  tab.finger_down(slider, 2, middle)
  tab.finger_up()
  expect shown_shot(tab) == tapped
  tab.finger_down(slider, 60, middle)
  tab.finger_move(slider, track.width - 2.0, middle)
  expect shown_shot(tab) == dragged
  tab.finger_up()
  expect shown_shot(tab) == dragged
}

test "a second finger on a slider doesn't move it until one of them lifts" {
  tab = open_game_for(:finger, 1280, 800)

  // Chromium doesn't move the slider for every second finger, but it does for this one.
  tab.finger_down("Direction", 133, 10)
  tab.finger_down("Direction", 100, 10, finger: 2)
  expect shown_shot(tab) == "45° 70%"
  tab.finger_up(finger: 2)
  tab.finger_up()
  expect shown_shot(tab) == "5° 70%"
}
