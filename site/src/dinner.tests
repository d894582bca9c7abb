import test_tabs { BrowserTab, becomes_true, css, wait }
import ./helpers {
  after_one, at_start, dish, drag_to, figures, go_to_table, main_button, open_game, open_service,
  placement, play_shot, saved_pushes, scene, set_shot, shown_shot,
}

with test_tabs

test "the page opens in Practice, and a reload returns to the game that it was in" {
  tab = open_game()
  expect tab.is_visible("One Gruyère soufflé") and tab.is_visible("Ask the chef")
  tab.click("Dinner service")
  tab.reload()
  expect tab.attribute("Dinner service", "aria-pressed") == "true"
  expect tab.is_visible("One lemon soufflé") and tab.texts(css(".closeup dd"))[2] == "70"
  expect not tab.is_visible("Ask the chef") and not tab.has_text(css(".ticket"), "Bank it")
  tab.click("Practice")
  tab.reload()
  expect tab.is_visible("One Gruyère soufflé") and tab.has_text(css(".ticket"), "Bank it")
}

test "each window keeps to its own game, and a new one opens in the last" {
  first = open_service()
  second = open_game()
  expect second.is_visible("One lemon soufflé")
  first.click("Practice")
  second.reload()
  expect second.is_visible("One lemon soufflé") and first.is_visible("One Gruyère soufflé")
}

test "each game keeps its own table and sliders" {
  tab = open_game()
  go_to_table(tab, 3)
  set_shot(tab, 10, 40)
  tab.click("Dinner service")
  expect tab.is_visible("Table 1 · Madame Odile") and shown_shot(tab) == "45° 70%"
  set_shot(tab, -20, 30)
  tab.click("Practice")
  expect tab.is_visible("Table 3 · Little Zoé") and shown_shot(tab) == "10° 40%"
  tab.click("Dinner service")
  expect shown_shot(tab) == "-20° 30%"
}

test "a dish is pushed again from where it lies, three times, with the sliders as they were" {
  set_time_limit(120s)
  tab = open_service()
  play_shot(tab, 0, 20)
  tab.click("Push again")
  expect dish(tab) == after_one and shown_shot(tab) == "0° 20%"
  expect placement(tab, ".arrow") == "{after_one} rotate(0)" and tab.count(css(".last-try")) == 0
  play_shot(tab, 180, 20)
  tab.reload()
  expect dish(tab) == at_start and shown_shot(tab) == "180° 20%"
  play_shot(tab, 0, 20)
  expect dish(tab) == after_one and main_button(tab) == "Next table"
  tab.press("s")
  expect tab.is_visible("Table 2 · Monsieur Gaston") and shown_shot(tab) == "45° 70%"
}

test "a drag or a tap aims from where the dish lies, even after a replay" {
  tab = open_service()
  play_shot(tab, 0, 20)
  tab.type("Replay", "0")
  drag_to(tab, 251.8, 200)
  expect shown_shot(tab) == "90° 50%" and dish(tab) == after_one
  tab.point_at(scene(), 255, 345)
  tab.pointer_up()
  expect shown_shot(tab) == "0° 20%" and saved_pushes(tab) == 1
  tab.point_at(scene(), 101.8, 350)
  tab.pointer_down()
  tab.pointer_up()
  expect shown_shot(tab) == "180° 50%" and saved_pushes(tab) == 1

  // The table's start is now just another spot.
  drag_to(tab, 100, 350)
  tab.pointer_up()
  expect main_button(tab) == "Sliding…" and saved_pushes(tab) == 2
}

fn try_everything(tab: BrowserTab) {
  for key in ["escape", "left", "right", "right", "up", "down", "down"] { tab.press(key) }
  tab.press_in("Direction", "right")
  tab.press_in("Harder", "enter")
  tab.click(scene())
  drag_to(tab, 300, 200)
  tab.pointer_up()
}

test "nothing calls a push off, and nothing brings a fresh soufflé once it's served" {
  set_time_limit(120s)
  tab = open_service()
  set_shot(tab, 53, 76)
  tab.click("Slide")
  wait(500ms)
  try_everything(tab)
  tab.press("s")
  expect main_button(tab) == "Sliding…" and shown_shot(tab) == "53° 76%"
  wait(3s)
  stop = dish(tab)
  try_everything(tab)
  expect tab.is_visible("Served, 8 cm tall") and figures(tab) == ["8 cm", "15"]
  expect dish(tab) == stop and tab.value("Direction") == "53" and saved_pushes(tab) == 1
}

test "a press that's held through a slide doesn't push again when it's let go" {
  tab = open_service()
  set_shot(tab, 0, 20)
  if each(true, false) {
    drag_to(tab, 160, 350)
    tab.press("s")
  } else {
    tab.press("s")
    drag_to(tab, 160, 350)
  }

  wait(3s)
  tab.point_at(scene(), 300, 200)
  tab.pointer_up()
  expect main_button(tab) == "Push again" and saved_pushes(tab) == 1
}

test "a double click or a held key doesn't play a push again" {
  tab = open_service()
  play_shot(tab, 0, 20)
  if each(true, false) {
    tab.double_click("Push again")
  } else {
    tab.focus("Push again")
    tab.key_down("enter")
    tab.key_repeat("enter")
  }

  expect main_button(tab) == "Slide" and saved_pushes(tab) == 1
}

test "a soufflé that can be pushed again holds its pose, however long the wait" {
  set_time_limit(120s)
  tab = open_service()
  set_shot(tab, 90, 35)
  tab.click("Slide")
  expect becomes_true(5s, () => tab.is_visible("Push again"))
  (pose, stopped) = (placement(tab, ".closeup .crown"), figures(tab))
  expect stopped[1] != "0"
  wait(10s)
  expect placement(tab, ".closeup .crown") == pose and figures(tab) == stopped
  tab.click("Push again")
  wait(10s)
  expect placement(tab, ".closeup .crown") == pose and figures(tab) == stopped
}

test "after a reload or a visit to Practice in the middle of a push, the dish is at its stop" {
  tab = open_service()
  set_shot(tab, 0, 20)
  tab.click("Slide")
  wait(200ms)
  if each(true, false) {
    tab.reload()
  } else {
    tab.click("Practice")
    expect dish(tab) == at_start and main_button(tab) == "Slide"
    tab.click("Dinner service")
  }

  expect dish(tab) == after_one and tab.is_visible("Not served") and saved_pushes(tab) == 1
}

test "a slide in Practice that's left for service earns nothing in either" {
  tab = open_game()
  set_shot(tab, 53, 76)
  tab.click("Slide")
  wait(1s)
  tab.click("Dinner service")
  wait(7s)
  expect dish(tab) == at_start and tab.stored(:local, "evening") is none
  tab.click("Practice")
  expect tab.is_visible("★ 0 of 21")
}

test "two windows share one evening, and neither plays the other's push again" {
  set_time_limit(120s)
  (first, second, practicing) = (open_service(), open_service(), open_game())
  practicing.click("Practice")
  set_shot(practicing, 53, 76)
  practicing.click("Slide")
  set_shot(first, 0, 20)
  first.click("Slide")
  expect dish(second) == after_one and main_button(second) == "Push again"

  // The second window pushes while the first is still playing its own push back.
  play_shot(second, 180, 20)
  expect dish(first) == at_start and dish(second) == at_start and saved_pushes(first) == 2
  expect practicing.is_visible("Served, 10 cm tall")
}

test "a window that hasn't heard of a push can't play over it" {
  tab = open_service()
  played = `{"number":1,"earlier":[],"pushes":[{"direction":0,"push":20}]}`
  tab.store(:local, "evening", played, is_heard: false)
  tab.click("Slide")
  expect tab.stored(:local, "evening") == played
  expect dish(tab) == after_one and main_button(tab) == "Push again"
}

test "a push that can't be saved isn't played, since a reload would take it back" {
  tab = open_service()
  tab.set_storage_full(true)
  play_shot(tab, 0, 20)
  expect dish(tab) == at_start and tab.count(css(".unsaved")) == 1
  tab.set_storage_full(false)
  play_shot(tab, 0, 20)
  expect dish(tab) == after_one and saved_pushes(tab) == 1 and tab.count(css(".unsaved")) == 0
}
