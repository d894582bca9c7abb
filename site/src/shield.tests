import test_tabs { BrowserTab, css, wait }
import ./helpers {
  Pointer, first_evening, open_game_for, open_service, saved_at, set_shot, shown_shot, tally,
}
import ./rules/vector { Vector, at }

with test_tabs

fn is_dialog_open(tab: BrowserTab) -> Bool { tab.count(css("dialog")) > 0 }

// What takes a press at this spot in the window, and where the spot is from its corner.
fn target_at(tab: BrowserTab, spot: Vector) -> (Text, Vector) {
  target = css(if is_dialog_open(tab) { "dialog" } else { "html" })
  box = tab.bounding_box(target)
  (target, spot - at(box.x, box.y))
}

fn middle_of(tab: BrowserTab, target: Str) -> Vector {
  box = tab.bounding_box(target)
  at(box.x + box.width / 2.0, box.y + box.height / 2.0)
}

fn press_once(tab: BrowserTab, pointer: Pointer, spot: Vector) {
  (target, point) = target_at(tab, spot)
  pointer.press(tab, target, point)
  pointer.lift(tab)
}

fn press_twice(tab: BrowserTab, pointer: Pointer, spot: Vector) {
  if pointer == :mouse {
    (target, point) = target_at(tab, spot)
    tab.point_at(target, point.x, point.y)
    return tab.double_click(target)
  }

  press_once(tab, pointer, spot)
  wait(150ms)
  press_once(tab, pointer, spot)
}

test "a double click that closes the dialog for choosing an evening leaves the aim alone" {
  set_time_limit(120s)
  tab = open_service()
  tab.click("Choose an evening")
  tab.type("Evening number", "7")
  tab.double_click("Begin")
  expect tally(tab)[0] == "7" and shown_shot(tab) == "45° 70%"
  set_shot(tab, 53, 76)
  tab.click("Choose an evening")
  tab.double_click("Back to the counter")
  expect not is_dialog_open(tab) and shown_shot(tab) == "53° 76%"
  tab.click("Choose an evening")
  press_twice(tab, :mouse, at(200, 250))
  expect not is_dialog_open(tab) and shown_shot(tab) == "53° 76%"
  tab.click("Slide")
  wait(7s)
  expect tally(tab) == ["7", "0", "€60"]
}

test "a double click or tap on the paper's button doesn't aim, but one a second later does" {
  set_time_limit(120s)
  (pointer, width, height, aimed) =
    each((Pointer.mouse, 1280, 800, "24° 100%"), (Pointer.finger, 360, 740, "49° 100%"))
  tab = open_game_for(pointer, width, height)
  tab.store(:local, "evening", saved_at(7, first_evening[6]))
  tab.click("Dinner service")
  tab.click("Read the paper")
  spot = middle_of(tab, "Begin evening 2")
  press_twice(tab, pointer, spot)
  expect tally(tab) == ["2", "3", "€0"] and shown_shot(tab) == "45° 70%"
  wait(1s)
  press_once(tab, pointer, spot)
  expect shown_shot(tab) == aimed
}
