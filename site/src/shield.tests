import test_tabs { BrowserTab, css, wait }
import ./helpers {
  Pointer, ask_for, is_dialog_open, open_game_for, open_service, play_shot, saved_at, set_shot,
  shown_shot, tally,
}
import ./rules/evening { first_evening }
import ./rules/vector { Vector, at }

with test_tabs

// What takes a press at this spot in the window, and where the spot is from its corner.
fn target_at(tab: BrowserTab, spot: Vector) -> (Text, Vector) {
  target = css(if is_dialog_open(tab) { "dialog" } else { "html" })
  box = tab.bounding_box(target)
  (target, spot - at(box.x, box.y))
}

fn middle_of(tab: BrowserTab, target: Str) -> Vector {
  box = tab.bounding_box(target)
  at(box.x + box.width / 2.0, box.y + box.height / 2.0)
}

fn press_once(tab: BrowserTab, pointer: Pointer, spot: Vector) {
  (target, point) = target_at(tab, spot)
  pointer.press(tab, target, point)
  pointer.lift(tab)
}

fn press_twice(tab: BrowserTab, pointer: Pointer, spot: Vector) {
  if pointer == :mouse {
    (target, point) = target_at(tab, spot)
    tab.point_at(target, point.x, point.y)
    return tab.double_click(target)
  }

  press_once(tab, pointer, spot)
  wait(150ms)

  // A finger never comes down quite where it did.
  press_once(tab, pointer, spot + at(-15, 10))
}

test "a double click that closes the dialog for choosing an evening leaves the aim alone" {
  set_time_limit(120s)
  tab = open_service()
  ask_for(tab, "7")
  tab.double_click("Begin")
  expect tally(tab)[0] == "7" and shown_shot(tab) == "45° 70%"
  set_shot(tab, 53, 76)
  tab.click("Choose an evening")
  tab.double_click("Back to the counter")
  expect not is_dialog_open(tab) and shown_shot(tab) == "53° 76%"
  tab.click("Choose an evening")
  press_twice(tab, :mouse, at(200, 250))
  expect not is_dialog_open(tab) and shown_shot(tab) == "53° 76%"
  tab.click("Slide")
  wait(7s)
  expect tally(tab) == ["7", "0", "€60"]
}

test "a double click or tap on the paper's button doesn't aim, but one a second later does" {
  set_time_limit(120s)
  (pointer, width, height, aimed) =
    each((Pointer.mouse, 1280, 800, "24° 100%"), (Pointer.finger, 360, 740, "49° 100%"))
  tab = open_game_for(pointer, width, height)
  tab.store(:local, "evening", saved_at(7, first_evening[6]))
  tab.click("Dinner service")
  tab.click("Read the paper")
  spot = middle_of(tab, "Begin evening 2")
  press_twice(tab, pointer, spot)
  expect tally(tab) == ["2", "3", "€0"] and shown_shot(tab) == "45° 70%"
  wait(1s)
  press_once(tab, pointer, spot)
  expect shown_shot(tab) == aimed
}

// Each of these does something when it's pressed, and lies outside the dialogs at 1280 by 800.
fn controls() -> List<Text> {
  ["Harder", "Direction", "Sound", "How to play", css(".actions button:first-child")]
}

test "wherever a double click or tap closes a dialog, nothing beneath it changes" {
  set_time_limit(240s)
  pointer = each(Pointer.all)
  (game, opener) = each(
    ("Practice", "How to play"),
    ("Practice", "★ 3 of 21"),
    ("Dinner service", "Choose an evening"),
    ("Dinner service", "Read the paper"),
  )
  tab = open_game_for(pointer, 1280, 800)
  if opener == "Read the paper" { tab.store(:local, "evening", saved_at(7, first_evening[6])) }
  tab.click(game)
  if game == "Practice" { play_shot(tab, 53, 76) }
  before = tab.screen()

  // The first two are on the counter and the chart, and the last stands for the dialog's button.
  var spots: List<Vector?> = [at(200, 250), at(200, 680)]
  for control in controls() { spots.push(middle_of(tab, control)) }
  for spot in spots + [none] {
    tab.press_in(opener, "enter")
    tab.focus("Back to the counter")
    press_twice(tab, pointer, spot else middle_of(tab, "Back to the counter"))
    expect tab.screen() == before and tab.is_focused(opener)
    wait(1s)
  }
}

test "the second half doesn't slide the dish, even if it's held and dragged" {
  set_time_limit(120s)
  pointer = each(Pointer.all)
  tab = open_game_for(pointer, 1280, 800)
  tab.click("Dinner service")
  tab.click("Choose an evening")
  spot = middle_of(tab, "Back to the counter")
  press_once(tab, pointer, spot)
  wait(400ms)
  pointer.press(tab, css("html"), spot)
  wait(1s)
  pointer.move(tab, css("html"), spot + at(-100, -100))
  pointer.lift(tab)
  expect tally(tab) == ["1", "3", "€0"] and shown_shot(tab) == "45° 70%"
}

test "a press elsewhere works as soon as a dialog has closed, and so does one after Escape" {
  set_time_limit(120s)
  pointer = each(Pointer.all)
  tab = open_game_for(pointer, 1280, 800)
  tab.click("How to play")
  press_once(tab, pointer, at(200, 250))
  press_once(tab, pointer, middle_of(tab, "Harder"))
  expect shown_shot(tab) == "45° 71%"
  tab.click("How to play")
  tab.press("escape")
  press_once(tab, pointer, middle_of(tab, "Harder"))
  expect shown_shot(tab) == "45° 72%"
}
