import test_tabs { BrowserTab, css, open_blank_tab, wait }
import ./helpers {
  Pointer, open_game, open_game_for, placement, play_shot, scene, scene_box, shown_shot, stage,
}
import ./rules/marks { picture_corner, picture_size }
import ./rules/vector { Vector, at }

with test_tabs

// The dish is at (100, 350), so this ends 144 across and 192 up, which is 240 away at 53°.
fn drag_out(tab: BrowserTab) {
  tab.point_at(scene(), 100, 350)
  tab.pointer_down()
  tab.point_at(scene(), 244, 158)
}

test "a drag aims at the pointer, and letting go slides" {
  tab = open_game()
  drag_out(tab)
  expect shown_shot(tab) == "53° 80%" and tab.is_visible("Slide")
  expect placement(tab, ".arrow") == "translate(100.0 350.0) rotate(-53)"
  tab.pointer_up()
  expect tab.is_visible("Sliding…")
}

test "a drag is called off by Escape, or by letting go on the dish" {
  tab = open_game()
  drag_out(tab)
  if each(true, false) { tab.press("escape") } else { tab.point_at(scene(), 105, 345) }
  tab.pointer_up()
  expect shown_shot(tab) == "45° 70%" and tab.is_visible("Slide")
}

test "letting go on the top of the soufflé calls a drag off too" {
  tab = open_game()
  drag_out(tab)
  tab.point_at(scene(), 100, 305)
  tab.pointer_up()
  expect shown_shot(tab) == "45° 70%" and tab.is_visible("Slide")
}

// The middle of each side of what the browser drew, moved outward by `margin` millimeters.
fn sides_of(tab: BrowserTab, selector: Str, margin: F64) -> List<Vector> {
  (picture, part) = (scene_box(tab), tab.bounding_box(css(selector)))
  scale = picture_size.x / picture.width
  half = at(part.width, part.height) * (scale / 2.0)
  center = picture_corner + at(part.x - picture.x, part.y - picture.y) * scale + half
  (across, down) = (at(half.x + margin, 0), at(0, half.y + margin))
  [center - across, center + across, center - down, center + down]
}

test "letting go or clicking on any part of the dish keeps the shot" {
  set_time_limit(120s)
  tab = open_game()
  for part in [".plate", ".ramekin", ".sides", ".crust"] {
    for point in sides_of(tab, ".dessert {part}", -1.0) {
      drag_out(tab)
      tab.point_at(scene(), point.x, point.y)
      tab.pointer_up()
      expect shown_shot(tab) == "45° 70%" and tab.is_visible("Slide")
      tab.pointer_down()
      tab.pointer_up()
      expect shown_shot(tab) == "45° 70%"
    }
  }
}

test "letting go just beside the dish slides it" {
  tab = open_game()
  for point in sides_of(tab, ".dessert", 10.0) {
    drag_out(tab)
    tab.point_at(scene(), point.x, point.y)
    tab.pointer_up()
    expect tab.is_visible("Sliding…")
    tab.press("escape")
  }
}

test "a click aims without sliding, and a pointer that isn't pressed does nothing" {
  tab = open_game()
  tab.point_at(scene(), 250, 350)
  tab.pointer_down()
  tab.pointer_up()
  tab.point_at(scene(), 244, 158)
  expect shown_shot(tab) == "0° 50%" and tab.is_visible("Slide")
}

test "a click after a review keeps the shot, and shows where it stopped" {
  tab = open_game()
  play_shot(tab, 0, 20)
  tab.click(scene())
  expect shown_shot(tab) == "0° 20%" and tab.is_visible("Slide")
  tab.click("Harder")
  expect placement(tab, ".last-try") == "translate(251.8 350.0)"
  expect tab.texts(css(".last-try text")) == ["0°", "20%"]
}

fn middle_of_scene(tab: BrowserTab) -> Vector {
  picture = scene_box(tab)
  at((picture.width / 2.0).round(), (picture.height / 2.0).round())
}

test "a tap that strays 8 pixels after a review keeps the shot, and slides nothing" {
  (pointer, width, height) = each((Pointer.finger, 360, 740), (Pointer.mouse, 1280, 800))
  tab = open_game_for(pointer, width, height)
  play_shot(tab, 53, 76)
  middle = middle_of_scene(tab)
  pointer.press(tab, stage(), middle)
  pointer.move(tab, stage(), middle + at(8, 0))
  pointer.lift(tab)
  expect shown_shot(tab) == "53° 76%" and tab.is_visible("Slide")
}

test "a finger that goes 16 pixels aims and slides, even if it comes back" {
  tab = open_game_for(:finger, 360, 740)
  play_shot(tab, 53, 76)
  middle = middle_of_scene(tab)
  tab.finger_down(stage(), middle.x, middle.y)
  tab.finger_move(stage(), middle.x + 16.0, middle.y)

  // The middle is 400 mm across from the dish and 190 mm up, and 16 pixels is another 48 mm.
  expect shown_shot(tab) == "23° 100%" and tab.is_visible("Slide")
  if each(false, true) {
    tab.finger_move(stage(), middle.x, middle.y)
    expect shown_shot(tab) == "25° 100%"
  }

  tab.finger_up()
  expect tab.is_visible("Sliding…")
}

test "on any screen, a press slides the dish exactly when it has been 12 pixels from its start" {
  set_time_limit(120s)
  pointer = each(Pointer.all)
  tab = open_game_for(pointer, 1280, 800)
  for (width, height) in [(320, 568), (844, 390), (1280, 800), (2560, 1440)] {
    tab.resize(width, height)
    middle = middle_of_scene(tab)
    for stray in [at(11, 0), at(0, -11), at(-8, 8), at(-12, 0), at(0, 12), at(9, -9)] {
      pointer.press(tab, stage(), middle)
      pointer.move(tab, stage(), middle + stray)

      // Two strays of 11 pixels don't add up to a drag, and coming back doesn't undo one.
      pointer.move(tab, stage(), middle)
      pointer.lift(tab)
      expect tab.is_visible("Sliding…") == (stray.length() >= 12.0)
      tab.press("escape")
    }
  }
}

test "a touch that's interrupted slides nothing" {
  tab = open_blank_tab()
  tab.add_touch_screen()
  tab.visit("/")
  tab.finger_down(scene(), 30, 30)
  tab.finger_move(scene(), 244, 158)
  wait(100ms)
  expect shown_shot(tab) == "53° 80%" and tab.is_visible("Slide")
  tab.cancel_touch()
  expect shown_shot(tab) == "45° 70%" and tab.is_visible("Slide")
}

test "a menu that opens in the middle of a drag calls it off" {
  tab = open_game()
  drag_out(tab)
  tab.fire_event(scene(), "contextmenu")
  tab.point_at(scene(), 300, 300)
  expect shown_shot(tab) == "45° 70%"
}

test "a stray click on the counter doesn't disturb a slide" {
  tab = open_game()
  tab.click("Slide")
  tab.click(scene())
  expect tab.is_visible("Sliding…") and shown_shot(tab) == "45° 70%"
}
