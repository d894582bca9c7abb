// The page in windows that are wider than they're tall.
import random
import test_tabs { BoundingBox, BrowserTab, css }
import ./helpers {
  Pointer, expect_in_sight, go_to_table, open_game, open_game_for, play_shot, saved_at, scene,
  shown_shot, tally,
}
import ./rules/evening { first_evening }

with test_tabs

fn counter(tab: BrowserTab) -> BoundingBox { tab.bounding_box(scene()) }

// All of these are in the window's pixels, however far the page has scrolled.
fn swipe(tab: BrowserTab, x: F64, from: F64, to: F64) {
  tab.finger_down(css("html"), x, from - tab.bounding_box(css("html")).y)
  tab.finger_move(css("html"), x, to - tab.bounding_box(css("html")).y)
  tab.finger_up()
}

test "on a phone held sideways, all that's needed is in sight, and a swipe beside it only scrolls" {
  set_time_limit(120s)
  (width, height) = each((640, 360), (667, 375), (740, 360), (844, 390), (932, 430))
  tab = open_game_for(:finger, width, height)
  for game in ["Practice", "Dinner service"] {
    tab.click(game)
    expect_in_sight(tab, ".scene, .dial input, .actions button, .tally dd", width, height)
    expect counter(tab).width >= 344.0
    (top, beside) = (counter(tab).y, F64(width) * 0.8)
    swipe(tab, beside, F64(height) - 20.0, 120)
    expect counter(tab).y < top - 100.0
    swipe(tab, beside, 20, F64(height) - 20.0)
    expect counter(tab).y == top
    expect tab.is_visible("Slide") and shown_shot(tab) == "45° 70%"
  }

  expect tally(tab) == ["1", "3", "€0"]
}

test "on a phone held sideways, a loss is as large as upright, and swipes reach the review" {
  set_time_limit(120s)
  tab = open_game_for(:finger, 360, 740)
  tab.click("Dinner service")
  play_shot(tab, 53, 76)
  upright = tab.bounding_box(css(".loss"))
  tab.resize(740, 360)
  expect tab.is_visible("Served, 8 cm tall") and tally(tab) == ["1", "0", "€32"]
  expect tab.texts(css(".loss")) == ["1: −2 cm"]
  sideways = tab.bounding_box(css(".loss"))
  expect sideways.width >= upright.width and sideways.height >= upright.height
  expect tab.is_visible("Next table")
  expect_in_sight(tab, ".actions button", 740, 360)
  swipe(tab, 600, 340, 20)
  expect_in_sight(tab, ".ticket h2, .blame, .bill, .trace", 740, 360)
}

// These are on both sides of each size at which the styles change, and then drawn at random.
fn wide_windows() -> List<(Int, Int)> {
  var windows = List<(Int, Int)>(), rng = random.new(1)
  for width in [640, 832, 833, 899, 900, 1121, 2200, 3840] {
    for height in [360, 469, 470, 544, 545, width - 1] { windows.push((width, height)) }
  }

  for _ in 0..20 {
    width = 640 + rng.below(1000)
    windows.push((width, 360 + rng.below(width - 360)))
  }

  windows
}

// The counter, a bump's number and a loss's label. A number is measured by its disc, since the
// browser rounds a digit's width to whole pixels.
fn drawn_widths(tab: BrowserTab) -> List<F64> {
  [".scene", ".scene .blamed .disc", ".loss"].map(part => tab.bounding_boxes(css(part))[0].width)
}

// The end of an evening has the fullest header, and Practice's last table has the longest buttons.
test "any wide window has the counter and its controls in sight, with room beside it to scroll" {
  set_time_limit(240s)
  tab = open_game_for(each(Pointer.all), 360, 740)
  if each(false, true) {
    tab.store(
      :local,
      "evening",
      saved_at(7, first_evening[6]).replace(`"number":1`, `"number":9997`),
    )
    tab.click("Dinner service")
    expect tally(tab) == ["9997", "0", "€165"]
  } else {
    go_to_table(tab, 7)
    play_shot(tab, -159, 90)
    expect tab.is_visible("Try again") and tab.is_visible("Read the paper")
  }

  upright = drawn_widths(tab)
  for (width, height) in wide_windows() {
    tab.resize(width, height)
    expect_in_sight(tab, ".scene, .dial input, .actions button, .tally dd", width, height)
    picture = counter(tab)
    expect picture.x + picture.width <= F64(width) * 0.75
    for i, drawn in drawn_widths(tab) { expect drawn >= upright[i] }
    expect not tab.overflows_horizontally(css("html, .controls"))
  }
}

test "a swipe that begins on a slider keeps the shot and its review, but a tap or a drag sets it" {
  set_time_limit(120s)
  (slider, tapped, dragged) =
    each(("Direction", "-179° 76%", "180° 76%"), ("Push strength", "53° 10%", "53° 100%"))
  tab = open_game_for(:finger, 740, 360)
  play_shot(tab, 53, 76)
  (track, top) = (tab.bounding_box(slider), counter(tab).y)
  swipe(tab, track.x + 30.0, track.y + track.height / 2.0, track.y - 40.0)
  expect counter(tab).y < top - 20.0
  expect shown_shot(tab) == "53° 76%" and tab.is_visible("Try again")
  expect [tab.value("Direction"), tab.value("Push strength")] == ["53", "76"]

  middle = track.height / 2.0
  tab.finger_down(slider, 2, middle)
  tab.finger_up()
  expect shown_shot(tab) == tapped
  tab.finger_down(slider, 60, middle)
  tab.finger_move(slider, track.width - 2.0, middle)
  expect shown_shot(tab) == dragged
  tab.finger_up()
  expect shown_shot(tab) == dragged
}

test "a label is drawn larger just where the counter is small" {
  set_time_limit(120s)
  tab = open_game()
  play_shot(tab, 53, 88)
  expect tab.texts(css(".loss")) == ["1: −1 cm"]
  for (width, height, scale) in [
    (576, 800, 1.6), (577, 800, 1.0), (640, 360, 1.6), (639, 360, 1.0),
    (899, 600, 1.6), (900, 600, 1.0), (1000, 469, 1.6), (1000, 470, 1.0),
  ] {
    tab.resize(width, height)

    // The label is 88 mm wide before it's enlarged, and the picture is 1040.
    drawn_scale = tab.bounding_box(css(".loss")).width / counter(tab).width * 1040.0 / 88.0
    expect drawn_scale.is_near(scale, 0.1)
  }
}

test "the controls go from below the counter to beside it at 640 pixels" {
  tab = open_game()
  tab.resize(639, 360)
  expect tab.bounding_box(css(".controls")).y >= counter(tab).y + counter(tab).height
  tab.resize(640, 360)
  controls = tab.bounding_box(css(".controls"))
  expect controls.x >= counter(tab).x + counter(tab).width and controls.y == counter(tab).y
}
