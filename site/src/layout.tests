// The page in windows that are wider than they're tall.
import test_tabs { BoundingBox, BrowserTab, css }
import ./helpers { expect_in_sight, open_game_for, play_shot, shown_shot, tally }

with test_tabs

fn counter(tab: BrowserTab) -> BoundingBox { tab.bounding_box(css(".scene")) }

// All of these are in the window's pixels, however far the page has scrolled.
fn swipe(tab: BrowserTab, x: F64, from: F64, to: F64) {
  tab.finger_down(css("html"), x, from - tab.bounding_box(css("html")).y)
  tab.finger_move(css("html"), x, to - tab.bounding_box(css("html")).y)
  tab.finger_up()
}

test "on a phone held sideways, all that's needed is in sight, and a swipe beside it only scrolls" {
  set_time_limit(120s)
  (width, height) = each((640, 360), (667, 375), (740, 360), (844, 390), (932, 430))
  tab = open_game_for(:finger, width, height)
  for game in ["Practice", "Dinner service"] {
    tab.click(game)
    expect_in_sight(tab, ".scene, .dial input, .actions button, .tally dd", width, height)
    expect counter(tab).width >= 344.0
    (top, beside) = (counter(tab).y, F64(width) * 0.8)
    swipe(tab, beside, F64(height) - 20.0, 120)
    expect counter(tab).y < top - 100.0
    swipe(tab, beside, 20, F64(height) - 20.0)
    expect counter(tab).y == top
    expect tab.is_visible("Slide") and shown_shot(tab) == "45° 70%"
  }

  expect tally(tab) == ["1", "3", "€0"]
}

test "on a phone held sideways, a loss is as large as upright, and swipes reach the review" {
  set_time_limit(120s)
  tab = open_game_for(:finger, 360, 740)
  tab.click("Dinner service")
  play_shot(tab, 53, 76)
  upright = tab.bounding_box(css(".loss"))
  tab.resize(740, 360)
  expect tab.is_visible("Served, 8 cm tall") and tally(tab) == ["1", "0", "€32"]
  expect tab.texts(css(".loss")) == ["1: −2 cm"]
  sideways = tab.bounding_box(css(".loss"))
  expect sideways.width >= upright.width and sideways.height >= upright.height
  expect tab.is_visible("Next table")
  expect_in_sight(tab, ".actions button", 740, 360)
  swipe(tab, 600, 340, 20)
  expect_in_sight(tab, ".ticket h2, .blame, .bill, .trace", 740, 360)
}
