// What's in sight, and where, at each size of window.
import random
import test_tabs { BrowserTab, css }
import ./helpers {
  Pointer, ask_for, expect_in_sight, go_to_table, main_button, open_game, open_game_for,
  open_service, open_service_at, play_shot, preview, saved_at, scene_box, shown_shot, swipe, tally,
}
import ./rules/evening { first_evening }

with test_tabs

test "on a phone held sideways, all that's needed is in sight, and a swipe beside it only scrolls" {
  set_time_limit(120s)
  (width, height) = each((640, 360), (667, 375), (740, 360), (844, 390), (932, 430))
  tab = open_game_for(:finger, width, height)
  for game in ["Practice", "Dinner service"] {
    tab.click(game)
    expect_in_sight(tab, ".scene, .dial input, .actions button, .tally dd", width, height)
    expect scene_box(tab).width >= 344.0
    (top, beside) = (scene_box(tab).y, F64(width) * 0.8)
    swipe(tab, beside, F64(height) - 20.0, 120)
    expect scene_box(tab).y < top - 100.0
    swipe(tab, beside, 20, F64(height) - 20.0)
    expect scene_box(tab).y == top
    expect tab.is_visible("Slide") and shown_shot(tab) == "45° 70%"
  }

  expect tally(tab) == ["1", "3", "€0"]
}

test "on a phone held sideways, a loss is as large as upright, and swipes reach the review" {
  set_time_limit(120s)
  tab = open_game_for(:finger, 360, 740)
  tab.click("Dinner service")
  play_shot(tab, 53, 76)
  upright = tab.bounding_box(css(".loss"))
  tab.resize(740, 360)
  expect tab.is_visible("Served, 8 cm tall") and tally(tab) == ["1", "0", "€32"]
  expect tab.texts(css(".loss")) == ["1: −2 cm"]
  sideways = tab.bounding_box(css(".loss"))
  expect sideways.width >= upright.width and sideways.height >= upright.height
  expect tab.is_visible("Next table")
  expect_in_sight(tab, ".actions button", 740, 360)
  swipe(tab, 600, 340, 100)

  // On a busy machine, Chromium scrolls up to a quarter more or less than the finger went. So short
  // swipes do the rest, until the page is 310 pixels down.
  for _ in 0..8 {
    if tab.bounding_box(css("html")).y > -310.0 { swipe(tab, 600, 340, 290) }
  }

  expect_in_sight(tab, ".ticket h2, .blame, .bill, .trace", 740, 360)
}

// These are on both sides of each size at which the styles change, and then drawn at random.
fn wide_windows() -> List<(Int, Int)> {
  var windows = List<(Int, Int)>(), rng = random.new(1)
  for width in [640, 832, 833, 899, 900, 1121, 2200, 3840] {
    for height in [360, 469, 470, 544, 545, width - 1] { windows.push((width, height)) }
  }

  for _ in 0..20 {
    width = 640 + rng.below(1000)
    windows.push((width, 360 + rng.below(width - 360)))
  }

  windows
}

// The counter, a bump's number and a loss's label. A number is measured by its disc, since the
// browser rounds a digit's width to whole pixels.
fn drawn_widths(tab: BrowserTab) -> List<F64> {
  [".scene", ".scene .blamed .disc", ".loss"].map(part => tab.bounding_boxes(css(part))[0].width)
}

// The end of an evening has the fullest header, and Practice's last table has the longest buttons.
test "any wide window has the counter and its controls in sight, with room beside it to scroll" {
  set_time_limit(240s)
  tab = open_game_for(each(Pointer.all), 360, 740)
  if each(false, true) {
    tab.store(
      :local,
      "evening",
      saved_at(7, first_evening[6]).replace(`"number":1`, `"number":9997`),
    )
    tab.click("Dinner service")
    expect tally(tab) == ["9997", "0", "€165"]
  } else {
    go_to_table(tab, 7)
    play_shot(tab, -159, 90)
    expect tab.is_visible("Try again") and tab.is_visible("Read the paper")
  }

  upright = drawn_widths(tab)
  for (width, height) in wide_windows() {
    tab.resize(width, height)
    expect_in_sight(tab, ".scene, .dial input, .actions button, .tally dd", width, height)
    picture = scene_box(tab)
    expect picture.x + picture.width <= F64(width) * 0.75
    for i, drawn in drawn_widths(tab) { expect drawn >= upright[i] }
    expect not tab.overflows_horizontally(css("html, .controls"))
  }
}

test "a label is drawn larger just where the counter is small" {
  set_time_limit(120s)
  tab = open_game()
  play_shot(tab, 53, 88)
  expect tab.texts(css(".loss")) == ["1: −1 cm"]
  for (width, height, scale) in [
    (576, 800, 1.6), (577, 800, 1.0), (640, 360, 1.6), (639, 360, 1.0),
    (899, 600, 1.6), (900, 600, 1.0), (1000, 469, 1.6), (1000, 470, 1.0),
  ] {
    tab.resize(width, height)

    // The label is 88 mm wide before it's enlarged, and the picture is 1040.
    drawn_scale = tab.bounding_box(css(".loss")).width / scene_box(tab).width * 1040.0 / 88.0
    expect drawn_scale.is_near(scale, 0.1)
  }
}

test "the controls go from below the counter to beside it at 640 pixels" {
  tab = open_game()
  tab.resize(639, 360)
  expect tab.bounding_box(css(".controls")).y >= scene_box(tab).y + scene_box(tab).height
  tab.resize(640, 360)
  controls = tab.bounding_box(css(".controls"))
  expect controls.x >= scene_box(tab).x + scene_box(tab).width and controls.y == scene_box(tab).y
}

test "a loss is still large enough to read on a phone" {
  tab = open_game()
  tab.resize(360, 800)
  play_shot(tab, 53, 88)

  // Its 88 mm would be 29 pixels if it weren't enlarged.
  expect tab.bounding_box(css(".loss")).width > 45.0
}

test "the key shares a line with the prompt at 1280 by 800, and fits a phone" {
  tab = open_game()
  tab.resize(1280, 800)
  expect tab.bounding_box(css(".apron")).height < 32.0
  for width in [320, 360] {
    tab.resize(width, 740)
    stage = tab.bounding_box(css(".stage"))
    for entry in tab.bounding_boxes(css(".guide-key span")) {
      expect stage.x <= entry.x and entry.x + entry.width <= stage.x + stage.width
    }
  }
}

test "the page fits a phone, with the counter and its button on one screen" {
  tab = open_game()
  tab.resize(360, 720)
  expect main_button(tab) == "Slide"
  expect_in_sight(tab, ".scene, .actions button", 360, 720)
  play_shot(tab, 40, 95)
  expect not tab.overflows_horizontally(css("html"))
}

test "the counter, the tally and the button are all on one screen" {
  (width, height) = each((360, 740), (1280, 800))
  tab = open_service()
  tab.resize(width, height)
  play_shot(tab, 90, 100)
  expect_in_sight(tab, ".scene, .tally dd, .tip-row, .actions", width, height)
  expect not tab.overflows_horizontally(css("html"))
}

test "the header is still one row at 1280 by 800, in either game" {
  tab = open_service()
  tab.resize(1280, 800)
  tab.click(each("Practice", "Dinner service"))
  trace = tab.bounding_box(css(".trace"))
  expect tab.bounding_box(css("main > header")).height < 45.0 and trace.y + trace.height <= 800.0
}

test "at any width, no part of the header lies over another" {
  set_time_limit(120s)
  tab = open_service_at(7, first_evening[6])
  tab.click(each("Practice", "Dinner service"))
  for width in [320, 600, 840, 900, 1024] {
    tab.resize(width, 700)
    parts = tab.bounding_boxes(css("hgroup > *, main > header > :not(hgroup)"))
    for i, part in parts { expect not parts[..i].any(other => other.overlaps(part)) }
    expect not tab.overflows_horizontally(css("html"))
  }
}

test "the button for choosing an evening adds no row to the header, even beside large totals" {
  set_time_limit(120s)
  tab = open_service_at(7, first_evening[6])
  for width in [900, 1024, 1130, 1280] {
    tab.resize(width, 800)
    expect tab.bounding_box(css("main > header")).height < 45.0
  }

  tab.resize(360, 740)
  (button, figures_row) = (tab.bounding_box("Choose an evening"), tab.bounding_box(css(".tally")))
  expect button.y < figures_row.y + figures_row.height
}

test "the dialog for choosing is all in sight, and so is evening 9999 once it has begun" {
  set_time_limit(120s)
  (width, height) = each((360, 740), (1280, 800))
  tab = open_service()
  tab.resize(width, height)
  ask_for(tab, "9999")
  expect preview(tab) == "On evening 9999, table 1 has a blueberry soufflé."
  expect_in_sight(tab, "dialog, dialog :is(h2, input, p, button)", width, height)
  tab.click("Begin")
  expect tally(tab) == ["9999", "3", "€0"]
  expect_in_sight(tab, ".scene, .tally dd, .actions, .choose", width, height)
}

test "the instructions open at their top on a phone that's held sideways" {
  tab = open_game()
  tab.resize(844, 390)
  tab.click("How to play")
  expect tab.bounding_box(css("dialog h2")).y >= tab.bounding_box(css("dialog")).y
}

test "every dialog opens at its first line, however short the screen" {
  set_time_limit(120s)
  tab = open_game()
  opener = each("How to play", "★ 0 of 21")
  for (width, height) in [(320, 480), (360, 560), (844, 390), (568, 320), (1280, 800)] {
    tab.resize(width, height)
    tab.click(opener)
    top = tab.bounding_box(css("dialog")).y
    expect tab.bounding_boxes(css("dialog :is(h2, p)")).all(line => line.y >= top)
    tab.press("escape")
    expect tab.is_focused(opener)
  }
}

test "on a phone, the paper's button for the next evening is in sight" {
  tab = open_service_at(7, first_evening[6])
  tab.resize(360, 740)
  tab.click("Read the paper")
  expect tab.bounding_box("Begin evening 2").y < 600.0
}
