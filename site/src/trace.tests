import test_tabs { BrowserTab, css, wait }
import ./helpers {
  Pointer, at_start, dish, drawn, go_to_table, open_game, open_game_for, open_service_at, placement,
  play_shot, set_shot,
}
import ./rules/vector { Vector, at }

with test_tabs

fn entries(tab: BrowserTab) -> List<Text> { tab.texts(css(".account li")) }

// The first kick is 82, which is a sway of 58 and a bob of 24. In 750 ms they fade to 53 and 21.
// The second kick is 72, which takes 51 and 21 away.
test "the forecast comes true" {
  tab = open_game()
  set_shot(tab, 53, 76)
  expect tab.is_visible("Forecast") and entries(tab) == ["Bump 1: 0 → 82", "Bump 2: 74 → 2"]
  tab.click("Slide")
  expect tab.is_visible("No bumps, so no wobble.")
  wait(1s)
  expect entries(tab) == ["Bump 1: 0 → 82"]
  wait(3s)
  expect entries(tab) == ["Bump 1: 0 → 82, added most", "Bump 2: 74 → 2"]
}

// The chart spans 600 ticks and 110 of wobble, so a tick is 1/6 across and a point is 64/110 up.
test "the chart is drawn to scale" {
  tab = open_game()
  set_shot(tab, 53, 76)
  expect drawn(tab, ".envelope", "d")
    == "M 0 88 L 16.50 88.0 V 40.3 L 41.50 44.9 V 86.8 L 49.50 87.4 V 88"
  expect drawn(tab, ".marker:has(.stills)", "x") == "41.50%"
  expect drawn(tab, "line.limit", "y1") == "38.5" and tab.texts(css("text.limit")) == ["bears 85"]

  // 375 ms after the first bump, a sway of 55 is at its crest and a bob of 22 is in its trough.
  expect drawn(tab, ".wave.sway", "points").contains(" 29.00,96.3 ")
  expect drawn(tab, ".wave.bob", "points").contains(" 29.00,115.5 ")
}

test "the trace shows the bumps that cost height, even when the blame falls on another" {
  tab = open_game()
  play_shot(tab, 40, 95)
  expect tab.texts(css(".account .lost")) == [", −5 cm", ", −3 cm"]
  expect tab.texts(css(".account .culprit")) == ["Bump 1: 0 → 82, added most"]
  expect tab.texts(css(".marker:has(.excess) .bump")) == ["2", "3"]

  // The chart has grown to fit the second bump, which peaks at 131.
  expect drawn(tab, ".marker:nth-of-type(3) .excess", "y2") == "24.0"
  expect tab.is_visible("Served, 2 cm tall")
  expect tab.is_visible(
    "It lost 8 cm, at bumps 2 and 3. Blame bump 1, which added the most wobble (+82)."
  )
}

test "looking back through a slide doesn't change what the diner got" {
  tab = open_game()
  play_shot(tab, 40, 95)
  tab.type("Replay", "0")
  expect dish(tab) == at_start
  wait(7s)
  expect tab.is_visible("Served, 2 cm tall") and entries(tab).size == 4
}

fn plot() -> Text { css(".plot") }

// Where a moment is drawn, going by where the browser put the "1 s" and "2 s" lines.
fn spot_of(tab: BrowserTab, seconds: F64) -> Vector {
  left = tab.bounding_box(plot()).x
  lines = tab.bounding_boxes(css(".plot .second")).map(line => line.x + line.width / 2.0 - left)
  at(lines[0] + (lines[1] - lines[0]) * (seconds - 1.0), 60)
}

fn replayed_ms(tab: BrowserTab) -> Int {
  (tab.value("Replay").to_int() else panic("a slider holds a number")) * 5
}

fn press_at(tab: BrowserTab, pointer: Pointer, seconds: F64) {
  pointer.press(tab, plot(), spot_of(tab, seconds))
  pointer.lift(tab)
}

test "on a phone, a press on the chart goes to its moment, and a drag holds at either end" {
  tab = open_game_for(:finger, 360, 740)
  play_shot(tab, 53, 76)
  press_at(tab, :finger, 0.525)
  expect 500 <= replayed_ms(tab) <= 550 and tab.texts(css(".closeup .main dd"))[1] == "80"
  press_at(tab, :finger, 2.0)
  expect 1975 <= replayed_ms(tab) <= 2025
  tab.finger_down(plot(), 100, 60)
  tab.finger_move(plot(), tab.bounding_box(plot()).width + 15.0, 60)
  expect tab.attribute("Replay", "aria-valuetext") == "2.18 seconds"
  tab.finger_move(plot(), -40, 60)
  expect replayed_ms(tab) == 0
}

test "on a wide screen, a press on the chart of a long slide goes to its moment" {
  tab = open_game_for(:mouse, 1280, 800)
  go_to_table(tab, 7)
  play_shot(tab, -28, 95)
  press_at(tab, :mouse, 0.1)
  expect 85 <= replayed_ms(tab) <= 115
  press_at(tab, :mouse, 4.0)
  expect 3985 <= replayed_ms(tab) <= 4015
}

// A gentle push fills less than half of the chart, and a hard one nearly all of a longer chart.
test "at any width, the replay is within 2 pixels of a press or a drag, or else at the nearer end" {
  set_time_limit(120s)
  (pointer, push) = each((Pointer.finger, 20), (Pointer.mouse, 20), (Pointer.mouse, 100))
  tab = open_game_for(pointer, 1280, 800)
  play_shot(tab, 20, push)
  stop = F64(replayed_ms(tab)) / 1000.0
  for (width, height) in [(320, 1400), (900, 700), (2560, 1440)] {
    tab.resize(width, height)
    (start_x, stop_x) = (spot_of(tab, 0.0).x, spot_of(tab, stop).x)
    chart_width = tab.bounding_box(plot()).width
    for (from, to) in [(0.01, 0.37), (0.99, 0.13), (0.29, 1.02), (0.61, -0.02)] {
      for share in [from, to] {
        spot = at(chart_width * share, 60)
        if share == from {
          pointer.press(tab, plot(), spot)
        } else {
          pointer.move(tab, plot(), spot)
        }

        shown = spot_of(tab, F64(replayed_ms(tab)) / 1000.0)
        expect shown.x.is_near(spot.x.clamp(start_x, stop_x), 2.0)
      }

      pointer.lift(tab)
    }
  }
}

test "the keys go on from where the chart was pressed, and a pointer that's let go does nothing" {
  tab = open_game()
  play_shot(tab, 53, 76)
  press_at(tab, :mouse, 1.0)
  tab.point_at(plot(), 20, 60)
  tab.press("right")
  tab.press("right")
  expect tab.attribute("Replay", "aria-valuetext") == "1.01 seconds"
  tab.press("end")
  expect replayed_ms(tab) == 2180
  tab.press("home")
  expect replayed_ms(tab) == 0
}

test "a press on a chart that's partly out of sight doesn't scroll the page" {
  tab = open_game_for(:mouse, 1280, 560)
  tab.press("s")
  wait(7s)
  chart = tab.bounding_box(plot())
  expect chart.y < 540.0 and chart.y + chart.height > 560.0
  Pointer.mouse.press(tab, css("main"), at(300, 540))
  expect tab.is_focused("Replay") and tab.bounding_box(plot()).y == chart.y
}

test "a second finger on the chart is ignored, and one that goes up it still scrolls the page" {
  tab = open_game_for(:finger, 360, 740)
  play_shot(tab, 53, 76)
  tab.finger_down(plot(), 60, 60)
  held = replayed_ms(tab)
  tab.finger_down(plot(), 120, 60, finger: 2)
  tab.finger_up(finger: 2)
  expect replayed_ms(tab) == held
  tab.finger_up()
  top = tab.bounding_box(plot()).y
  tab.finger_down(plot(), 60, 100)
  tab.finger_move(plot(), 60, 10)
  tab.finger_up()
  expect tab.bounding_box(plot()).y < top - 50.0
  press_at(tab, :finger, 2.0)
  expect 1975 <= replayed_ms(tab) <= 2025
}

test "a press past the stop leaves a soufflé that has settled as it is" {
  tab = open_game()
  play_shot(tab, 53, 68)
  wait(3s)
  settled = placement(tab, ".closeup .crown")
  press_at(tab, :mouse, 2.9)
  wait(1s)
  expect placement(tab, ".closeup .crown") == settled
}

test "the chart and the list cover a whole journey, and show where each push began" {
  tab = open_service_at(2, [(39, 42)])
  set_shot(tab, -27, 66)
  expect tab.texts(css(".account h2")) == ["Forecast", "Trace"]
  expect entries(tab)
    == ["Push 2", "Bump 2: 39 → 76", "Bump 3: 71 → 17", "Push 1", "Bump 1: 0 → 54"]
  play_shot(tab, -27, 66)
  expect entries(tab)
    == ["Push 1", "Bump 1: 0 → 54, added most", "Push 2", "Bump 2: 39 → 76", "Bump 3: 71 → 17"]
  expect tab.texts(css(".marker .bump")) == ["2", "3", "1"]

  // The second push comes at 2.76 s, on a chart of 5 s.
  expect tab.texts(css(".push-moment")) == ["P1", "P2"]
  expect tab.count(css(`.push-moment[x="0.00%"], .push-moment[x="55.20%"]`)) == 2
  expect tab.attribute("Replay", "aria-valuetext") == "4.25 seconds"
  tab.type("Replay", "0")
  expect dish(tab) == "translate(100.0 120.0)"
}

test "a later push plays on from its own start" {
  tab = open_service_at(2, [(39, 42)])
  set_shot(tab, -27, 66)
  tab.click("Slide")

  // It takes 1.49 s.
  wait(1400ms)
  expect tab.is_visible("Sliding…")
  wait(300ms)
  expect tab.is_visible("Served, 10 cm tall")
}

test "a forecast with no bumps doesn't say that a wobbling soufflé is still" {
  tab = open_service_at(2, [(39, 42)])
  set_shot(tab, 180, 10)
  expect tab.texts(css(".account p")) == ["No more bumps."]
}

test "the times under a very long journey don't run together on a phone" {
  tab = open_service_at(5, [(-162, 100), (-53, 100), (-44, 100)])
  tab.resize(360, 740)
  expect tab.texts(css(".time")).last() == "24 s"
  times = tab.bounding_boxes(css(".time"))
  for i in 1..times.size { expect not times[i].overlaps(times[i - 1]) }
}
