import test_tabs { BrowserTab, css, wait }
import ./helpers { drawn, open_game, placement, play_shot, set_shot }

with test_tabs

fn entries(tab: BrowserTab) -> List<Text> { tab.texts(css(".account li")) }

// The first kick is 82, which is a sway of 58 and a bob of 24. In 750 ms they fade to 53 and 21.
// The second kick is 72, which takes 51 and 21 away.
test "the forecast comes true" {
  tab = open_game()
  set_shot(tab, 53, 76)
  expect tab.is_visible("Forecast") and entries(tab) == ["Bump 1: 0 → 82", "Bump 2: 74 → 2"]
  tab.click("Slide")
  expect tab.is_visible("No bumps, so no wobble.")
  wait(1s)
  expect entries(tab) == ["Bump 1: 0 → 82"]
  wait(3s)
  expect entries(tab) == ["Bump 1: 0 → 82, added most", "Bump 2: 74 → 2"]
}

// The chart spans 600 ticks and 110 of wobble, so a tick is 1/6 across and a point is 64/110 up.
test "the chart is drawn to scale" {
  tab = open_game()
  set_shot(tab, 53, 76)
  expect drawn(tab, ".envelope", "d")
    == "M 0 88 L 16.50 88.0 V 40.3 L 41.50 44.9 V 86.8 L 49.50 87.4 V 88"
  expect drawn(tab, ".marker:has(.stills)", "x") == "41.50%"
  expect drawn(tab, "line.limit", "y1") == "38.5" and tab.texts(css("text.limit")) == ["bears 85"]

  // 375 ms after the first bump, a sway of 55 is at its crest and a bob of 22 is in its trough.
  expect drawn(tab, ".wave.sway", "points").contains(" 29.00,96.3 ")
  expect drawn(tab, ".wave.bob", "points").contains(" 29.00,115.5 ")
}

test "the trace shows the bumps that cost height, even when the blame falls on another" {
  tab = open_game()
  play_shot(tab, 40, 95)
  expect tab.texts(css(".account .lost")) == [", −5 cm", ", −3 cm"]
  expect tab.texts(css(".account .culprit")) == ["Bump 1: 0 → 82, added most"]
  expect tab.texts(css(".marker:has(.excess) .bump")) == ["2", "3"]

  // The chart has grown to fit the second bump, which peaks at 131.
  expect drawn(tab, ".marker:nth-of-type(3) .excess", "y2") == "24.0"
  expect tab.is_visible("Served, 2 cm tall")
  expect tab.is_visible(
    "It lost 8 cm, at bumps 2 and 3. Blame bump 1, which added the most wobble (+82)."
  )
}

test "looking back through a slide doesn't change what the diner got" {
  tab = open_game()
  play_shot(tab, 40, 95)
  tab.type("Replay", "0")
  expect placement(tab, ".dessert") == "translate(100.0 350.0)"
  wait(7s)
  expect tab.is_visible("Served, 2 cm tall") and entries(tab).size == 4
}
