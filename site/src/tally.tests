import test_tabs { css, wait }
import ./helpers { open_service, open_service_at, play_shot, set_shot, tally, tips }
import ./rules/evening { first_evening }

with test_tabs

test "a push is counted as it sets off, and its tip only once it stops" {
  tab = open_service()
  expect tally(tab) == ["1", "3", "€0"] and tips(tab) == "– – – – – – –"
  set_shot(tab, 53, 76)
  tab.click("Slide")
  wait(1s)
  expect tally(tab) == ["1", "2", "€0"] and tips(tab) == "– – – – – – –"
  wait(3s)
  expect tally(tab) == ["1", "0", "€32"] and tips(tab) == "€32 – – – – – –"
  tab.click("Next table")
  expect tally(tab) == ["1", "3", "€32"] and tips(tab) == "€32 – – – – – –"
}

test "the row of tables can't be used to skip or go back" {
  tab = open_service()
  play_shot(tab, 53, 76)
  tab.click("Next table")
  for number in [1, 3] { tab.click(css(".tip-row li:nth-child({number})")) }
  expect tab.is_visible("Table 2 · Monsieur Gaston")
  expect tab.texts(css(".tip-row [aria-current=step] b")) == ["Table 2"]
}

test "the counter, the tally and the button are all on one screen" {
  (width, height) = each((360, 740), (1280, 800))
  tab = open_service()
  tab.resize(width, height)
  play_shot(tab, 90, 100)
  for part in tab.bounding_boxes(css(".scene, .tally dd, .tip-row, .actions")) {
    expect 0.0 <= part.y and part.y + part.height <= F64(height)
  }

  expect not tab.overflows_horizontally(css("html"))
}

test "the header is still one row at 1280 by 800, in either game" {
  tab = open_service()
  tab.resize(1280, 800)
  tab.click(each("Practice", "Dinner service"))
  trace = tab.bounding_box(css(".trace"))
  expect tab.bounding_box(css("main > header")).height < 45.0 and trace.y + trace.height <= 800.0
}

test "at any width, no part of the header lies over another" {
  set_time_limit(120s)
  tab = open_service_at(7, first_evening[6])
  tab.click(each("Practice", "Dinner service"))
  for width in [320, 600, 840, 900, 1024] {
    tab.resize(width, 700)
    parts = tab.bounding_boxes(css("hgroup > *, main > header > :not(hgroup)"))
    for i, part in parts { expect not parts[..i].any(other => other.overlaps(part)) }
    expect not tab.overflows_horizontally(css("html"))
  }
}
