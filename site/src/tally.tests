import test_tabs { css, wait }
import ./helpers { open_service, play_shot, set_shot, tally, tips }

with test_tabs

test "a push is counted as it sets off, and its tip only once it stops" {
  tab = open_service()
  expect tally(tab) == ["1", "3", "€0"] and tips(tab) == "– – – – – – –"
  set_shot(tab, 53, 76)
  tab.click("Slide")
  wait(1s)
  expect tally(tab) == ["1", "2", "€0"] and tips(tab) == "– – – – – – –"
  wait(3s)
  expect tally(tab) == ["1", "0", "€32"] and tips(tab) == "€32 – – – – – –"
  tab.click("Next table")
  expect tally(tab) == ["1", "3", "€32"] and tips(tab) == "€32 – – – – – –"
}

test "the row of tables can't be used to skip or go back" {
  tab = open_service()
  play_shot(tab, 53, 76)
  tab.click("Next table")
  for number in [1, 3] { tab.click(css(".tip-row li:nth-child({number})")) }
  expect tab.is_visible("Table 2 · Monsieur Gaston")
  expect tab.texts(css(".tip-row [aria-current=step] b")) == ["Table 2"]
}
