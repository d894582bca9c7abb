import test_tabs { BrowserTab, css }
import ./helpers { go_to_table, open_game, play_shot }

with test_tabs

fn front_page(tab: BrowserTab) -> List<Text> { tab.texts(css(".front-page h2, .standfirst")) }

test "a whole evening can be played to a perfect notice" {
  set_time_limit(120s)
  tab = open_game()
  tab.set_frame_rate(10)
  for (direction, push) in [(53, 76), (-31, 72), (0, 78), (78, 64), (132, 69), (50, 72)] {
    play_shot(tab, direction, push)
    tab.click("Next table")
  }

  play_shot(tab, 180, 85)
  tab.click("Read the paper")
  expect front_page(tab)
    == ["Everyone fed, though some were shaken", "7 of 7 tables served, for 20 of 21 stars."]
  tab.click("Back to the counter")
  play_shot(tab, 180, 90)
  tab.click("Read the paper")
  expect front_page(tab)
    == ["Not one wobble: bistro rises to fame", "7 of 7 tables served, for 21 of 21 stars."]
}

test "the paper can be read at any time, and a portrait leads to its table" {
  tab = open_game()
  tab.click(css(".total"))
  expect front_page(tab)
    == ["Waiter goes home, diners still waiting", "0 of 7 tables served, for 0 of 21 stars."]
  tab.click(css(".portrait:nth-child(3)"))
  expect tab.is_visible("Table 3 · Little Zoé") and front_page(tab).is_empty()

  go_to_table(tab, 1)
  play_shot(tab, 53, 88)
  tab.click(css(".total"))
  expect front_page(tab)
    == ["Desserts seen moving on their own", "1 of 7 tables served, for 1 of 21 stars."]
  expect tab.texts(css(".portrait .star-row"))[..2] == ["★☆☆", "☆☆☆"]
}
