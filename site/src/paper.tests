import test_tabs { css }
import ./helpers {
  best, front_page, go_to_table, open_game, open_service, open_service_at, play_shot, tally,
}
import ./rules/evening { first_evening }

with test_tabs

test "a whole evening can be played to a perfect notice" {
  set_time_limit(120s)
  tab = open_game()
  tab.set_frame_rate(10)
  for (direction, push) in [(53, 76), (-31, 72), (0, 78), (78, 64), (132, 69), (50, 72)] {
    play_shot(tab, direction, push)
    tab.click("Next table")
  }

  play_shot(tab, 180, 85)
  tab.click("Read the paper")
  expect front_page(tab)
    == ["Everyone fed, though some were shaken", "7 of 7 tables served, for 20 of 21 stars."]
  tab.click("Back to the counter")
  play_shot(tab, 180, 90)
  tab.click("Read the paper")
  expect front_page(tab)
    == ["Not one wobble: bistro rises to fame", "7 of 7 tables served, for 21 of 21 stars."]
}

test "the paper can be read at any time, and a portrait leads to its table" {
  tab = open_game()
  tab.click(css(".total"))
  expect front_page(tab)
    == ["Waiter goes home, diners still waiting", "0 of 7 tables served, for 0 of 21 stars."]
  tab.click(css(".portrait:nth-child(3)"))
  expect tab.is_visible("Table 3 · Little Zoé") and front_page(tab).is_empty()

  go_to_table(tab, 1)
  play_shot(tab, 53, 88)
  tab.click(css(".total"))
  expect front_page(tab)
    == ["Desserts seen moving on their own", "1 of 7 tables served, for 1 of 21 stars."]
  expect tab.texts(css(".portrait .star-row"))[..2] == ["★☆☆", "☆☆☆"]
}

test "after table 7, the paper gives each diner's height, pushes and tip, and begins the next evening" {
  set_time_limit(120s)
  tab = open_service_at(7, first_evening[6])
  tab.press("s")
  expect front_page(tab) == [
    "Bistro has never had a better night",
    "Evening 1 brought a total of €165. The best so far is €165.",
  ]
  expect tab.texts(css(".portrait .outcome")) == [
    "8 cm, 1 push", "10 cm, 2 pushes", "7 cm, 3 pushes", "0 cm, 3 pushes, not served",
    "10 cm, 2 pushes", "10 cm, 1 push", "9 cm, 1 push",
  ]
  expect tab.texts(css(".portrait .euros")) == ["€32", "€30", "€7", "€0", "€20", "€40", "€36"]

  // Closing it leaves the last table to be replayed.
  tab.press("escape")
  expect tab.is_visible("Served, 9 cm tall")
  tab.click("Read the paper")
  tab.click("Begin evening 2")
  expect front_page(tab).is_empty() and tally(tab) == ["2", "3", "€0"] and best(tab) == "€165"
}

test "an evening that serves nobody has an empty tip jar" {
  set_time_limit(120s)
  tab = open_service()
  tab.set_frame_rate(10)
  for table in 1..=7 {
    for push in 1..=3 {
      if push > 1 { tab.click("Push again") }
      play_shot(tab, 0, 10)
    }

    expect tab.is_visible("Not served")
    tab.click(if table < 7 { "Next table" } else { "Read the paper" })
  }

  expect front_page(tab)
    == ["Bistro’s tip jar found empty", "Evening 1 brought a total of €0. The best so far is €0."]
}

test "an evening that falls short of the best says that tips slip" {
  tab = open_service_at(7, first_evening[6])
  tab.store(:local, "best", "166")
  tab.click("Read the paper")
  expect front_page(tab)[0] == "Desserts slide on, but tips slip"
}
