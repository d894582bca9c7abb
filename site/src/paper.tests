import test_tabs { BrowserTab, css, open_blank_tab, wait }
import ./helpers {
  ask_for, best, go_to_table, is_dialog_open, open_game, open_service, open_service_at, play_shot,
  problem, saved_at, set_shot, tally,
}
import ./rules/evening { Evening, first_evening }

with test_tabs

fn front_page(tab: BrowserTab) -> List<Text> { tab.texts(css(".front-page h2, .standfirst")) }

test "a whole evening can be played to a perfect notice" {
  set_time_limit(120s)
  tab = open_game()
  tab.set_frame_rate(10)
  for (direction, push) in [(53, 76), (-31, 72), (0, 78), (78, 64), (132, 69), (50, 72)] {
    play_shot(tab, direction, push)
    tab.click("Next table")
  }

  play_shot(tab, 180, 85)
  tab.click("Read the paper")
  expect front_page(tab)
    == ["Everyone fed, though some were shaken", "7 of 7 tables served, for 20 of 21 stars."]
  tab.click("Back to the counter")
  play_shot(tab, 180, 90)
  tab.click("Read the paper")
  expect front_page(tab)
    == ["Not one wobble: bistro rises to fame", "7 of 7 tables served, for 21 of 21 stars."]
}

test "the paper can be read at any time, and a portrait leads to its table" {
  tab = open_game()
  tab.click(css(".total"))
  expect front_page(tab)
    == ["Waiter goes home, diners still waiting", "0 of 7 tables served, for 0 of 21 stars."]
  tab.click(css(".portrait:nth-child(3)"))
  expect tab.is_visible("Table 3 · Little Zoé") and front_page(tab).is_empty()

  go_to_table(tab, 1)
  play_shot(tab, 53, 88)
  tab.click(css(".total"))
  expect front_page(tab)
    == ["Desserts seen moving on their own", "1 of 7 tables served, for 1 of 21 stars."]
  expect tab.texts(css(".portrait .star-row"))[..2] == ["★☆☆", "☆☆☆"]
}

test "after table 7, the paper gives each diner's height, pushes and tip, and begins the next evening" {
  set_time_limit(120s)
  tab = open_service_at(7, first_evening[6])
  tab.press("s")
  expect front_page(tab) == [
    "Bistro has never had a better night",
    "Evening 1 brought a total of €165. The best so far is €165.",
  ]
  expect tab.texts(css(".portrait .outcome")) == [
    "8 cm, 1 push", "10 cm, 2 pushes", "7 cm, 3 pushes", "0 cm, 3 pushes, not served",
    "10 cm, 2 pushes", "10 cm, 1 push", "9 cm, 1 push",
  ]
  expect tab.texts(css(".portrait .euros")) == ["€32", "€30", "€7", "€0", "€20", "€40", "€36"]

  // Closing it leaves the last table to be replayed.
  tab.press("escape")
  expect tab.is_visible("Served, 9 cm tall")
  tab.click("Read the paper")
  tab.click("Begin evening 2")
  expect front_page(tab).is_empty() and tally(tab) == ["2", "3", "€0"] and best(tab) == "€165"
}

test "the best total is saved as the last push sets off, and shown once it stops" {
  set_time_limit(120s)
  tab = open_service_at(7, [])
  set_shot(tab, -159, 78)
  tab.click("Slide")
  wait(500ms)
  expect best(tab) == "€0" and tab.stored(:local, "best") == "165"
  wait(7s)
  expect best(tab) == "€165"
}

test "a poorer evening leaves the best as it was, and an impossible best counts as none" {
  set_time_limit(120s)
  (saved, expected) = each(("166", 166), ("164", 165), ("421", 165), ("-1", 165), ("lots", 165))
  tab = open_service_at(7, first_evening[6])
  tab.store(:local, "best", saved)
  tab.click("Read the paper")
  expect front_page(tab)[1] == "Evening 1 brought a total of €165. The best so far is €{expected}."
  tab.click("Begin evening 2")
  tab.reload()
  expect best(tab) == "€{expected}"
}

test "two windows that have the paper open begin just one evening" {
  (first, second) = (open_service_at(7, first_evening[6]), open_game())
  for tab in [first, second] { tab.click("Read the paper") }
  first.click("Begin evening 2")
  expect front_page(second).is_empty() and tally(second) == ["2", "3", "€0"]
}

// Chromium keeps this many characters for a site, counting the keys.
const storage_size = 5 * 1024 * 1024

// It's filled before the page loads, since Stet then saves a note that a test can't measure.
fn open_with_room(characters: Int, last_pushes: [(Int, Int)], best: Str? = none) -> BrowserTab {
  tab = open_blank_tab()
  tab.store(:local, "mode", `"dinner"`)
  tab.store(:local, "evening", saved_at(7, last_pushes))
  tab.store(:local, "best", best)
  used = tab.stored_keys(:local).sum(key => key.size + (tab.stored(:local, key) else "").size)
  tab.store(:local, "filler", "x".repeat(storage_size - used - "filler".size - characters))
  tab.visit("/")
  tab.set_frame_rate(20)
  tab
}

fn make_room(tab: BrowserTab) { tab.store(:local, "filler", none) }

test "the paper stays open while the best total can't be saved, and goes on once there's room" {
  set_time_limit(120s)
  tab = open_with_room(31, [])
  play_shot(tab, -159, 78)
  tab.click("Read the paper")
  expect tab.stored(:local, "best") is none
  tab.click("Begin evening 2")
  expect problem(tab) == "This browser couldn’t save evening 2, so it wasn’t begun."
  tab.reload()
  expect tally(tab) == ["1", "0", "€165"] and best(tab) == "€165"

  make_room(tab)
  tab.click("Read the paper")
  tab.click("Begin evening 2")
  play_shot(tab, 53, 76)
  expect tab.is_visible("Served, 6 cm tall")
  tab.reload()
  expect tally(tab) == ["2", "0", "€24"] and best(tab) == "€165"
}

type WayOut = paper | chooser

// Opens that way's dialog, and returns the button that leads to evening 2.
fn WayOut.open(self, tab: BrowserTab) -> Text {
  if self == :paper {
    tab.click("Read the paper")
    return "Begin evening 2"
  }

  ask_for(tab, "2")
  "Begin"
}

// A first best total takes 7 characters, and €165 takes 1 more than €99. With no `room`, even a
// shorter text is refused.
test "however a finished evening is left, it's all saved, or else nothing changes" {
  set_time_limit(240s)
  way = each(WayOut.all)
  cases: List<(Int?, Text?, Bool)> = [
    (0, none, false),
    (6, none, false),
    (7, none, true),
    (0, "99", false),
    (1, "99", true),
    (0, "166", true),
    (none, none, false),
    (none, "166", false),
  ]
  (room, saved_best, fits) = each(cases)
  expected = if saved_best == "166" { "€166" } else { "€165" }
  tab = open_with_room(room else 0, first_evening[6], best: saved_best)
  tab.set_storage_full(room is none)
  button = way.open(tab)
  if not fits {
    for _ in 0..2 {
      tab.click(button)
      expect problem(tab) == "This browser couldn’t save evening 2, so it wasn’t begun."
      expect tally(tab) == ["1", "0", "€165"] and best(tab) == expected
      expect tab.stored(:local, "evening") == saved_at(7, first_evening[6])
    }

    tab.set_storage_full(false)
    make_room(tab)
  }

  tab.click(button)
  expect not is_dialog_open(tab)
  tab.reload()
  expect tally(tab) == ["2", "3", "€0"] and best(tab) == expected
}

test "a paper that hasn't heard of another window's next evening closes, and leaves it as it is" {
  tab = open_service_at(7, first_evening[6])
  tab.click("Read the paper")
  played = `{"number":2,"earlier":[],"pushes":[{"direction":0,"push":20}]}`
  tab.store(:local, "evening", played, is_heard: false)
  tab.click("Begin evening 2")
  expect front_page(tab).is_empty() and tally(tab) == ["2", "2", "€0"]
  expect tab.stored(:local, "evening") == played and best(tab) == "€165"
}

test "an evening that serves nobody has an empty tip jar" {
  set_time_limit(120s)
  tab = open_service()
  tab.set_frame_rate(10)
  for table in 1..=7 {
    for push in 1..=3 {
      if push > 1 { tab.click("Push again") }
      play_shot(tab, 0, 10)
    }

    expect tab.is_visible("Not served")
    tab.click(if table < 7 { "Next table" } else { "Read the paper" })
  }

  expect front_page(tab)
    == ["Bistro’s tip jar found empty", "Evening 1 brought a total of €0. The best so far is €0."]
}

test "an evening that falls short of the best says that tips slip" {
  tab = open_service_at(7, first_evening[6])
  tab.store(:local, "best", "166")
  tab.click("Read the paper")
  expect front_page(tab)[0] == "Desserts slide on, but tips slip"
}
