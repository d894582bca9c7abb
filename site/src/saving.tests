// What service keeps in the browser, through reloads, other windows and full storage.
import test_tabs { BrowserTab, css, open_blank_tab, wait }
import ./helpers {
  after_one, ask_for, at_start, best, choose, dish, evening_field, figures, front_page,
  is_dialog_open, main_button, open_game, open_service, open_service_at, play_shot, problem,
  saved_at, saved_pushes, set_shot, shown_shot, tally, three_stars,
}
import ./rules/evening { Evening, first_evening }

with test_tabs

test "a new window takes up all that's saved" {
  tab = open_blank_tab()
  for (key, text) in [
    ("mode", `"dinner"`),
    ("sound", "false"),
    ("best", "165"),
    ("scores", three_stars),
    (
      "evening",
      `{"number":7,"earlier":[[{"direction":53,"push":68}]],"pushes":[{"direction":39,"push":42}],"past":{"below":1,"others":[1]}}`,
    ),
  ] {
    tab.store(:local, key, text)
  }

  tab.visit("/")
  expect tab.is_visible("Table 2 · Monsieur Gaston")
  expect tally(tab) == ["7", "2", "€40"] and best(tab) == "€165"
  expect figures(tab) == ["10 cm", "41"] and shown_shot(tab) == "39° 42%"
  expect main_button(tab) == "Push again" and tab.attribute("Sound", "aria-pressed") == "false"
  choose(tab, 1)
  expect problem(tab).starts_with("You’ve already pushed on evening 1,")
  tab.press("escape")
  tab.click("Practice")
  expect tab.is_visible("★ 3 of 21")
}

test "a spoiled evening begins again at evening 1, and the best total and the stars are kept" {
  set_time_limit(120s)
  tab = open_service_at(7, first_evening[6])
  tab.store(:local, "scores", three_stars)
  tab.click("Read the paper")
  tab.click("Begin evening 2")
  miss = `{"direction":0,"push":10}`
  pushes = each([miss; 4].join(","), `{"direction":0,"push":500}`, "soup")
  tab.store(
    :local,
    "evening",
    `{"number":2,"earlier":[],"pushes":[` + pushes + "]}",
    is_heard: false,
  )
  tab.reload()
  expect tab.is_visible("Table 1 · Madame Odile")
  expect tab.texts(css(".tally dd")) == ["1", "3", "€0", "€165"]
  play_shot(tab, 53, 76)
  tab.reload()
  expect tab.texts(css(".tally dd")) == ["1", "0", "€32", "€165"]
  tab.click("Practice")
  expect tab.is_visible("★ 3 of 21")
}

test "the best total is saved as the last push sets off, and shown once it stops" {
  set_time_limit(120s)
  tab = open_service_at(7, [])
  set_shot(tab, -159, 78)
  tab.click("Slide")
  wait(500ms)
  expect best(tab) == "€0" and tab.stored(:local, "best") == "165"
  wait(7s)
  expect best(tab) == "€165"
}

test "a poorer evening leaves the best as it was, and an impossible best counts as none" {
  set_time_limit(120s)
  (saved, expected) = each(("166", 166), ("164", 165), ("421", 165), ("-1", 165), ("lots", 165))
  tab = open_service_at(7, first_evening[6])
  tab.store(:local, "best", saved)
  tab.click("Read the paper")
  expect front_page(tab)[1] == "Evening 1 brought a total of €165. The best so far is €{expected}."
  tab.click("Begin evening 2")
  tab.reload()
  expect best(tab) == "€{expected}"
}

test "two windows share one evening, and neither plays the other's push again" {
  set_time_limit(120s)
  (first, second, practicing) = (open_service(), open_service(), open_game())
  practicing.click("Practice")
  set_shot(practicing, 53, 76)
  practicing.click("Slide")
  set_shot(first, 0, 20)
  first.click("Slide")
  expect dish(second) == after_one and main_button(second) == "Push again"

  // The second window pushes while the first is still playing its own push back.
  play_shot(second, 180, 20)
  expect dish(first) == at_start and dish(second) == at_start and saved_pushes(first) == 2
  expect practicing.is_visible("Served, 10 cm tall")
}

test "a window that hasn't heard of a push can't play over it" {
  tab = open_service()
  played = `{"number":1,"earlier":[],"pushes":[{"direction":0,"push":20}]}`
  tab.store(:local, "evening", played, is_heard: false)
  tab.click("Slide")
  expect tab.stored(:local, "evening") == played
  expect dish(tab) == after_one and main_button(tab) == "Push again"
}

test "two windows share the evening that's chosen, and neither takes back the other's push" {
  set_time_limit(120s)
  (first, second) = (open_service(), open_service())
  ask_for(first, "7")
  choose(second, 7)
  expect tally(first)[0] == "7"
  set_shot(second, 0, 20)
  second.click("Slide")
  first.click("Begin")
  expect problem(first).starts_with("You’ve already pushed on evening 7")
  first.type(evening_field, "8")
  first.click("Begin")
  expect tally(second) == ["8", "3", "€0"] and main_button(second) == "Slide"
}

test "a window that hasn't heard of a push can't begin an evening over it" {
  tab = open_service()
  played = `{"number":1,"earlier":[],"pushes":[{"direction":0,"push":20}]}`
  tab.store(:local, "evening", played, is_heard: false)
  choose(tab, 1)
  expect problem(tab).starts_with("Another window has just changed your evening.")
  tab.click("Begin")
  expect problem(tab).starts_with("You’ve already pushed on evening 1")
  expect tab.stored(:local, "evening") == played and tally(tab) == ["1", "2", "€0"]
}

test "two windows that have the paper open begin just one evening" {
  (first, second) = (open_service_at(7, first_evening[6]), open_game())
  for tab in [first, second] { tab.click("Read the paper") }
  first.click("Begin evening 2")
  expect front_page(second).is_empty() and tally(second) == ["2", "3", "€0"]
}

test "a paper that hasn't heard of another window's next evening closes, and leaves it as it is" {
  tab = open_service_at(7, first_evening[6])
  tab.click("Read the paper")
  played = `{"number":2,"earlier":[],"pushes":[{"direction":0,"push":20}]}`
  tab.store(:local, "evening", played, is_heard: false)
  tab.click("Begin evening 2")
  expect front_page(tab).is_empty() and tally(tab) == ["2", "2", "€0"]
  expect tab.stored(:local, "evening") == played and best(tab) == "€165"
}

test "a push that can't be saved isn't played, since a reload would take it back" {
  tab = open_service()
  tab.set_storage_full(true)
  play_shot(tab, 0, 20)
  expect dish(tab) == at_start and tab.count(css(".unsaved")) == 1
  tab.set_storage_full(false)
  play_shot(tab, 0, 20)
  expect dish(tab) == after_one and saved_pushes(tab) == 1 and tab.count(css(".unsaved")) == 0
}

test "a browser that can't save still goes on to the next table, but plays no push there" {
  tab = open_service()
  play_shot(tab, 53, 76)
  tab.set_storage_full(true)
  tab.click("Next table")
  expect tab.is_visible("Table 2 · Monsieur Gaston") and tally(tab) == ["1", "3", "€32"]
  expect tab.count(css(".unsaved")) == 0
  play_shot(tab, 39, 42)
  expect tab.is_visible("This browser couldn’t save that push, so it wasn’t played.")
  expect tab.is_visible("Table 2 · Monsieur Gaston") and tally(tab) == ["1", "3", "€32"]
  tab.reload()
  expect tab.is_visible("Table 1 · Madame Odile") and tab.is_visible("Served, 8 cm tall")
  expect tally(tab)[2] == "€32" and main_button(tab) == "Next table"
}

test "a browser that can't save stays on its evening, and says so" {
  tab = open_service_at(2, [(39, 42)])
  tab.set_storage_full(true)
  tab.click("Push again")
  tab.click("Slide")
  choose(tab, 7)
  expect problem(tab) == "This browser couldn’t save evening 7, so it wasn’t begun."
  expect tally(tab) == ["1", "2", "€32"] and shown_shot(tab) == "39° 42%"
  expect tab.count(css(".unsaved")) == 1
  tab.set_storage_full(false)
  tab.click("Begin")
  expect not is_dialog_open(tab) and tab.count(css(".unsaved")) == 0
  tab.reload()
  expect tally(tab) == ["7", "3", "€0"]
}

test "a finished evening isn't left until its total is saved, and the stars are untouched" {
  set_time_limit(120s)
  (saved, expected) = each(("0", "€165"), ("166", "€166"))
  tab = open_service_at(7, first_evening[6])
  tab.store(:local, "best", saved)
  tab.store(:local, "scores", three_stars)
  tab.set_storage_full(true)
  choose(tab, 7)
  expect is_dialog_open(tab) and tally(tab)[0] == "1" and best(tab) == expected
  tab.set_storage_full(false)
  tab.click("Begin")
  tab.reload()
  expect tally(tab)[0] == "7"
    and best(tab) == expected
    and tab.stored(:local, "scores") == three_stars
}

// Chromium keeps this many characters for a site, counting the keys.
const storage_size = 5 * 1024 * 1024

// It's filled before the page loads, since Stet then saves a note that a test can't measure.
fn open_with_room(characters: Int, last_pushes: [(Int, Int)], best: Str? = none) -> BrowserTab {
  tab = open_blank_tab()
  tab.store(:local, "mode", `"dinner"`)
  tab.store(:local, "evening", saved_at(7, last_pushes))
  tab.store(:local, "best", best)
  used = tab.stored_keys(:local).sum(key => key.size + (tab.stored(:local, key) else "").size)
  tab.store(:local, "filler", "x".repeat(storage_size - used - "filler".size - characters))
  tab.visit("/")
  tab.set_frame_rate(20)
  tab
}

fn make_room(tab: BrowserTab) { tab.store(:local, "filler", none) }

test "the paper stays open while the best total can't be saved, and goes on once there's room" {
  set_time_limit(120s)
  tab = open_with_room(31, [])
  play_shot(tab, -159, 78)
  tab.click("Read the paper")
  expect tab.stored(:local, "best") is none
  tab.click("Begin evening 2")
  expect problem(tab) == "This browser couldn’t save evening 2, so it wasn’t begun."
  tab.reload()
  expect tally(tab) == ["1", "0", "€165"] and best(tab) == "€165"

  make_room(tab)
  tab.click("Read the paper")
  tab.click("Begin evening 2")
  play_shot(tab, 53, 76)
  expect tab.is_visible("Served, 6 cm tall")
  tab.reload()
  expect tally(tab) == ["2", "0", "€24"] and best(tab) == "€165"
}

type WayOut = paper | chooser

// Opens that way's dialog, and returns the button that leads to evening 2.
fn WayOut.open(self, tab: BrowserTab) -> Text {
  if self == :paper {
    tab.click("Read the paper")
    return "Begin evening 2"
  }

  ask_for(tab, "2")
  "Begin"
}

// A first best total takes 7 characters, and €165 takes 1 more than €99. With no `room`, even a
// shorter text is refused.
test "however a finished evening is left, it's all saved, or else nothing changes" {
  set_time_limit(240s)
  way = each(WayOut.all)
  cases: List<(Int?, Text?, Bool)> = [
    (0, none, false),
    (6, none, false),
    (7, none, true),
    (0, "99", false),
    (1, "99", true),
    (0, "166", true),
    (none, none, false),
    (none, "166", false),
  ]
  (room, saved_best, fits) = each(cases)
  expected = if saved_best == "166" { "€166" } else { "€165" }
  tab = open_with_room(room else 0, first_evening[6], best: saved_best)
  tab.set_storage_full(room is none)
  button = way.open(tab)
  if not fits {
    for _ in 0..2 {
      tab.click(button)
      expect problem(tab) == "This browser couldn’t save evening 2, so it wasn’t begun."
      expect tally(tab) == ["1", "0", "€165"] and best(tab) == expected
      expect tab.stored(:local, "evening") == saved_at(7, first_evening[6])
    }

    tab.set_storage_full(false)
    make_room(tab)
  }

  tab.click(button)
  expect not is_dialog_open(tab)
  tab.reload()
  expect tally(tab) == ["2", "3", "€0"] and best(tab) == expected
}
