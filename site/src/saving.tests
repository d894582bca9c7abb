// What the browser keeps, through reloads, other windows and full storage.
import test_tabs { css, open_blank_tab }
import ./helpers {
  after_one, at_start, best, choose, dish, figures, main_button, open_game, open_service,
  open_service_at, play_shot, problem, saved_pushes, set_shot, shown_shot, tally, three_stars,
}
import ./rules/evening { first_evening }

with test_tabs

test "a browser that can't save still goes on to the next table, but plays no push there" {
  tab = open_service()
  play_shot(tab, 53, 76)
  tab.set_storage_full(true)
  tab.click("Next table")
  expect tab.is_visible("Table 2 · Monsieur Gaston") and tally(tab) == ["1", "3", "€32"]
  expect tab.count(css(".unsaved")) == 0
  play_shot(tab, 39, 42)
  expect tab.is_visible("This browser couldn’t save that push, so it wasn’t played.")
  expect tab.is_visible("Table 2 · Monsieur Gaston") and tally(tab) == ["1", "3", "€32"]
  tab.reload()
  expect tab.is_visible("Table 1 · Madame Odile") and tab.is_visible("Served, 8 cm tall")
  expect tally(tab)[2] == "€32" and main_button(tab) == "Next table"
}

test "a new window takes up all that's saved" {
  tab = open_blank_tab()
  for (key, text) in [
    ("mode", `"dinner"`),
    ("sound", "false"),
    ("best", "165"),
    ("scores", three_stars),
    (
      "evening",
      `{"number":7,"earlier":[[{"direction":53,"push":68}]],"pushes":[{"direction":39,"push":42}],"past":{"below":1,"others":[1]}}`,
    ),
  ] {
    tab.store(:local, key, text)
  }

  tab.visit("/")
  expect tab.is_visible("Table 2 · Monsieur Gaston")
  expect tally(tab) == ["7", "2", "€40"] and best(tab) == "€165"
  expect figures(tab) == ["10 cm", "41"] and shown_shot(tab) == "39° 42%"
  expect main_button(tab) == "Push again" and tab.attribute("Sound", "aria-pressed") == "false"
  choose(tab, 1)
  expect problem(tab).starts_with("You’ve already pushed on evening 1,")
  tab.press("escape")
  tab.click("Practice")
  expect tab.is_visible("★ 3 of 21")
}

test "two windows share one evening, and neither plays the other's push again" {
  set_time_limit(120s)
  (first, second, practicing) = (open_service(), open_service(), open_game())
  practicing.click("Practice")
  set_shot(practicing, 53, 76)
  practicing.click("Slide")
  set_shot(first, 0, 20)
  first.click("Slide")
  expect dish(second) == after_one and main_button(second) == "Push again"

  // The second window pushes while the first is still playing its own push back.
  play_shot(second, 180, 20)
  expect dish(first) == at_start and dish(second) == at_start and saved_pushes(first) == 2
  expect practicing.is_visible("Served, 10 cm tall")
}

test "a window that hasn't heard of a push can't play over it" {
  tab = open_service()
  played = `{"number":1,"earlier":[],"pushes":[{"direction":0,"push":20}]}`
  tab.store(:local, "evening", played, is_heard: false)
  tab.click("Slide")
  expect tab.stored(:local, "evening") == played
  expect dish(tab) == after_one and main_button(tab) == "Push again"
}

test "a push that can't be saved isn't played, since a reload would take it back" {
  tab = open_service()
  tab.set_storage_full(true)
  play_shot(tab, 0, 20)
  expect dish(tab) == at_start and tab.count(css(".unsaved")) == 1
  tab.set_storage_full(false)
  play_shot(tab, 0, 20)
  expect dish(tab) == after_one and saved_pushes(tab) == 1 and tab.count(css(".unsaved")) == 0
}

test "a spoiled evening begins again at evening 1, and the best total and the stars are kept" {
  set_time_limit(120s)
  tab = open_service_at(7, first_evening[6])
  tab.store(:local, "scores", three_stars)
  tab.click("Read the paper")
  tab.click("Begin evening 2")
  miss = `{"direction":0,"push":10}`
  pushes = each([miss; 4].join(","), `{"direction":0,"push":500}`, "soup")
  tab.store(
    :local,
    "evening",
    `{"number":2,"earlier":[],"pushes":[` + pushes + "]}",
    is_heard: false,
  )
  tab.reload()
  expect tab.is_visible("Table 1 · Madame Odile")
  expect tab.texts(css(".tally dd")) == ["1", "3", "€0", "€165"]
  play_shot(tab, 53, 76)
  tab.reload()
  expect tab.texts(css(".tally dd")) == ["1", "0", "€32", "€165"]
  tab.click("Practice")
  expect tab.is_visible("★ 3 of 21")
}
