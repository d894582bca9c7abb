// What the browser keeps, through reloads, other windows and full storage.
import test_tabs { css, open_blank_tab }
import ./helpers {
  best, choose, figures, main_button, open_service, play_shot, problem, shown_shot, tally,
  three_stars,
}

with test_tabs

test "a browser that can't save still goes on to the next table, but plays no push there" {
  tab = open_service()
  play_shot(tab, 53, 76)
  tab.set_storage_full(true)
  tab.click("Next table")
  expect tab.is_visible("Table 2 · Monsieur Gaston") and tally(tab) == ["1", "3", "€32"]
  expect tab.count(css(".unsaved")) == 0
  play_shot(tab, 39, 42)
  expect tab.is_visible("This browser couldn’t save that push, so it wasn’t played.")
  expect tab.is_visible("Table 2 · Monsieur Gaston") and tally(tab) == ["1", "3", "€32"]
  tab.reload()
  expect tab.is_visible("Table 1 · Madame Odile") and tab.is_visible("Served, 8 cm tall")
  expect tally(tab)[2] == "€32" and main_button(tab) == "Next table"
}

test "a new window takes up all that's saved" {
  tab = open_blank_tab()
  for (key, text) in [
    ("mode", `"dinner"`),
    ("sound", "false"),
    ("best", "165"),
    ("scores", three_stars),
    (
      "evening",
      `{"number":7,"earlier":[[{"direction":53,"push":68}]],"pushes":[{"direction":39,"push":42}],"past":{"below":1,"others":[1]}}`,
    ),
  ] {
    tab.store(:local, key, text)
  }

  tab.visit("/")
  expect tab.is_visible("Table 2 · Monsieur Gaston")
  expect tally(tab) == ["7", "2", "€40"] and best(tab) == "€165"
  expect figures(tab) == ["10 cm", "41"] and shown_shot(tab) == "39° 42%"
  expect main_button(tab) == "Push again" and tab.attribute("Sound", "aria-pressed") == "false"
  choose(tab, 1)
  expect problem(tab).starts_with("You’ve already pushed on evening 1,")
  tab.press("escape")
  tab.click("Practice")
  expect tab.is_visible("★ 3 of 21")
}
