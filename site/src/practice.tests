// Playing a table in Practice. The stars that are kept are in table_tabs.tests.
import test_tabs { css, wait }
import ./helpers {
  after_one, at_start, dish, drawn, go_to_table, open_game, placement, play_shot, set_shot,
  shown_shot,
}

with test_tabs

test "the first table is laid as its rules say" {
  tab = open_game()
  expect dish(tab) == at_start
  expect placement(tab, ".place") == "translate(860.0 118.0)"
  expect drawn(tab, ".rail", "d").ends_with("M 335 250 L 335 460 M 630 0 L 630 210")

  // Their outlines add 1.5, which makes the radii 105 and 30.
  expect drawn(tab, ".mat", "r") == "103.5" and drawn(tab, ".plate", "r") == "28.5"
}

test "a dish is drawn where it stops, and trying again keeps the shot" {
  tab = open_game()
  play_shot(tab, 0, 20)
  expect dish(tab) == after_one
  tab.click("Try again")
  expect dish(tab) == at_start and shown_shot(tab) == "0° 20%"
}

test "changing the shot in the middle of a slide starts afresh, with no review" {
  tab = open_game()
  tab.click("Slide")
  wait(1s)
  expect dish(tab) != at_start
  tab.click("Harder")
  wait(7s)
  expect dish(tab) == at_start and tab.is_visible("One Gruyère soufflé")
}

test "the next table is offered only once a dish is served, and is laid afresh" {
  tab = open_game()
  play_shot(tab, 0, 20)
  expect not tab.is_visible("Next table")
  play_shot(tab, 53, 88)
  tab.click("Next table")
  expect tab.is_visible("Table 2 · Monsieur Gaston") and tab.is_visible("One lemon soufflé")
  expect dish(tab) == "translate(100.0 120.0)"
  expect tab.count(css(".last-try")) == 0
}

test "leaving a table in the middle of a slide earns nothing at either" {
  tab = open_game()
  set_shot(tab, 53, 76)
  tab.click("Slide")
  wait(1s)
  go_to_table(tab, 2)
  wait(7s)
  expect tab.texts(css(".total")) == ["★ 0 of 21"] and tab.is_visible("Slide")
}

test "the chef gives the direction, and leaves the push to the player" {
  tab = open_game()
  go_to_table(tab, 2)
  set_shot(tab, 10, 40)
  tab.click("Ask the chef")
  expect shown_shot(tab) == "-31° 40%" and tab.has_text(css(".remark"), "-31°")
  go_to_table(tab, 3)
  expect tab.count(css(".remark")) == 0
}

test "choosing the table that's already laid keeps the shot" {
  tab = open_game()
  set_shot(tab, 53, 76)
  tab.click(css(".total"))
  tab.click(css(".portrait:nth-child(1)"))
  expect shown_shot(tab) == "53° 76%"
}
