// Switching between the two games, and keeping them apart.
import test_tabs { css, wait }
import ./helpers { go_to_table, main_button, open_game, play_shot, set_shot, shown_shot }

with test_tabs

test "Practice keeps its chef's remark and its last try through a visit to service" {
  tab = open_game()
  go_to_table(tab, 2)
  set_shot(tab, 10, 40)
  tab.click("Ask the chef")
  tab.click("Slide")
  wait(7s)
  tab.click("Dinner service")
  expect tab.count(css(".last-try")) == 0
  play_shot(tab, 0, 20)
  tab.click("Practice")
  expect tab.is_visible("Table 2 · Monsieur Gaston") and main_button(tab) == "Slide"
  expect shown_shot(tab) == "-31° 40%" and tab.is_visible("“Try -31°. How hard is up to you.”")
  expect tab.texts(css(".last-try text")) == ["-31°", "40%"]
}
