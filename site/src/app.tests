import test_tabs { css, wait }
import ./helpers { bumps, open_game, set_shot }

with test_tabs

test "README.md's first soufflé is served as it says" {
  tab = open_game()
  set_shot(tab, 53, 76)
  expect bumps(tab) == ["Bump 1: 0 → 82", "Bump 2: 74 → 2"]
  tab.click("Slide")
  wait(3s)
  expect tab.is_visible("★ 3 of 21") and tab.is_visible("Table 1 · Madame Odile")
  expect tab.texts(css(".ticket :is(h2, .remark, .blame)")) == [
    "Served, 10 cm tall",
    "“Not a quiver! Tell the waiter he needn’t come back.”",
    "Bump 1 added the most wobble (+82), but no height was lost.",
  ]
}

test "sound that's turned off stays off after a reload" {
  tab = open_game()
  expect tab.attribute("Sound", "aria-pressed") == "true"
  tab.click("Sound")
  tab.reload()
  expect tab.attribute("Sound", "aria-pressed") == "false"
}

test "nothing that's pressed at random breaks the page" {
  set_time_limit(120s)
  open_game().run_random_steps(80)
}
