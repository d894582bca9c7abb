import test_tabs { css }
import ./helpers { open_game, play_shot }

with test_tabs

test "the page fits a phone, with the counter and its button on one screen" {
  tab = open_game()
  tab.resize(360, 720)
  button = tab.bounding_box("Slide")
  expect button.y + button.height <= 720.0
  play_shot(tab, 40, 95)
  expect not tab.overflows_horizontally(css("html"))
}

test "the instructions open at their top on a phone that's held sideways" {
  tab = open_game()
  tab.resize(844, 390)
  tab.click("How to play")
  expect tab.bounding_box(css("dialog h2")).y >= tab.bounding_box(css("dialog")).y
}

test "every dialog opens at its first line, however short the screen" {
  set_time_limit(120s)
  tab = open_game()
  opener = each("How to play", "★ 0 of 21")
  for (width, height) in [(320, 480), (360, 560), (844, 390), (568, 320), (1280, 800)] {
    tab.resize(width, height)
    tab.click(opener)
    top = tab.bounding_box(css("dialog")).y
    expect tab.bounding_boxes(css("dialog :is(h2, p)")).all(line => line.y >= top)
    tab.press("escape")
    expect tab.is_focused(opener)
  }
}

test "sound that's turned off stays off after a reload" {
  tab = open_game()
  expect tab.attribute("Sound", "aria-pressed") == "true"
  tab.click("Sound")
  tab.reload()
  expect tab.attribute("Sound", "aria-pressed") == "false"
}

test "nothing that's pressed at random breaks the page" {
  set_time_limit(120s)
  open_game().run_random_steps(80)
}
