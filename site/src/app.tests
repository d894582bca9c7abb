import test_tabs
import ./helpers { open_game }

with test_tabs

test "sound that's turned off stays off after a reload" {
  tab = open_game()
  expect tab.attribute("Sound", "aria-pressed") == "true"
  tab.click("Sound")
  tab.reload()
  expect tab.attribute("Sound", "aria-pressed") == "false"
}

test "nothing that's pressed at random breaks the page" {
  set_time_limit(120s)
  open_game().run_random_steps(80)
}
