import test_tabs { becomes_true, wait }
import ./helpers { figures, open_game, open_service, placement, set_shot }

with test_tabs

test "a slide waits while its tab is hidden" {
  tab = open_game()
  tab.click("Slide")
  wait(500ms)
  tab.hide()
  wait(1m)
  tab.show()
  wait(200ms)
  expect tab.is_visible("Sliding…")
}

test "a soufflé that can be pushed again holds its pose, however long the wait" {
  set_time_limit(120s)
  tab = open_service()
  set_shot(tab, 90, 35)
  tab.click("Slide")
  expect becomes_true(5s, () => tab.is_visible("Push again"))
  (pose, stopped) = (placement(tab, ".closeup .crown"), figures(tab))
  expect stopped[1] != "0"
  wait(10s)
  expect placement(tab, ".closeup .crown") == pose and figures(tab) == stopped
  tab.click("Push again")
  wait(10s)
  expect placement(tab, ".closeup .crown") == pose and figures(tab) == stopped
}
