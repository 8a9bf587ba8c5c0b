import test_tabs { open_tab, wait }
import ../driving { at_bad_review, at_unmended_acceptance, log_lines, on_target, pass }

with test_tabs

test "before any move, the log says so" {
  tab = open_tab("/")
  expect log_lines(tab).is_empty() and tab.is_visible("No move has been made yet.")
}

test "an acceptance's line says what it banked and lost, and which advice wasn't taken" {
  expect log_lines(at_unmended_acceptance()) == [
    "22:03 | Accept | 0.0",
    "22:35 | Calibrate",
    "22:40 | Accept | 0.0 | Uncalibrated, 28.0 | Drop channel 3",
  ]
}

test "each switch has a line, and a press that changes nothing has none" {
  tab = on_target()
  for key in ["t", "k", "p", "5", "c", "n", "n"] { tab.press(key) }

  pass(5)
  tab.click("Take the advice")
  expect log_lines(tab)[1..] == [
    "22:05 | Drop channel 5", "22:05 | Exclude dish C", "22:05 | Calibrate",
    "22:10 | Bring back dish C", "22:10 | Restore channel 5",
  ]
}

test "the autopilot's moves are marked, and the trainee's aren't, even while it's on" {
  set_time_limit(120s)
  tab = at_bad_review()
  tab.click("Autopilot")
  tab.press("2")
  wait(1600ms)
  tab.click("Pause")
  expect log_lines(tab)[4..] == [
    "23:15 | Drop channel 2",
    "23:15 | Exclude dish H Autopilot",
    "23:15 | Restore channel 2 Autopilot",
    "23:15 | Accept Autopilot | 7.5 | Uncalibrated, 2.5",
  ]
}
