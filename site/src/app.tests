import test_tabs { css, open_tab, wait }
import ./driving {
  at_bad_review, at_due_alarm, at_first_review, ignoring_alarms, on_target, pass, scan, text,
}

with test_tabs

test "nothing happens until the night is begun" {
  tab = open_tab("/")
  wait(1m)
  expect text(tab, "#clock") == "22:00" and tab.is_disabled("Pause")
}

test "the clock stops for a review, and then the dishes turn to the target" {
  tab = at_first_review()
  wait(1m)
  expect text(tab, "#clock, #headline") == "22:03 | Good calibration for 8 dishes"
  tab.click("Accept the calibration")
  expect text(tab, "#activity") == "Turning to the target" and tab.is_disabled("Calibrate now")
  pass(2)
  expect text(tab, "#clock, #activity") == "22:05 | On the target"
}

test "a calibration takes seven minutes from the target" {
  tab = on_target()
  scan(tab)
  tab.click("Accept the calibration")
  pass(2)
  expect text(tab, "#clock, #activity") == "22:12 | On the target"
}

test "the clock can be paused and hurried, and an order starts it again" {
  tab = on_target()
  tab.click("Pause")
  wait(1m)
  expect text(tab, "#clock, #activity") == "22:05 | On the target · clock stopped"
  tab.click("4×")
  tab.click("Resume")
  wait(1010ms)
  expect text(tab, "#clock") == "22:13"
  tab.click("Pause")
  scan(tab)
  expect text(tab, "#clock") == "22:18"
}

test "the clock stops for interference, and again when a calibration is due" {
  tab = on_target()
  wait(1m)
  expect text(tab, "#clock, .suggestions li") == "22:34 | Drop channel 3: it's noisy."
  tab.click("Take the advice")
  wait(1m)
  expect text(tab, "#clock, #headline") == "22:35 | Time to calibrate"
  wait(1m)
  expect text(tab, "#clock") == "22:35"
  tab.click("Keep going")
  expect tab.is_disabled("Keep going")
  pass(21)
  expect text(tab, ".suggestions li") == ""
  pass(1)
  expect text(tab, "#clock, .suggestions li") == "22:57 | Restore channel 3: it's quiet."
}

test "the console names the unstable dish, and excluding it mends the calibration" {
  tab = at_bad_review()
  expect text(tab, "#clock, #headline") == "23:15 | This calibration is bad"
  expect text(tab, ".suggestions li") == "Exclude dish H: it's unsteady in 7 of its 7 pairs."
  tab.click("Take the advice")
  expect text(tab, "#headline") == "Good calibration for 7 dishes"
}

test "after a bad calibration is accepted, the console asks for another at once" {
  tab = at_bad_review()
  tab.click("Accept it anyway")
  pass(2)
  expect text(tab, "#headline") == "Time to calibrate"
  expect text(tab, "#detail").starts_with("No pair in use has a good calibration")
}

test "the last call stops the clock even for someone who has waved the rest off" {
  tab = ignoring_alarms()
  pass(60)
  tab.click("Stop for alarms")
  tab.click("Keep going")
  wait(10m)
  expect text(tab, "#clock, #headline") == "03:55 | Last call: calibrate now"
  tab.click("Keep going")
  pass(1)
  expect text(tab, "#headline") == "No time for another calibration"
  expect tab.is_disabled("Calibrate now")
}

test "the page fits a phone, a tablet and a small laptop" {
  set_time_limit(120s)
  tab = at_bad_review()
  for width in [360, 800, 1200] {
    tab.resize(width, 800)
    expect not tab.overflows_horizontally(css("html"))
  }
}

test "an alarm that was waved off stops the clock again the next time" {
  tab = at_due_alarm()
  tab.click("Keep going")
  pass(2)
  scan(tab)
  tab.click("Accept the calibration")
  wait(5m)
  expect text(tab, "#headline") == "Time to calibrate" and tab.is_enabled("Keep going")
}
