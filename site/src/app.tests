import test_tabs { BrowserTab, css, open_tab, role, wait }
import ./driving {
  at_bad_review, at_due_alarm, at_first_review, best, go_back, ignoring_alarms, log_lines,
  on_target, open_log, save_log, scan, tally_figures, text, wait_minutes,
}
import ./logs { until_dawn }

with test_tabs

test "nothing happens until the night is begun" {
  tab = open_tab("/")
  wait(1m)
  expect text(tab, "#clock") == "22:00" and tab.is_disabled("Pause")
}

test "the example in README.md runs as shown" {
  set_time_limit(120s)
  tab = open_tab("/")
  expect text(tab, "#night-name") == "First light, sky 25"
  for (button, clock, shown) in [
    ("Begin the night", "22:03", "Good calibration for 8 dishes"),
    ("Accept the calibration", "22:34", "Interference in the band | Drop channel 3: it's noisy."),
    ("Take the advice", "22:35", "Time to calibrate"),
    (
      "Calibrate now",
      "22:40",
      "Good calibration for 8 dishes | Accepting it banks 28.9 of 28.9 min.",
    ),
  ] {
    tab.click(button)
    wait(1m)
    expect text(tab, "#clock, #headline, #stakes, .suggestions li") == "{clock} | {shown}"
  }

  tab.click("Autopilot")
  wait(5m)
  expect text(tab, "#clock, #headline, #detail")
    == "04:00 | Dawn, with 275.6 min usable | You matched the console's advice. No one habit cost much."
}

test "the clock stops for a review, and then the dishes turn to the target" {
  tab = at_first_review()
  wait(1m)
  expect text(tab, "#clock, #headline") == "22:03 | Good calibration for 8 dishes"
  tab.click("Accept the calibration")
  expect text(tab, "#activity") == "Turning to the target" and tab.is_disabled("Calibrate now")
  wait_minutes(2)
  expect text(tab, "#clock, #activity") == "22:05 | On the target"
}

test "a calibration takes seven minutes from the target" {
  tab = on_target()
  scan(tab)
  tab.click("Accept the calibration")
  wait_minutes(2)
  expect text(tab, "#clock, #activity") == "22:12 | On the target"
}

test "the clock can be paused and hurried, and an order starts it again" {
  tab = on_target()
  tab.click("Pause")
  wait(1m)
  expect text(tab, "#clock, #activity") == "22:05 | On the target · clock stopped"
  tab.click("4×")
  tab.click("Resume")
  wait(1010ms)
  expect text(tab, "#clock") == "22:13"
  tab.click("Pause")
  scan(tab)
  expect text(tab, "#clock") == "22:18"
}

test "the clock stops for interference, and again when a calibration is due" {
  tab = on_target()
  wait(1m)
  expect text(tab, "#clock, .suggestions li") == "22:34 | Drop channel 3: it's noisy."
  tab.click("Take the advice")
  wait(1m)
  expect text(tab, "#clock, #headline") == "22:35 | Time to calibrate"
  wait(1m)
  expect text(tab, "#clock") == "22:35"
  tab.click("Keep going")
  expect tab.is_disabled("Keep going")
  wait_minutes(21)
  expect text(tab, ".suggestions li") == ""
  wait_minutes(1)
  expect text(tab, "#clock, .suggestions li") == "22:57 | Restore channel 3: it's quiet."
}

test "the console names the unstable dish, and excluding it mends the calibration" {
  tab = at_bad_review()
  expect text(tab, "#clock, #headline") == "23:15 | This calibration is bad"
  expect text(tab, ".suggestions li") == "Exclude dish H: it's unsteady in 7 of its 7 pairs."
  tab.click("Take the advice")
  expect text(tab, "#headline") == "Good calibration for 7 dishes"
}

test "after a bad calibration is accepted, the console asks for another at once" {
  tab = at_bad_review()
  tab.click("Accept it anyway")
  wait_minutes(2)
  expect text(tab, "#headline") == "Time to calibrate"
  expect text(tab, "#detail").starts_with("No pair in use has a good calibration")
}

test "the last call stops the clock even for someone who has waved the rest off" {
  tab = ignoring_alarms()
  wait_minutes(60)
  tab.click("Stop for alarms")
  tab.click("Keep going")
  wait(10m)
  expect text(tab, "#clock, #headline") == "03:55 | Last call: calibrate now"
  tab.click("Keep going")
  wait_minutes(1)
  expect text(tab, "#headline") == "No time for another calibration"
  expect tab.is_disabled("Calibrate now")
}

test "the page fits a phone, a tablet and a small laptop" {
  set_time_limit(120s)
  tab = at_bad_review()
  for width in [360, 800, 1200] {
    tab.resize(width, 800)
    expect not tab.overflows_horizontally(css("html"))
  }
}

test "an alarm that was waved off stops the clock again the next time" {
  tab = at_due_alarm()
  tab.click("Keep going")
  wait_minutes(2)
  scan(tab)
  tab.click("Accept the calibration")
  wait(5m)
  expect text(tab, "#headline") == "Time to calibrate" and tab.is_enabled("Keep going")
}

// The clock is paused at 22:20, on the target.
fn before_the_slip() -> BrowserTab {
  tab = ignoring_alarms()
  wait_minutes(15)
  tab.click("Pause")
  tab
}

test "a calibration that's called off at once costs nothing, and the next one banks the data" {
  set_time_limit(120s)
  tab = before_the_slip()
  tab.click("Calibrate now")
  expect not tab.is_visible("Keep going")
  each(tab.click("Call it off"), tab.press("x"))
  expect tally_figures(tab, ["waiting", "turning", "calibrating"]) == ["15.0", "2.0", "3.0"]
  expect text(tab, "#practice, #activity, #headline")
    == "On the target | Calibrate at 22:36, in 16 min"
  expect save_log(tab).lines() == [
    "Dishes log 1",
    "First light, sky 25",
    "22:03 accept",
    "22:20 calibrate",
    "22:20 cancel",
    "22:20 end",
  ]

  wait_minutes(14)
  tab.click("Channel 3")
  wait_minutes(1)
  scan(tab)
  tab.click("Accept the calibration")
  expect log_lines(tab)[1..] == [
    "22:20 | Calibrate",
    "22:20 | Call off",
    "22:34 | Drop channel 3",
    "22:35 | Calibrate",
    "22:40 | Accept | 28.9 | Interference, 1.0",
  ]
  tab.click(role(:tab, "Calibrations"))
  expect tab.count(css("tbody tr")) == 2
}

test "calling off later costs the minutes there and back, and resumes a paused clock" {
  (minutes, figures) = each((1, "19.0 4.0 3.0"), (2, "17.0 6.0 3.0"), (4, "15.0 6.0 5.0"))
  tab = before_the_slip()
  tab.press("n")
  wait_minutes(minutes)
  tab.click("Pause")
  tab.click("Call it off")
  expect text(tab, "#activity") == "Turning to the target" and tab.is_disabled("Keep going")
  wait_minutes(6 - minutes)
  expect text(tab, "#clock, #activity") == "22:26 | On the target"
  expect tally_figures(tab, ["waiting", "turning", "calibrating"]).join(" ") == figures
}

// If the clock is paused, it has to stay so.
fn expect_nothing_to_call_off(tab: BrowserTab) {
  (lines, screen) = (log_lines(tab), tab.screen())
  expect not tab.is_visible("Call it off")
  tab.press("x")
  expect tab.screen() == screen and log_lines(tab) == lines
}

test "at any other time calling off isn't offered, and its key does nothing" {
  set_time_limit(120s)
  tab = open_tab("/")
  tab.click("Stop for alarms")
  expect_nothing_to_call_off(tab)
  for (key, minutes, clock) in [
    ("n", 1, "22:01"),
    ("p", 2, "22:03"),
    ("n", 1, "22:04"),
    ("p", 16, "22:20"),
    ("n", 5, "22:25"),
    ("n", 335, "04:00"),
  ] {
    tab.press(key)
    wait_minutes(minutes)
    tab.press("p")
    expect text(tab, "#clock") == clock
    expect_nothing_to_call_off(tab)
  }

  expect text(tab, "#activity") == "Dawn"
}

test "calling off a calibration that's due brings its alarm back" {
  tab = at_due_alarm()
  tab.click("Calibrate now")
  tab.click("Call it off")
  wait(1m)
  expect text(tab, "#clock, #headline") == "22:35 | Time to calibrate"

  // Once the dishes have moved, it waits until they're back.
  tab.click("Calibrate now")
  wait_minutes(3)
  tab.click("Call it off")
  expect text(tab, "#clock, #headline") == "22:38 | Calibrate at 22:40, in 2 min"
  wait(1m)
  expect text(tab, "#clock, #headline") == "22:40 | Time to calibrate"
}

test "an alarm that was waved off stays so, if the clock hasn't moved since the order" {
  tab = at_due_alarm()
  for key in ["k", "n", "x"] { tab.press(key) }

  wait_minutes(2)
  expect text(tab, "#clock, #activity") == "22:37 | On the target"
}

test "the trainee can call off the autopilot's order, and it orders again" {
  tab = at_due_alarm()
  tab.click("Autopilot")
  wait_minutes(1)
  tab.click("Call it off")
  wait_minutes(2)
  expect log_lines(tab)[2..]
    == ["22:35 | Calibrate Autopilot", "22:36 | Call off", "22:37 | Calibrate Autopilot"]
}

test "a log with a calibration called off opens, and can be gone back into" {
  set_time_limit(120s)
  tab = open_tab("/")
  open_log(
    tab,
    until_dawn.replace("03:55 calibrate", "03:55 calibrate\n03:55 cancel\n03:55 calibrate"),
  )
  expect text(tab, "#activity, #usable") == "Dawn | 70.9"
  go_back(tab, "03:55 Call off")
  wait(1m)
  expect text(tab, "#clock") == "03:55"
    and tab.is_visible("Resume")
    and tab.is_enabled("Call it off")
}

test "calling off doesn't stop a record" {
  set_time_limit(120s)
  tab = ignoring_alarms()
  wait_minutes(350)
  tab.click("Calibrate now")
  tab.click("Call it off")
  scan(tab)
  tab.click(css("#order"))
  expect text(tab, "#practice, #usable") == "70.9" and best(tab) == "Best: 25% of the console"
}
