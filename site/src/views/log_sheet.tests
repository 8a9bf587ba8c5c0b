import test_tabs { BrowserTab, css, open_tab, role, wait }
import ../driving {
  at_bad_review, at_due_alarm, at_unmended_acceptance, best, choose_cold_front_412, go_back,
  ignoring_alarms, log_lines, on_target, open_log, scan, tally_figures, text, wait_minutes,
}
import ../logs

with test_tabs

test "before any move, the log says so" {
  tab = open_tab("/")
  expect log_lines(tab).is_empty() and tab.is_visible("No move has been made yet.")
}

test "an acceptance's line says what it banked and lost, and which advice wasn't taken" {
  expect log_lines(at_unmended_acceptance()) == [
    "22:03 | Accept | 0.0",
    "22:35 | Calibrate",
    "22:40 | Accept | 0.0 | Uncalibrated, 28.0 | Drop channel 3",
  ]
}

test "each switch has a line, and a press that changes nothing has none" {
  tab = on_target()
  for key in ["t", "k", "p", "5", "c", "n", "n"] { tab.press(key) }

  wait_minutes(5)
  tab.click("Take the advice")
  expect log_lines(tab)[1..] == [
    "22:05 | Drop channel 5", "22:05 | Exclude dish C", "22:05 | Calibrate",
    "22:10 | Bring back dish C", "22:10 | Restore channel 5",
  ]
}

test "the autopilot's moves are marked, and the trainee's aren't, even while it's on" {
  set_time_limit(120s)
  tab = at_bad_review()
  tab.click("Autopilot")
  tab.press("2")
  wait(1600ms)
  tab.click("Pause")
  expect log_lines(tab)[4..] == [
    "23:15 | Drop channel 2",
    "23:15 | Exclude dish H Autopilot",
    "23:15 | Restore channel 2 Autopilot",
    "23:15 | Accept Autopilot | 7.5 | Uncalibrated, 2.5",
  ]
}

test "going back to an acceptance reopens its review, to be mended as practice" {
  tab = at_unmended_acceptance()
  expect text(tab, "#practice") == ""
  go_back(tab, "22:40 Accept")
  expect text(tab, "#practice, #clock, #headline") == "Practice | 22:40 | This calibration is bad"
  expect tally_figures(tab, ["waiting", "uncalibrated"]) == ["28.0", "0.0"]
  expect log_lines(tab) == ["22:03 | Accept | 0.0", "22:35 | Calibrate"]
  tab.click("Take the advice")
  tab.click("Accept the calibration")
  expect log_lines(tab)[2..]
    == ["22:40 | Drop channel 3", "22:40 | Accept | 28.0 | Interference, 2.0"]
}

test "the clock and the keys wait while it asks, and declining changes nothing" {
  tab = on_target()
  tab.click(role(:tab, "Log"))
  tab.click("Go back to before 22:03 Accept")
  expect tab.is_visible("Go back to 22:03?")
  tab.press("a")
  wait(1m)
  each(tab.click("Cancel"), tab.press("escape"))
  wait_minutes(1)
  expect text(tab, "#clock, #practice") == "22:06" and log_lines(tab).size == 1
}

test "going back pauses the night, turns the autopilot off, and brings back the alarm" {
  set_time_limit(120s)
  tab = at_due_alarm()
  tab.click("Keep going")
  tab.click("Autopilot")
  wait_minutes(1)
  go_back(tab, "22:35 Calibrate")
  wait(1m)
  expect text(tab, "#clock, #headline") == "22:35 | Time to calibrate"
  expect not tab.is_checked("Autopilot")
  tab.click("Resume")
  wait(1m)
  expect text(tab, "#clock") == "22:35" and tab.is_enabled("Keep going")
}

test "going back to a switch that was made before the night began leaves it to be begun" {
  tab = open_tab("/")
  tab.click("Dish C")
  go_back(tab, "22:00 Exclude dish C")
  expect text(tab, "#practice, #pairs-in-use") == "Practice | 28 of 28 pairs in use"
  tab.click("Begin the night")
  wait_minutes(1)
  expect text(tab, "#clock") == "22:01"
}

// From the review of 22:03.
fn calibrate_only_at_dusk_and_dawn(tab: BrowserTab) {
  tab.click(css("#order"))
  wait_minutes(352)
  scan(tab)
  tab.click(css("#order"))
}

test "practice is compared with the first try and sets no record, until it's run again" {
  set_time_limit(240s)
  tab = ignoring_alarms()
  wait_minutes(355)
  expect text(tab, "#usable") == "0.0" and best(tab) == "Best: 0% of the console"
  expect not tab.is_visible("Your first try")

  go_back(tab, "22:03 Accept")
  calibrate_only_at_dusk_and_dawn(tab)
  expect tab.texts(css(".ranking :is(dt, dd)"))[..4] == ["You", "70.9", "Your first try", "0.0"]
  expect best(tab) == "Best: 0% of the console"

  tab.click("Run this night again")
  expect log_lines(tab).is_empty()
  tab.click("Begin the night")
  wait_minutes(3)
  calibrate_only_at_dusk_and_dawn(tab)
  expect text(tab, "#practice, #usable") == "70.9" and not tab.is_visible("Your first try")
  expect best(tab) == "Best: 25% of the console"
}

test "choosing a night clears the log and the mark of practice" {
  tab = at_unmended_acceptance()
  go_back(tab, "22:35 Calibrate")
  choose_cold_front_412(tab)
  expect log_lines(tab).is_empty() and text(tab, "#practice") == ""
}

test "on a phone, the mark of practice doesn't make the card move as the clock's words change" {
  tab = at_unmended_acceptance()
  go_back(tab, "22:35 Calibrate")
  tab.resize(360, 800)
  gap = tab.bounding_box(css(".scene")).y - tab.bounding_box(css("h1")).y
  for key in ["n", "p"] { tab.press(key) }

  expect text(tab, "#activity") == "Turning to the calibrator · clock stopped"
  expect tab.bounding_box(css(".scene")).y - tab.bounding_box(css("h1")).y == gap
  expect tab.is_visible("Practice") and not tab.overflows_horizontally(css("html"))
}

test "on a laptop, the mark of practice leaves the top bar in one row" {
  tab = open_tab("/")
  tab.resize(1260, 800)
  open_log(tab, logs.log_of("practice, 22:01 end", night: "The long night, sky 9999"))
  (clock, help) = (tab.bounding_box(css("#clock")), tab.bounding_box("How it works"))
  expect tab.is_visible("Practice") and help.y < clock.y + clock.height
}
