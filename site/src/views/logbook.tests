import test_tabs { BrowserTab, css, open_tab, role }
import ../driving {
  at_bad_review, at_unmended_acceptance, go_back, log_lines, open_log, save_log, scan, text,
  wait_minutes,
}
import ../logs

with test_tabs

fn line_of(tab: BrowserTab, heading: Str) -> List<Text> {
  cells = tab.texts(css("tbody :is(td, th)"))
  start = cells.find(heading) else panic("no such line")
  cells[start..start + tab.count(css("thead th"))].list()
}

test "each calibration is listed with what it banked, newest first" {
  tab = at_bad_review()
  tab.click("Dish H")
  tab.click("Channel 2")
  tab.click("Accept the calibration")
  tab.click(role(:tab, "Calibrations"))
  expect tab.texts(css("tbody :is(td, th)"))[..4] == ["23:15", "7", "7.5", "dish H, channel 2"]

  // Of 48 minutes on the target, the satellite swamped 19.
  expect line_of(tab, "22:58") == ["22:58", "8", "29.0", "nothing"]
  expect line_of(tab, "22:03") == ["22:03", "8", "0.0", "nothing"]
}

test "the card, both sheets and the tally agree on what an acceptance banks" {
  tab = open_tab("/")
  moves = "22:03 accept, 22:15 calibrate, 22:18 cancel, 22:22 exclude D, 22:26 include D,"
    + " 22:28 calibrate, 22:33 exclude A, 22:33 end"
  open_log(tab, logs.log_of(moves))
  expect text(tab, "#stakes") == "Accepting it banks 12.6 of 17.0 min."
  tab.click("Accept the calibration")
  expect log_lines(tab).last() == "22:33 | Accept | 12.6 | Uncalibrated, 4.4 | Bring back dish A"
  tab.click(role(:tab, "Calibrations"))
  expect line_of(tab, "22:33") == ["22:33", "7", "12.6", "dish A"]
  expect text(tab, "#usable") == "12.6"
}

test "each pair is listed with its own minutes" {
  tab = at_bad_review()
  tab.click("Dish H")
  tab.click("Accept the calibration")
  wait_minutes(6)
  tab.click(role(:tab, "By pair"))
  expect line_of(tab, "A–B") == ["A–B", "199", "39.0", "0.0", "0.0", "0.0"]
  expect line_of(tab, "A–H") == ["A–H", "561", "29.0", "0.0", "10.0", "4.0"]
}

test "a pair that drifted has those minutes listed, and a pair that didn't has none" {
  set_time_limit(120s)
  tab = at_bad_review()
  tab.click("Dish H")
  tab.click("Accept the calibration")
  wait_minutes(82)
  scan(tab)
  tab.click("Accept the calibration")
  tab.click(role(:tab, "By pair"))

  // F–G is the one pair in use that moves more than 60° over this visit of 80 minutes.
  expect line_of(tab, "F–G") == ["F–G", "918", "39.0", "80.0", "0.0", "0.0"]
  expect line_of(tab, "A–B") == ["A–B", "199", "119.0", "0.0", "0.0", "0.0"]
}

test "before any calibration, its table says so" {
  tab = open_tab("/")
  tab.click(role(:tab, "Calibrations"))
  expect tab.is_visible("No calibration has been accepted yet.")
}

test "the log can be saved once the night has begun" {
  tab = open_tab("/")
  expect tab.is_disabled("Save the log")
  tab.click("Begin the night")
  wait_minutes(2)
  expect save_log(tab) == "Dishes log 1\nFirst light, sky 25\n22:02 end\n"
}

test "a practice night's file says so, and has none of the moves that were gone back over" {
  tab = at_unmended_acceptance()
  go_back(tab, "22:40 Accept")
  tab.click("Take the advice")
  tab.click("Accept the calibration")
  expect save_log(tab).lines() == [
    "Dishes log 1", "First light, sky 25", "practice", "22:03 accept", "22:35 calibrate",
    "22:40 drop 3", "22:40 accept", "22:40 end",
  ]
}
