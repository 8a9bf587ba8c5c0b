import test_tabs { css, open_tab, role, wait }
import ../driving {
  best, choose_cold_front_412, choose_file, go_back, ignoring_alarms, log_lines, on_target,
  open_log, save_log, scan, tally_figures, text, wait_minutes,
}
import ../logs { half_a_night, until_dawn, until_the_last_review }

with test_tabs

test "choosing a night ends the one that's running, after a warning" {
  tab = on_target()
  tab.click("Dish D")
  tab.click("Choose a night")
  expect tab.is_visible("This will end the night that you're running.")
  tab.click(css("[data-program=cold_front]"))
  tab.type("Sky number", "412")
  tab.click("Go to this night")
  wait_minutes(4)
  expect text(tab, "#clock, #night-name, #pairs-in-use")
    == "22:00 | Cold front, sky 412 | 28 of 28 pairs in use"
  tab.click("Choose a night")
  expect not tab.is_visible("This will end the night that you're running.")
}

test "the night waits behind the dialog, and canceling changes nothing" {
  tab = on_target()
  tab.click("Choose a night")
  tab.click(css("[data-program=long_night]"))
  tab.click("Roll")
  wait(1m)
  tab.click("Cancel")
  wait_minutes(1)
  expect text(tab, "#clock, #night-name") == "22:06 | First light, sky 25"
}

test "a sky number has to be from 1 to 9999" {
  tab = open_tab("/")
  tab.click("Choose a night")
  tab.type("Sky number", each("", "0", "10000", "clear"))
  expect tab.is_disabled("Go to this night")
  tab.click("Roll")
  expect tab.is_enabled("Go to this night")
}

test "the best result outlasts a worse night and a reload" {
  set_time_limit(120s)
  tab = ignoring_alarms()
  expect best(tab) == ""
  wait_minutes(20)
  scan(tab)
  tab.click("Accept the calibration")
  wait_minutes(330)
  console = tab.texts(css(".ranking dd"))[1].to_float() else panic("not a number")
  record = "Best: {(100.0 * 20.0 / console).floor()}% of the console"
  expect best(tab) == record

  tab.click("Run this night again")
  tab.click("Begin the night")
  wait_minutes(3)
  tab.click("Accept the calibration")
  wait_minutes(357)
  expect text(tab, "#activity") == "Dawn" and tab.is_visible("Another night")
  tab.reload()
  expect best(tab) == record
}

test "a record goes to its own program, even if the autopilot flew the night before" {
  set_time_limit(120s)
  tab = ignoring_alarms()
  tab.click("Autopilot")
  wait_minutes(3)
  choose_cold_front_412(tab)
  tab.click("Begin the night")
  wait_minutes(3)
  tab.click("Accept the calibration")
  wait_minutes(357)
  tab.click("Another night")
  expect tab.count(css(".best")) == 1
  expect text(tab, "[data-program=cold_front] .best") == "Best: 0% of the console"
}

test "a record against the console's old timing is dropped, and a new one takes its place" {
  set_time_limit(120s)
  tab = open_tab("/")
  tab.store(:local, "records", `{"best":{"cold_front":113}}`)
  tab.reload()
  tab.click("Choose a night")
  expect tab.count(css(".program")) == 4 and tab.count(css(".best")) == 0
  expect tab.count(role(:alert)) == 0
  tab.click("Cancel")

  choose_cold_front_412(tab)
  tab.click("Stop for alarms")
  tab.click("Begin the night")
  wait_minutes(3)
  tab.click("Accept the calibration")
  wait_minutes(22)
  scan(tab)
  tab.click("Accept the calibration")
  wait_minutes(330)
  [own, console, ..] = tab.texts(css(".ranking dd")) else panic("no ranking")
  percent = (100.0 * 20.0 / (console.to_float() else panic("not a number"))).floor()
  tab.reload()
  tab.click("Choose a night")
  expect own == "20.0"
  expect text(tab, "[data-program=cold_front] .best") == "Best: {percent}% of the console"
}

test "an opened log stands paused at its end, to be read and gone back into" {
  set_time_limit(120s)
  tab = open_tab("/")
  choose_cold_front_412(tab)
  tab.click("Autopilot")
  open_log(tab, half_a_night)
  wait(1m)
  expect text(tab, "#practice, #clock, #activity, #night-name")
    == "00:30 | On the target · clock stopped | First light, sky 25"
  expect text(tab, "main [aria-pressed=false]") == "H" and not tab.is_checked("Autopilot")
  expect tally_figures(tab, ["usable", "turning", "calibrating", "uncalibrated"])
    == ["88.2", "14.0", "12.0", "8.8"]
  expect text(tab, "#headline") == "Calibrate at 01:24, in 54 min"
  expect log_lines(tab).filter(line => line.contains("Accept"))[1..] == [
    "22:40 | Accept | 28.9 | Interference, 1.0",
    "23:24 | Accept | 26.3 | Uncalibrated, 8.8",
    "00:15 | Accept | 33.0 | Dishes out, 11.0",
  ]
  expect save_log(tab) == half_a_night

  go_back(tab, "23:19 Calibrate")
  expect text(tab, "main [aria-pressed=false]") == ""
  expect tally_figures(tab, ["usable", "waiting"]) == ["28.9", "35.1"]
}

test "moves in one minute happen in the order written" {
  tab = open_tab("/")
  open_log(tab, half_a_night.replace("exclude H\n23:24 accept", "accept\n23:24 exclude H"))
  expect tally_figures(tab, ["usable", "uncalibrated"]) == ["28.9", "68.1"]
  expect log_lines(tab)[6] == "23:24 | Accept | 0.0 | Uncalibrated, 35.1 | Exclude dish H"
}

test "playing on from an opened log makes it practice" {
  tab = open_tab("/")
  open_log(tab, half_a_night)
  tab.press("t")
  expect text(tab, "#practice") == ""
  tab.click(each("Resume", "Dish A", "Calibrate now", "Autopilot"))
  wait_minutes(1)
  expect text(tab, "#practice") == "Practice" and save_log(tab).lines()[2] == "practice"
}

test "a refusal names its line in the dialog, and leaves the night that was running alone" {
  tab = on_target()
  tab.click("Dish D")
  before = save_log(tab)
  tab.click("Choose a night")
  for (contents, reason) in [
    (half_a_night.replace("sky 25", "sky 0"), "Line 2: The sky has to be"),
    (half_a_night.replace("22:35", "22:33"), "Line 5: The time runs backward"),
    (half_a_night.replace("22:40", "22:39"), "Line 6: There's no scan"),
    (half_a_night.replace("22:40 accept\n", ""), "Line 6: The scan of 22:40"),
    (half_a_night.replace("restore 3", "restore 4"), "Line 7: This would change nothing"),
    (half_a_night.replace("22:57 restore 3", "\n22:57 restore 4"), "Line 8: This would change"),
    (half_a_night.replace("00:30 end\n", ""), "Line 13: The log has no end."),
    ("", "Line 1: The file is empty."),
    (half_a_night.pad_end(1_000_001), "It's larger than 1 MB."),
  ] {
    choose_file(tab, contents)
    expect text(tab, "dialog [role=alert]").starts_with("That log wasn't opened. {reason}")
  }

  choose_file(tab, concat(["Dishes log 1\nFirst light, sky 25\n22:01 end", [u8(255)]]))
  expect text(tab, "dialog [role=alert]").contains("Line 3: This can't be read")
  tab.click("Cancel")
  expect save_log(tab) == before
  wait_minutes(1)
  expect text(tab, "#clock") == "22:06"
}

test "a file can be chosen again once it's mended, and may be of 1 MB" {
  tab = open_tab("/")
  tab.click("Choose a night")
  choose_file(tab, "")
  choose_file(tab, half_a_night.pad_end(1_000_000))
  expect text(tab, "#clock") == "00:30" and tab.count(css("dialog")) == 0
}

test "a log opens on the last review or at dawn, and sets no record either way" {
  set_time_limit(120s)
  tab = open_tab("/")
  if each(false, true) {
    open_log(tab, until_the_last_review)
    expect text(tab, "#clock") == "04:00" and tally_figures(tab, ["waiting"]) == ["331.0"]
    tab.click(css("#order"))
  } else {
    open_log(tab, until_dawn)
  }

  expect text(tab, "#headline") == "Dawn, with 70.9 min usable"
  expect tally_figures(tab, ["drifted"]) == ["260.1"] and tab.count(css(".ranking dd")) == 4
  expect best(tab) == ""
}

test "a log that was opened at dawn is the first try of whoever goes back into it" {
  set_time_limit(120s)
  tab = open_tab("/")
  open_log(tab, until_dawn)
  go_back(tab, "04:00 Accept")
  for name in "A B C D E F G H".words() { tab.click("Dish {name}") }

  tab.click("Accept it anyway")
  expect tab.texts(css(".ranking :is(dt, dd)"))[..4] == ["You", "0.0", "Your first try", "70.9"]
}

test "the autopilot's night opens in another browser just as it was" {
  set_time_limit(240s)
  tab = open_tab("/")
  tab.click("Autopilot")
  wait(5m)
  (saved, lines) = (save_log(tab), log_lines(tab))
  expect text(tab, "#usable") == "275.6" and lines.all(line => line.contains(" Autopilot"))
  expect not lines.any(line => line.contains("Call off"))
  expect lines.filter(line => line.contains("Accept")).map(line => line.split_text(" | ").list()[2])
    == ["0.0", "28.9", "26.3", "51.4", "46.0", "40.0", "32.0", "51.0"]

  other = open_tab("/", browser: "instructor")
  open_log(other, saved)
  shown = "#headline, #detail, .sidebar dd, .ranking dd"
  expect text(other, shown) == text(tab, shown) and log_lines(other) == lines
  expect best(other) == "" and save_log(other) == saved
}
