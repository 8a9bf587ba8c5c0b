import test_tabs { css, open_tab, role, wait }
import ../driving { best, choose_cold_front_412, ignoring_alarms, on_target, pass, scan, text }

with test_tabs

test "choosing a night ends the one that's running, after a warning" {
  tab = on_target()
  tab.click("Dish D")
  tab.click("Choose a night")
  expect tab.is_visible("This will end the night that you're running.")
  tab.click(css("[data-program=cold_front]"))
  tab.type("Sky number", "412")
  tab.click("Go to this night")
  pass(4)
  expect text(tab, "#clock, #night-name, #pairs-in-use")
    == "22:00 | Cold front, sky 412 | 28 of 28 pairs in use"
  tab.click("Choose a night")
  expect not tab.is_visible("This will end the night that you're running.")
}

test "the night waits behind the dialog, and canceling changes nothing" {
  tab = on_target()
  tab.click("Choose a night")
  tab.click(css("[data-program=long_night]"))
  tab.click("Roll")
  wait(1m)
  tab.click("Cancel")
  pass(1)
  expect text(tab, "#clock, #night-name") == "22:06 | First light, sky 25"
}

test "a sky number has to be from 1 to 9999" {
  tab = open_tab("/")
  tab.click("Choose a night")
  tab.type("Sky number", each("", "0", "10000", "clear"))
  expect tab.is_disabled("Go to this night")
  tab.click("Roll")
  expect tab.is_enabled("Go to this night")
}

test "the best result outlasts a worse night and a reload" {
  set_time_limit(120s)
  tab = ignoring_alarms()
  expect best(tab) == ""
  pass(20)
  scan(tab)
  tab.click("Accept the calibration")
  pass(330)
  console = tab.texts(css(".ranking dd"))[1].to_float() else panic("not a number")
  record = "Best: {(100.0 * 20.0 / console).floor()}% of the console"
  expect best(tab) == record

  tab.click("Run this night again")
  tab.click("Begin the night")
  pass(3)
  tab.click("Accept the calibration")
  pass(357)
  expect text(tab, "#activity") == "Dawn" and tab.is_visible("Another night")
  tab.reload()
  expect best(tab) == record
}

test "a record goes to its own program, even if the autopilot flew the night before" {
  set_time_limit(120s)
  tab = ignoring_alarms()
  tab.click("Autopilot")
  pass(3)
  choose_cold_front_412(tab)
  tab.click("Begin the night")
  pass(3)
  tab.click("Accept the calibration")
  pass(357)
  tab.click("Another night")
  expect tab.count(css(".best")) == 1
  expect text(tab, "[data-program=cold_front] .best") == "Best: 0% of the console"
}

test "a record against the console's old timing is dropped, and a new one takes its place" {
  set_time_limit(120s)
  tab = open_tab("/")
  tab.store(:local, "records", `{"best":{"cold_front":113}}`)
  tab.reload()
  tab.click("Choose a night")
  expect tab.count(css(".program")) == 4 and tab.count(css(".best")) == 0
  expect tab.count(role(:alert)) == 0
  tab.click("Cancel")

  choose_cold_front_412(tab)
  tab.click("Stop for alarms")
  tab.click("Begin the night")
  pass(3)
  tab.click("Accept the calibration")
  pass(22)
  scan(tab)
  tab.click("Accept the calibration")
  pass(330)
  [own, console, ..] = tab.texts(css(".ranking dd")) else panic("no ranking")
  percent = (100.0 * 20.0 / (console.to_float() else panic("not a number"))).floor()
  tab.reload()
  tab.click("Choose a night")
  expect own == "20.0"
  expect text(tab, "[data-program=cold_front] .best") == "Best: {percent}% of the console"
}
