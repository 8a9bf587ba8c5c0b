import test_tabs { css }
import ../driving { ignoring_alarms, on_target, scan, text, wait_minutes }

with test_tabs

test "the waterfall shows the satellite in its channel, and forgets it after half an hour" {
  tab = ignoring_alarms()
  wait_minutes(35)
  expect tab.count(css(".waterfall rect")) == 30 * 8 and text(tab, ".channel.accused") == "3"
  expect tab.count(css("rect.noisy")) == 7 and tab.count(css("rect.noisy[x='2']")) == 7
  expect tab.count(css("rect.noisy[y='33']")) == 1
  tab.click("Channel 3")
  wait_minutes(2)
  expect tab.count(css("rect.noisy.dropped")) == 2
    and text(tab, "#channels-in-use") == "7 of 8 in use"
  wait_minutes(40)
  expect tab.count(css("rect.noisy")) == 0
}

test "dropping the noisy channel by hand ends the alarm, and dropping another doesn't" {
  tab = on_target()
  wait_minutes(40)
  tab.click("Channel 4")
  wait_minutes(2)
  expect text(tab, "#clock") == "22:34"
  tab.click("Channel 3")
  wait_minutes(2)
  expect text(tab, "#clock, #headline") == "22:35 | Time to calibrate"
}

test "interference in a scan shakes every pair until its channel is dropped" {
  tab = ignoring_alarms()
  wait_minutes(30)
  scan(tab)
  expect tab.count(css(".wobble.over")) == 28 and tab.count(css(".dish.accused")) == 0
  tab.click("Channel 3")
  expect tab.count(css(".wobble.over")) == 0
  expect text(tab, "#headline") == "Good calibration for 8 dishes"
}
