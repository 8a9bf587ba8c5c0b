import test_tabs
import ../driving { ignoring_alarms, open_log, scan, wait_minutes }
import ../logs { half_a_night, until_dawn }

with test_tabs

test "the picture is blank until data is banked, and then has the galaxy's core in it" {
  tab = ignoring_alarms()
  picture = test_tabs.role(:img, "Your picture of the target")
  wait_minutes(20)
  scan(tab)
  middle = tab.bounding_box(picture).width / 2.0
  expect tab.color_at(picture, middle, middle).r < 10
  tab.click("Accept the calibration")
  expect tab.color_at(picture, middle, middle).r > 130
}

test "a log's picture replaces the last one's, though they have as many calibrations" {
  set_time_limit(120s)
  tab = test_tabs.open_tab("/")
  picture = test_tabs.role(:img, "Your picture")
  open_log(tab, until_dawn)
  middle = tab.bounding_box(picture).width / 2.0
  expect tab.color_at(picture, middle, middle).r > 130

  // The satellite spoils this calibration, so nothing is banked.
  open_log(tab, until_dawn.replace("03:55", "22:35").replace("04:00 accept", "22:40 accept"))
  expect tab.color_at(picture, middle, middle).r < 10
}

test "on a laptop, showing a long log leaves the picture where it was" {
  set_time_limit(120s)
  tab = test_tabs.open_tab("/")
  tab.resize(each(1200, 1366, 1600), 1200)
  picture = test_tabs.role(:img, "Your picture of the target")
  open_log(tab, half_a_night)
  place = tab.bounding_box(picture)
  tab.click(test_tabs.role(:tab, "Log"))
  expect tab.bounding_box(picture) == place
}
