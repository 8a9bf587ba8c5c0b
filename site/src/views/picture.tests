import test_tabs
import ../driving { ignoring_alarms, pass, scan }

with test_tabs

test "the picture is blank until data is banked, and then has the galaxy's core in it" {
  tab = ignoring_alarms()
  picture = test_tabs.role(:img, "Your picture of the target")
  pass(20)
  scan(tab)
  middle = tab.bounding_box(picture).width / 2.0
  expect tab.color_at(picture, middle, middle).r < 10
  tab.click("Accept the calibration")
  expect tab.color_at(picture, middle, middle).r > 130
}
