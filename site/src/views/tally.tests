import math
import test_tabs { BrowserTab, css }
import ../driving { at_bad_review, ignoring_alarms, on_target, scan, text, wait_minutes }

with test_tabs

fn nonzero_lines(tab: BrowserTab) -> List<Text> {
  figures = tab.texts(css(".sidebar dd"))
  var lines = List<Text>()
  for index, title in tab.texts(css(".sidebar dt")) {
    if figures[index] != "0.0" { lines.push("{title} {figures[index]}") }
  }

  lines
}

test "time on the target is banked by the calibration after it, and turning isn't" {
  tab = on_target()
  wait_minutes(10)
  scan(tab)
  expect nonzero_lines(tab) == ["Unconfirmed 10.0", "Turning 4.0", "Calibrating 6.0"]
  expect text(tab, "#usable, #stakes") == "Accepting it banks 10.0 of 10.0 min. | 0.0"
  tab.click("Accept the calibration")
  expect nonzero_lines(tab) == ["Usable 10.0", "Turning 4.0", "Calibrating 6.0"]
  expect text(tab, "#usable") == "10.0"
}

test "a dish is a quarter of the pairs, and a channel an eighth of what's left" {
  tab = on_target()
  tab.click("Dish B")
  tab.click("Channel 8")
  wait_minutes(8)
  tab.click("Dish B")
  scan(tab)
  expect text(tab, "#stakes") == "Accepting it banks 5.3 of 5.3 min."
  tab.click("Accept the calibration")

  // Of 8 minutes, 2 go with the dish, and 0.75 of the other 6 with the channel.
  expect nonzero_lines(tab)
    == ["Usable 5.3", "Turning 4.0", "Calibrating 6.0", "Dishes out 2.0", "Channels out 0.8"]
}

test "interference that's left in costs whole minutes" {
  tab = ignoring_alarms()
  wait_minutes(32)
  expect nonzero_lines(tab)
    == ["Unconfirmed 28.0", "Turning 2.0", "Calibrating 3.0", "Interference 4.0"]
}

test "a review says what accepting would bank, as the selection changes" {
  tab = at_bad_review()
  expect text(tab, "#stakes") == "Accepting it banks 0.0 of 10.0 min."
  tab.click("Dish H")
  expect text(tab, "#stakes") == "Accepting it banks 7.5 of 10.0 min."
  tab.click("Accept the calibration")
  expect text(tab, "[data-fate=uncalibrated] dd") == "2.5"
}

test "the bar gives each fate its share of the whole night" {
  tab = on_target()
  wait_minutes(9)
  width = tab.bounding_box(css(".bar")).width
  for (fate, minutes) in [("waiting", 9.0), ("turning", 2.0), ("calibrating", 3.0)] {
    expect tab.bounding_box(css(".bar [data-fate={fate}]")).width
      .is_near(width * minutes / 360.0, 0.05)
  }
}

test "with something in all nine lines, they add up to the time on the clock" {
  tab = at_bad_review()
  tab.click("Dish H")
  tab.click("Channel 1")
  tab.click("Accept the calibration")
  wait_minutes(162)
  scan(tab)
  tab.click("Accept the calibration")
  wait_minutes(18)

  // The four visits took 48, 10, 160 and 16 minutes. The satellite swamped 19 of the first, and
  // dish H spoiled a quarter of the second. Of the 21 pairs that were left for the third, 9
  // drifted.
  expect nonzero_lines(tab) == [
    "Usable 96.5", "Unconfirmed 10.5", "Turning 14.0", "Calibrating 12.0", "Dishes out 44.0",
    "Channels out 16.5", "Interference 19.0", "Uncalibrated 2.5", "Drifted 45.0",
  ]
  total = math.sum_of(
    tab.texts(css(".sidebar dd")),
    figure => figure.to_float() else panic("not a number"),
  )
  expect total == 260.0 and text(tab, "#clock, #usable") == "02:20 | 96.5"
}
