import test_tabs { css }
import ../driving { at_bad_review, on_target, pass, text }
import ../rules/sky { Sky }

with test_tabs

test "on the target, the estimate is the sum of the turbulence since the scan" {
  tab = on_target()
  pass(10)
  sky = Sky(:first_light, 25)
  tenths = List.filled_by(12, minute => Int(sky.reading(3 + minute).turbulence)).sum()
  expect text(tab, "#drift") == "Worst drift, estimated: {(tenths + 5) / 10}°"
}

test "a review measures the worst pair in use, and accepting it puts the dishes in step" {
  tab = at_bad_review()
  expect text(tab, "#drift") == "Worst drift, measured: 27°"
  expect tab.count(css("[aria-label=Signals] path")) == 8
  tab.click("Dish H")
  expect text(tab, "#drift") == "Worst drift, measured: 11°"
  expect tab.count(css("[aria-label=Signals] path")) == 7
  tab.click("Accept the calibration")
  expect text(tab, "#drift") == "Worst drift, estimated: 0°"
}
