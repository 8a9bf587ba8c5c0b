import test_tabs { BrowserTab, css }
import ../driving { at_bad_review, on_target, text, wait_minutes }
import ../rules/sky { Sky }

with test_tabs

test "on the target, the estimate is the sum of the turbulence since the scan" {
  tab = on_target()
  wait_minutes(10)
  sky = Sky(:first_light, 25)
  tenths = List.filled_by(12, minute => Int(sky.reading(3 + minute).turbulence)).sum()
  expect text(tab, "#drift") == "Worst drift, estimated: {(tenths + 5) / 10}°"
}

test "a review measures the worst pair in use, and accepting it puts the dishes in step" {
  tab = at_bad_review()
  expect text(tab, "#drift") == "Worst drift, measured: 27°"
  expect tab.count(css("[aria-label=Signals] path")) == 8
  tab.click("Dish H")
  expect text(tab, "#drift") == "Worst drift, measured: 11°"
  expect tab.count(css("[aria-label=Signals] path")) == 7
  tab.click("Accept the calibration")
  expect text(tab, "#drift") == "Worst drift, estimated: 0°"
}

fn offset(tab: BrowserTab, nth: Int) -> F64 {
  style = tab.attribute(css("[aria-label=Signals] path:nth-of-type({nth})"), "style") else ""
  (style.cut('(').1 else "").cut('p').0.to_float() else panic("no offset")
}

test "in a review, two dishes' waves are as far apart as their pair drifted" {
  tab = at_bad_review()
  drift = text(tab, ".drift[data-pair='G–H']").to_float() else panic("no drift")

  // The waves come from all the pairs, and each pair's measurement has a degree or two of noise.
  expect drift > 20.0 and ((offset(tab, 8) - offset(tab, 7)).abs() - drift).abs() < 4.0
}
