import test_tabs { BrowserTab, css }
import ../driving { at_bad_review, on_target, text }
import ../rules/array

with test_tabs

fn has_line(tab: BrowserTab, pair: Str) -> Bool { tab.count(css("line[data-pair='{pair}']")) == 1 }

test "excluding a dish removes exactly the lines of its pairs" {
  tab = on_target()
  tab.click("Dish C")
  expect text(tab, "#pairs-in-use") == "21 of 28 pairs in use"
  for pair in array.pairs {
    expect has_line(tab, pair.name()) == not pair.name().contains("C")
  }

  tab.click("Dish G")
  expect text(tab, "#pairs-in-use") == "15 of 28 pairs in use"
  tab.click("Dish C")
  expect has_line(tab, "A–C") and not has_line(tab, "C–G")
  expect text(tab, ".dish[aria-pressed=false]") == "G"
}

test "the unstable dish stands out, and excluding another one doesn't help" {
  tab = at_bad_review()
  expect text(tab, ".accused") == "H"
  expect tab.count(css("line.unsteady")) == 7 and tab.count(css("line.unsteady[data-pair$=H]")) == 7
  tab.click("Dish A")
  expect text(tab, "#headline") == "This calibration is bad"
  tab.click("Dish H")
  expect text(tab, "#headline") == "Good calibration for 6 dishes"
  expect text(tab, ".suggestions li") == "Bring back dish A: it's steady enough."
}

fn end_of(tab: BrowserTab, pair: Str, name: Str) -> F64 {
  (tab.attribute(css("line[data-pair='{pair}']"), name) else "").to_float() else panic("no line")
}

test "each line is as long as its pair, to the map's scale" {
  tab = on_target()
  for pair in array.pairs {
    across = end_of(tab, pair.name(), "x2") - end_of(tab, pair.name(), "x1")
    down = end_of(tab, pair.name(), "y2") - end_of(tab, pair.name(), "y1")
    expect (9.3 * across.hypot(down) - pair.meters()).abs() < 0.1
  }
}
