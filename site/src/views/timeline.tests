import test_tabs { BrowserTab, css }
import ../driving { at_bad_review, at_first_review, on_target, scan, text, wait_minutes }
import ../rules/instruments

with test_tabs

fn drawn(tab: BrowserTab, dish: Str, fate: Str) -> Text {
  tab.attribute(css(".lane[data-dish={dish}] path[data-fate={fate}]"), "d")
    else panic("no such path")
}

test "excluding dish C grays its whole lane, and one stripe of every other lane" {
  tab = on_target()
  wait_minutes(4)
  tab.click("Dish C")
  wait_minutes(6)
  tab.click("Dish C")
  scan(tab)
  tab.click("Accept the calibration")

  // C is A's second partner, and H's third.
  expect drawn(tab, "A", "excluded") == "M9 1H15v1H9Z"
  expect drawn(tab, "H", "excluded") == "M9 2H15v1H9Z"
  expect drawn(tab, "C", "excluded") == List.filled_by(7, y => "M9 {y}H15v1H9Z").join("")
  expect drawn(tab, "A", "usable").starts_with("M5 0H15v1H5ZM5 1H9v1H5ZM5 2H15v1H5Z")
  expect drawn(tab, "A", "turning").starts_with("M3 0H5v1H3ZM15 0H17v1H15Z")
}

test "a calibration is marked in the lanes that it wasn't good for" {
  tab = at_bad_review()
  expect tab.count(css(".lane rect[x='72'][data-fate=uncalibrated]")) == 8
  tab.click("Dish H")
  expect tab.count(css(".lane rect[x='72']")) == 1
  expect tab.count(css(".lane[data-dish=H] rect[x='72'][data-fate=excluded]")) == 1
}

test "the night's first calibration is marked too" {
  tab = at_first_review()
  tab.click("Dish E")
  expect tab.count(css(".lane rect")) == 1 and tab.count(css(".lane[data-dish=E] rect[x='0']")) == 1
}

test "the dashed line is at the time that the console names" {
  tab = on_target()
  due = (tab.attribute(css(".due"), "data-minute") else "").to_int() else panic("no line")
  expect text(tab, "#headline") == "Calibrate at 22:{due}, in {due - 5} min"
}

test "the air's track rises with the turbulence" {
  minutes = [u8(10), 45].map(turbulence => Minute {
    activity: :turning,
    selection: array.Selection(),
    reading: instruments.Reading { turbulence },
  })

  expect turbulence_outline(minutes) == "M0 60V50H1V15H2V60Z"
}
