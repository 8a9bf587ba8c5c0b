import test_tabs { css }
import ../driving { at_bad_review, at_first_review, text, wait_minutes }

with test_tabs

test "the dishes swing from the calibrator to the target" {
  tab = at_first_review()
  head = css(".antenna:nth-of-type(8) .head")
  expect (tab.attribute(head, "style") else "").contains("rotate(36deg)")
  tab.click("Accept the calibration")
  wait_minutes(2)
  expect (tab.attribute(head, "style") else "").contains("rotate(-36deg)")
}

test "an excluded dish is dimmed" {
  tab = at_bad_review()
  expect text(tab, ".antenna.excluded") == ""
  tab.click("Take the advice")
  expect text(tab, ".antenna.excluded") == "H"
}
