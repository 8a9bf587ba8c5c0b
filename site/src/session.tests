import test_tabs { css, open_tab, wait }
import ./driving { at_bad_review, on_target, pass, text }

with test_tabs

test "the autopilot runs a whole night as the console would, and sets no record" {
  set_time_limit(120s)
  tab = open_tab("/")
  tab.click("Autopilot")
  wait(5m)
  expect text(tab, "#detail").starts_with("You matched the console's advice.")
  tab.click("Another night")
  expect tab.count(css(".program")) == 4 and tab.count(css(".best")) == 0
  tab.click("Go to this night")
  expect not tab.is_checked("Autopilot")
}

test "the autopilot takes over from an alarm" {
  tab = on_target()
  wait(1m)
  tab.click("Autopilot")
  pass(1)
  expect text(tab, "#activity") == "Turning to the calibrator"
}

test "an autopilot that's switched off or paused in a review leaves it open" {
  tab = at_bad_review()
  tab.click("Autopilot")
  pass(2)
  tab.click(each("Autopilot", "Pause"))
  wait(1m)
  expect text(tab, "#clock, #headline") == "23:15 | Good calibration for 7 dishes"
}

test "nothing that's pressed at random breaks the page" {
  set_time_limit(120s)
  tab = at_bad_review()
  tab.run_random_steps(150)
}
