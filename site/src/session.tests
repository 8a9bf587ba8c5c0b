import test_tabs { BrowserTab, css, open_tab, wait }
import ./driving {
  at_bad_review, at_due_alarm, best, ignoring_alarms, log_lines, scan, text, wait_minutes,
}
import ./rules/fixtures
import ./rules/presses { Press, parts_of_visit, press_unlogged }
import ./wording

with test_tabs

test "the autopilot runs a whole night as the console would, and sets no record" {
  set_time_limit(120s)
  tab = open_tab("/")
  tab.click("Autopilot")
  wait(5m)
  expect text(tab, "#detail").starts_with("You matched the console's advice.")
  tab.click("Another night")
  expect tab.count(css(".program")) == 4 and tab.count(css(".best")) == 0
  tab.click("Go to this night")
  expect not tab.is_checked("Autopilot")
}

test "the autopilot takes over from an alarm" {
  tab = at_due_alarm()
  tab.click("Autopilot")
  wait_minutes(1)
  expect text(tab, "#activity") == "Turning to the calibrator"
}

test "an autopilot that's switched off or paused in a review leaves it open" {
  tab = at_bad_review()
  tab.click("Autopilot")
  wait_minutes(2)
  tab.click(each("Autopilot", "Pause"))
  wait(1m)
  expect text(tab, "#clock, #headline") == "23:15 | Good calibration for 7 dishes"
}

test "a night in which the autopilot only mended a calibration sets no record" {
  set_time_limit(120s)
  tab = at_bad_review()
  tab.click("Autopilot")
  wait_minutes(2)
  tab.click("Autopilot")
  expect text(tab, "#headline") == "Good calibration for 7 dishes"
  tab.click("Accept the calibration")
  wait_minutes(285)
  tab.click("Another night")
  expect tab.count(css(".program")) == 4 and tab.count(css(".best")) == 0
}

test "a minute of Autopilot stops a record, though it made no move" {
  set_time_limit(120s)
  (start, record) = each(("Autopilot", ""), ("Begin the night", "Best: 25% of the console"))
  tab = open_tab("/")
  tab.click("Stop for alarms")
  tab.click(start)
  wait_minutes(1)
  if tab.is_checked("Autopilot") { tab.click("Autopilot") }
  expect text(tab, "#clock") == "22:01"
  wait_minutes(2)
  tab.click("Accept the calibration")
  wait_minutes(352)
  scan(tab)
  tab.click(css("#order"))
  expect log_lines(tab).map(line => line.cut_text(" | Drifted").0)
    == ["22:03 | Accept | 0.0", "03:55 | Calibrate", "04:00 | Accept | 70.9"]
  expect text(tab, "#practice, #usable") == "70.9" and best(tab) == record
}

test "the browser asks before a reload ends the night" {
  tab = at_bad_review()
  tab.reload()
  expect tab.browser_messages() == ["Leave site?"]
}

test "the browser asks before the page is left at any stage of a night, but not before it begins" {
  set_time_limit(120s)
  tab = open_tab("/")
  tab.click("Stop for alarms")

  // In turn: scanning, reviewing, returning, observing, leaving, paused and behind the help.
  steps = [("n", 1), ("", 2), ("n", 1), ("", 9), ("n", 1), ("p", 1), ("?", 1)]
  taken = each(0..=steps.size)
  for (key, minutes) in steps[..taken] {
    if key != "" { tab.press(key) }
    wait_minutes(minutes)
  }

  each(tab.reload(), tab.visit("/?again"))
  expect tab.browser_messages().size == (if taken == 0 { 0 } else { 1 })
}

test "at dawn, and after starting over, nothing is asked before leaving" {
  set_time_limit(120s)
  tab = ignoring_alarms()
  wait_minutes(355)
  expect text(tab, "#activity") == "Dawn"
  if each(false, true) { tab.click("Run this night again") }
  tab.reload()
  expect tab.browser_messages().is_empty()
}

test "a page that's reloaded while scrolled down doesn't jump under the next click" {
  tab = open_tab("/")
  tab.click("Calibrations")
  tab.click(css("#logbook-panel"))
  expect tab.bounding_box("How it works").y < 0.0
  tab.reload()
  tab.click("How it works")
  expect tab.is_visible("Got it")
}

test "nothing that's pressed at random breaks the page" {
  set_time_limit(120s)
  tab = at_bad_review()
  tab.run_random_steps(150)
}

type FewPresses = List<Press> where it.size <= 10

fn press_on_page(tab: BrowserTab, pressed: Press) {
  match pressed {
    :wait(minutes) => if minutes > 0 { wait_minutes(minutes) }
    :order => tab.press("n")
    :visit(minutes) => for part in parts_of_visit(minutes) { press_on_page(tab, part) }
    :slip(minutes) => {
      for part in [Press.order, :wait(minutes)] { press_on_page(tab, part) }

      tab.press("x")
    }
    :advice => tab.press("t")
    :dish(dish) => tab.click("Dish {dish.letter}")
    :channel(channel) => tab.click("Channel {channel + 1}")
    :autopilot => panic("the page has no button for one move of the autopilot")
  }
}

test "after any moves, the page shows the clock and the tally that the rules give" (
  presses: FewPresses,
) {
  set_time_limit(120s)
  tab = ignoring_alarms()
  own_sky = Sky(:first_light, 25)
  var own = fixtures.opened(own_sky)
  for drawn in presses {
    pressed = if drawn == :autopilot { Press.advice } else { drawn.within(40) }
    press_on_page(tab, pressed)
    press_unlogged(edit own, own_sky, pressed)
    expect text(tab, "#clock") == programs.clock_time(own.now())
    expect tab.texts(css(".sidebar dd"))
      == ledger.tally(ledger.rows_of(own)).map(line => wording.minutes(line.1))
  }
}
