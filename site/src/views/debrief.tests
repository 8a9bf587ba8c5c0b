import test_tabs { css, open_tab, role, wait }
import ../driving {
  choose_cold_front_412, follow_advice_until, follow_advice_until_dawn, ignoring_alarms, open_log,
  scan, text, wait_minutes,
}
import ../log_file
import ../logs
import ../rules/sky { Sky }

with test_tabs

test "a trainee who does all that the console says ends level with it" {
  set_time_limit(120s)
  tab = open_tab("/")
  follow_advice_until_dawn(tab)
  usable = text(tab, "#usable")
  expect text(tab, "#clock, #headline") == "04:00 | Dawn, with {usable} min usable"
  expect text(tab, "#detail") == "You matched the console's advice. No one habit cost much."
  expect tab.texts(css(".ranking dd"))[..2] == [usable, usable]
}

test "a trainee who calibrates once more and then sleeps is told what that cost" {
  set_time_limit(120s)
  tab = ignoring_alarms()
  wait_minutes(10)
  scan(tab)
  tab.click("Accept the calibration")
  wait_minutes(340)
  [own, console, ..] = tab.texts(css(".ranking dd")) else panic("no ranking")
  behind = (console.to_float() else panic("not a number")) - 10.0
  expect own == "10.0"
  expect text(tab, "#detail")
    == "The console's advice would have banked {behind.to_fixed(1)} min more."
      + " End the night with a calibration."
  expect tab.texts(css(".troubles li"))
    == ["22:33–22:52 A satellite on channel 3", "23:09–00:17 Dish H lost its lock"]
}

test "a trainee who's late for one calibration isn't told to bring dishes back sooner" {
  set_time_limit(120s)
  tab = open_tab("/")
  follow_advice_until(tab, "00:38")
  tab.click("Keep going")
  wait_minutes(10)
  follow_advice_until_dawn(tab)

  // The scans fall at other times than the console's, so dish H is out for 10 minutes longer.
  // That's put down to the timing.
  expect text(tab, "#detail")
    == "The console's advice would have banked 2.9 min more. Calibrate sooner when the air is rough."
}

test "the page's autopilot makes up for a poor calibration, and dawn doesn't blame its timing" {
  set_time_limit(120s)
  tab = open_tab("/")
  open_log(tab, log_file.write(logs.opened_without("C D E F G H")))
  tab.click("Autopilot")
  wait(5m)
  expect text(tab, "#headline, #detail")
    == "Dawn, with 268.9 min usable"
      + " | The console's advice would have banked 6.8 min more. No one habit cost much."
}

test "running the night again starts from a clean slate" {
  set_time_limit(120s)
  tab = ignoring_alarms()
  tab.click("Dish A")
  wait_minutes(355)
  tab.click("Run this night again")
  wait_minutes(5)
  expect text(tab, "#clock, #pairs-in-use, #scan-time")
    == "22:00 | 28 of 28 pairs in use | No scan yet"
  expect tab.texts(css(".sidebar dd")).all(figure => figure == "0.0")
}

test "a double click on the last calibration doesn't throw the results away" {
  set_time_limit(120s)
  tab = ignoring_alarms()
  wait_minutes(350)
  scan(tab)
  tab.click("Accept the calibration")
  tab.click(css(".orders .lead"))
  tab.click("Cancel")
  expect text(tab, "#activity") == "Dawn"
}

test "a trainee who calibrates only at dusk and dawn ties with that habit" {
  set_time_limit(120s)
  tab = ignoring_alarms()
  wait_minutes(350)
  scan(tab)
  tab.click("Accept the calibration")
  [own, _, clockwork, dusk_and_dawn] = tab.texts(css(".ranking dd")) else panic("no ranking")
  expect own == dusk_and_dawn

  // The clockwork makes sixteen visits of 15 minutes. The satellite spoils the scan at 22:44, and
  // dish H those at 23:28, 23:50 and 00:12. Each spoils the visits on both sides, which leaves ten.
  expect clockwork == "150.0"
}

test "with nothing banked, the trainee's picture is blank and the console's isn't" {
  set_time_limit(120s)
  tab = ignoring_alarms()
  wait_minutes(355)
  (own, console) = (role(:img, "Your picture"), role(:img, "The console's picture"))
  middle = tab.bounding_box(own).width / 2.0
  expect tab.color_at(own, middle, middle).r < 10 and tab.color_at(console, middle, middle).r > 200
}

test "on another night, everyone is ranked under that night's sky" {
  set_time_limit(120s)
  tab = open_tab("/")
  choose_cold_front_412(tab)
  tab.click("Autopilot")
  wait(5m)
  sky = Sky(:cold_front, 412)
  banked = Observer.all.map(observer => wording.minutes(ledger.usable_in(observer.run(sky))))
  expect tab.texts(css(".ranking dd")) == [banked[0]] + banked
  expect text(tab, "#detail").starts_with("You matched the console's advice.")
}
