import test_tabs { BrowserTab, css, open_tab }
import ../driving {
  at_due_alarm, at_first_review, ignoring_alarms, log_lines, open_log, scan, text, wait_minutes,
}
import ../logs

with test_tabs

test "a bad calibration shows its stakes, its reason and its remedy at once" {
  tab = ignoring_alarms()
  wait_minutes(30)
  expect text(tab, "#clock") == "22:35"
  place = tab.bounding_box("Calibrate now")
  scan(tab)
  expect text(tab, "#clock, #headline, #stakes")
    == "22:40 | This calibration is bad | Accepting it banks 0.0 of 28.0 min."
  expect text(tab, "#detail").starts_with("A bad calibration loses the data on both sides of it.")
  expect text(tab, ".suggestions li") == "Drop channel 3: it's noisy."
  expect tab.bounding_box("Accept it anyway") == place
}

test "the card doesn't swap a dish that has data waiting for one that has none" {
  tab = open_tab("/")
  open_log(tab, logs.with_f_and_g_unsteady)
  expect text(tab, "#headline, #stakes, .suggestions li")
    == "Good calibration for 7 dishes | Accepting it banks 16.5 of 16.5 min."
  expect not tab.is_visible("Take the advice")
}

test "the card lists what to discard first, and the log lists dishes before channels" {
  tab = open_tab("/")
  moves = "22:03 accept, 22:10 exclude B, 22:10 drop 1, 22:35 calibrate, 22:40 end"
  open_log(tab, logs.log_of(moves))
  expect tab.texts(css(".suggestions li")) == [
    "Drop channel 3: it's noisy.",
    "Bring back dish B: it's steady enough.",
    "Restore channel 1: it's quiet.",
  ]

  if each(true, false) {
    tab.click("Take the advice")
    expect log_lines(tab)[4..]
      == ["22:40 | Bring back dish B", "22:40 | Restore channel 1", "22:40 | Drop channel 3"]
  } else {
    tab.click("Accept it anyway")
    expect log_lines(tab)[4..] == [
      "22:40 | Accept | 0.0 | Uncalibrated, 20.1"
        + " | Bring back dish B, Restore channel 1, Drop channel 3",
    ]
  }
}

test "the button for calling off takes just the place of the one for going on" {
  set_time_limit(120s)
  tab = at_due_alarm()
  tab.resize(each(360, 800, 1366), 800)
  places = (tab.bounding_box("Calibrate now"), tab.bounding_box("Keep going"))
  tab.press("n")
  expect (tab.bounding_box("Calibrate now"), tab.bounding_box("Call it off")) == places
}

test "interference on the target shows its reason beside its remedy" {
  tab = ignoring_alarms()
  wait_minutes(20)
  scan(tab)
  tab.click("Accept the calibration")
  wait_minutes(4)
  expect text(tab, "#headline, #detail, .suggestions li")
    == "Interference in the band"
      + " | One noisy channel drowns the other seven for as long as it's left in."
      + " | Drop channel 3: it's noisy."
}

test "the card names a dish that's brought back with no calibration behind it" {
  tab = at_first_review()
  tab.click("Dish A")
  tab.click("Accept the calibration")
  tab.click("Dish A")
  warning = "The last calibration wasn't good for dish A, so its data can't count until one is."
  expect tab.is_visible(warning)
  wait_minutes(12)
  expect text(tab, "#clock, #activity") == "22:15 | On the target"
  expect text(tab, "[data-fate=waiting] dd, [data-fate=uncalibrated] dd") == "7.5 | 2.5"
  expect tab.is_visible(warning) and not tab.is_visible("Take the advice")

  // Taking the advice leaves the dish in.
  tab.press("t")
  expect text(tab, "#pairs-in-use") == "28 of 28 pairs in use"
  tab.click("Dish A")
  expect not tab.is_visible(warning)
}

test "a calibration that was good for few dishes stops the clock for another, until it's waved off" {
  tab = open_tab("/")
  open_log(tab, logs.after_a_poor_calibration)
  tab.click("Resume")
  wait_minutes(2)
  expect text(tab, "#clock, #headline, #detail, .caution")
    == "01:03 | Time to calibrate | The last calibration wasn't good for dishes A, D, E, F and H,"
      + " so their data can't count until one is."
  tab.click("Keep going")
  wait_minutes(2)
  expect text(tab, "#clock, #headline") == "01:05 | Time to calibrate"
}

// The card's headline, its reason, its suggestions and its cautions, from the top down.
fn card(tab: BrowserTab) -> List<Text> {
  tab.texts(css("#headline, #detail, .suggestions li, .caution"))
}

test "an uncalibrated dish is a caution at a third of the pairs, and the reason beyond that" {
  tab = open_tab("/")
  moves = "22:03 exclude F, 22:03 exclude G, 22:03 exclude H, 22:03 accept, 22:03 include F"
  open_log(tab, logs.log_of("{moves}, 22:05 end"))
  about_f = "The last calibration wasn't good for dish F, so its data can't count until one is."
  expect card(tab) == [
    "Calibrate at 22:45, in 40 min",
    "Stay longer and you collect more, but pairs that drift past 60° are lost.",
    about_f,
  ]

  tab.click("Dish E")
  expect card(tab) == ["Time to calibrate", about_f]
}

fn card_after_a_bad_calibration(ending: Str) -> List<Text> {
  tab = open_tab("/")
  moves = "22:03 accept, 22:35 calibrate, 22:40 accept, {ending}"
  open_log(tab, logs.log_of(moves))
  card(tab)
}

test "whatever its headline, the card says just once that no pair can count" {
  no_pair = "No pair in use has a good calibration behind it, so none of this data can count."
  drop_3 = "Drop channel 3: it's noisy."
  expect card_after_a_bad_calibration("22:41 end") == [
    "Interference in the band",
    "One noisy channel drowns the other seven for as long as it's left in.",
    drop_3,
    no_pair,
  ]
  expect card_after_a_bad_calibration("22:41 drop 3, 22:41 end")
    == ["Calibrate at 22:42, in 1 min", no_pair]
  expect card_after_a_bad_calibration("22:42 end") == ["Time to calibrate", no_pair, drop_3]
  expect card_after_a_bad_calibration("03:55 end") == [
    "Last call: calibrate now",
    "A minute later, dawn would cut the scan short, and the data since the last one would be lost.",
    no_pair,
  ]
}

test "the card says when the plan gives up the longest pairs, and only then" {
  tab = at_due_alarm()
  expect text(tab, "#headline, .caution")
    == "Time to calibrate | The plan expects to give up the longest pairs."
  scan(tab)
  expect text(tab, ".caution") == ""
  tab.click("Accept the calibration")
  wait_minutes(2)
  expect text(tab, ".caution")
    == "The plan expects to give up the longest pairs, since leaving sooner would bank less."

  // The air calms down, and the plan no longer needs to.
  wait_minutes(10)
  expect text(tab, "#clock, #activity, .caution") == "22:52 | On the target"
}

// Expects the buttons to be where they were, and all of the card to be on the screen.
fn expect_whole_card(tab: BrowserTab, buttons: (F64, F64), height: Int) {
  (orders, card) = (tab.bounding_box(css(".orders")), tab.bounding_box(css(".console")))
  last = tab.bounding_box(css(".message > :last-child"))
  expect (orders.x, orders.y) == buttons
  expect last.y + last.height < card.y + card.height and card.height < F64(height)
  expect not tab.overflows_horizontally(css("html"))
  expect not tab.overflows_horizontally(css(".console"))
}

test "on any screen, the buttons stay put and nothing is cut off, however much the card says" {
  set_time_limit(120s)
  (width, height) = each((360, 640), (800, 1000), (1366, 768))
  tab = open_tab("/")
  tab.resize(width, height)
  tab.click("Stop for alarms")
  first = tab.bounding_box(css(".orders"))

  // In turn: a good review, the target, interference, a bad review, and all sixteen switches off.
  steps = [("n", 3), ("n", 9), ("", 23), ("n", 5), ("a b c d e f g h 1 2 3 4 5 6 7 8", 0)]
  for (keys, minutes) in steps {
    for key in keys.words() { tab.press(key) }

    wait_minutes(minutes)
    expect_whole_card(tab, (first.x, first.y), height)
  }

  expect tab.count(css(".suggestions li")) == 15
}
