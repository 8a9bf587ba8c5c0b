import test_tabs { BrowserTab, css, open_tab, role, wait }
import ./driving { at_bad_review, ignoring_alarms, on_target, open_log, text, wait_minutes }
import ./logs

with test_tabs

test "a night can be run from the keyboard" {
  tab = open_tab("/")
  tab.press("n")
  wait_minutes(3)
  tab.press("c")
  tab.press("5")
  expect text(tab, "main [aria-pressed=false]") == "C | 5"
  tab.press("t")
  expect text(tab, "main [aria-pressed=false]") == ""
  tab.press("n")
  wait(1m)
  expect text(tab, "#clock") == "22:34"
  tab.press("k")
  wait(1m)
  expect text(tab, "#clock") == "22:35"
}

test "every dish and channel has a button and a key, which switch it alone" {
  tab = on_target()
  for name in "A B C D E F G H 1 2 3 4 5 6 7 8".words() {
    tab.click(if name[0].is_digit() { "Channel {name}" } else { "Dish {name}" })
    expect text(tab, "main [aria-pressed=false]") == name
    tab.press(name.lower_ascii())
    expect text(tab, "main [aria-pressed=false]") == ""
  }
}

test "holding a key down doesn't accept a scan unseen" {
  tab = on_target()
  tab.key_down("n")
  wait_minutes(5)
  tab.key_repeat("n")
  expect tab.is_visible("Accept the calibration")
}

test "the help stops the clock, and the keys do nothing behind it" {
  tab = on_target()
  tab.press("?")
  tab.press("a")
  wait(1m)
  tab.click("Got it")
  expect text(tab, "#clock, #pairs-in-use") == "22:05 | 28 of 28 pairs in use"
  tab.press("p")
  wait(1m)
  expect text(tab, "#clock") == "22:05" and tab.is_visible("Resume")
}

test "at dawn the keys leave the results alone" {
  set_time_limit(120s)
  tab = ignoring_alarms()
  wait_minutes(355)
  for key in ["n", "a", "t"] { tab.press(key) }

  expect text(tab, "#activity") == "Dawn" and text(tab, ".antenna.excluded") == ""
}

// Presses Tab until it has been all round the page, and gives each tooltip that appeared.
fn tips_by_keyboard(tab: BrowserTab) -> Set<Text> {
  var tips = Set<Text>()
  for _ in 0..50 {
    tab.press("tab")
    wait(400ms)
    for tip in tab.texts(css("[role=tooltip]")) { tips.add(tip) }
  }

  tips
}

test "the keyboard finds the autopilot's warning, and what a line of the tally means" {
  set_time_limit(120s)
  tips = tips_by_keyboard(open_tab("/"))
  expect tips.has("How it works")
  expect tips.has("Watch the console take its own advice. The night won't set a record.")
  expect tips.has("The calibration before or after wasn't good for both dishes")
}

test "on each screen, the keyboard finds every tooltip that the pointer does" {
  set_time_limit(120s)
  tab = at_bad_review()
  if each(false, true) {
    tab.press("n")
    wait_minutes(285)
    expect text(tab, "#activity") == "Dawn"
  }

  // A cell's tip repeats what the grid and the table of pairs show. A label may repeat its field's.
  offered = tab.count(css("[data-tip]:not(.cell, :disabled, :has([data-tip]))"))
  expect tips_by_keyboard(tab).size == offered
}

test "the help explains the log" {
  tab = open_tab("/")
  tab.press("?")
  for words in ["Go back", "practice", "Save the log", "Open a log"] {
    expect tab.has_text(css("dialog"), words)
  }
}

test "the help explains calling off, and lists its key" {
  tab = open_tab("/")
  tab.press("?")
  expect tab.has_text(css("dialog"), "press Call it off before its scan is finished")
  expect tab.has_text(css("dialog dl"), "Call off a calibration")
  expect tab.texts(css("dialog kbd")).has("X")
}

fn tab_to(tab: BrowserTab, target: Str) {
  for _ in 0..100 {
    tab.press("tab")
    if tab.is_visible(target) and tab.is_focused(target) { return }
  }

  panic("Tab never reached {target}")
}

test "the keyboard reaches the last line of a long log, goes back to it, and saves the log" {
  set_time_limit(120s)
  tab = open_tab("/")
  tab.resize(each(1280, 360), 800)
  switches = "22:00 drop 1, 22:00 restore 1, ".repeat(15)
  open_log(tab, logs.log_of("{switches}22:03 accept, 22:10 end"))
  tab_to(tab, role(:tab, "Timeline"))
  tab.press("end")
  tab_to(tab, "Go back to before 22:03 Accept")
  tab.press("enter")
  tab_to(tab, css("dialog button", text: "Go back"))
  tab.press("enter")
  expect text(tab, "#practice, #clock") == "Practice | 22:03"

  // The line's button has gone, but the focus stays in the logbook, and the keys still work.
  expect tab.count(css(".logbook:focus-within")) == 1
  tab.press("n")
  expect text(tab, "#activity") == "Turning to the target"
  tab.press("p")
  tab_to(tab, "Save the log")
  tab.press("enter")
  expect tab.downloads().size == 1
  tab_to(tab, role(:button, "Choose a night"))
  tab.press("enter")
  tab_to(tab, "Open a log")
}
