// Steps that the page tests share. In the sky that the page opens on, a satellite is on channel 3
// in minutes 33..52, and dish H is unstable in minutes 69..137.
import test_tabs { BrowserTab, css, open_tab, role, wait }

pub fn text(tab: BrowserTab, selector: Str) -> Text { tab.texts(css(selector)).join(" | ") }

// Waits for as long as these minutes take at normal speed, and a moment more.
pub fn wait_minutes(minutes: Int) { wait(500ms * minutes + 20ms) }

pub fn at_first_review() -> BrowserTab {
  tab = open_tab("/")
  tab.click("Begin the night")
  wait_minutes(3)
  tab
}

// The dishes have just reached the target, at 22:05.
pub fn on_target() -> BrowserTab {
  tab = at_first_review()
  tab.click("Accept the calibration")
  wait_minutes(2)
  tab
}

// The satellite's channel has been dropped, and the clock has stopped at 22:35 for a calibration.
pub fn at_due_alarm() -> BrowserTab {
  tab = on_target()
  wait(1m)
  tab.click("Take the advice")
  wait(1m)
  tab
}

pub fn scan(tab: BrowserTab) {
  tab.click("Calibrate now")
  wait_minutes(5)
}

// Stays on the target whatever the console says.
pub fn ignoring_alarms() -> BrowserTab {
  tab = on_target()
  tab.click("Stop for alarms")
  tab
}

// The scan of minutes 72..75, which finds dish H unstable, is under review.
pub fn at_bad_review() -> BrowserTab {
  tab = ignoring_alarms()
  wait_minutes(48)
  scan(tab)
  tab.click("Accept the calibration")
  wait_minutes(12)
  scan(tab)
  tab
}

// The scan of 22:40 has just been accepted, with the satellite's channel still in it.
pub fn at_unmended_acceptance() -> BrowserTab {
  tab = ignoring_alarms()
  wait_minutes(30)
  scan(tab)
  tab.click("Accept it anyway")
  tab.click("Pause")
  tab
}

// Opens the Log sheet, and gives what's written in each of its lines.
pub fn log_lines(tab: BrowserTab) -> List<Text> {
  tab.click(role(:tab, "Log"))
  if tab.is_visible("No move has been made yet.") { return [] }
  cells = tab.texts(css(".log tbody :is(td, th)"))
  cells.chunks(6).map(line => line[..5].filter(cell => cell != "").join(" | "))
}

// The line is its time and its move, as in "22:03 Accept".
pub fn go_back(tab: BrowserTab, line: Str) {
  tab.click(role(:tab, "Log"))
  tab.click("Go back to before {line}")
  tab.click(css("dialog button", text: "Go back"))
}

// Saves the log, and gives the file's text.
pub fn save_log(tab: BrowserTab) -> Text {
  tab.click("Save the log")
  tab.downloads().last()?.text() else panic("nothing was downloaded")
}

// Chooses a file in the dialog, which has to be open.
pub fn choose_file(tab: BrowserTab, contents: [u8]) {
  tab.add_file("log.txt", "text/plain", contents)
  tab.type(css("input[type=file]"), "log.txt")
}

pub fn open_log(tab: BrowserTab, log: Str) {
  tab.click("Choose a night")
  choose_file(tab, log)
  expect not tab.is_visible("Open a log")
}

// The tally's figures for these fates.
pub fn tally_figures(tab: BrowserTab, fates: [Str]) -> List<Text> {
  fates.map(fate => text(tab, ".sidebar dl [data-fate={fate}] dd"))
}

// The record for First light, which is the only one that there may be.
pub fn best(tab: BrowserTab) -> Text {
  tab.click("Choose a night")
  shown = text(tab, "[data-program=first_light] .best")
  expect tab.count(css(".best")) <= 1
  tab.click("Cancel")
  shown
}

// Does just what the console says, from wherever the night has got to.
pub fn follow_advice_until_dawn(tab: BrowserTab) { follow_advice_until(tab, "Dawn") }

// Stops at a time on the clock, or at "Dawn".
pub fn follow_advice_until(tab: BrowserTab, moment: Str) {
  while not tab.texts(css("#clock, #activity")).has(moment) {
    if tab.is_visible("Take the advice") { tab.click("Take the advice") }
    is_due = text(tab, "#headline") is "Time to calibrate" | "Last call: calibrate now"
    if is_due or not tab.is_visible("Calibrate now") { tab.click(css("#order")) }
    wait(500ms)
  }
}

// Goes to a night other than the one that the page opens on.
pub fn choose_cold_front_412(tab: BrowserTab) {
  tab.click("Choose a night")
  tab.click(css("[data-program=cold_front]"))
  tab.type("Sky number", "412")
  tab.click("Go to this night")
}
