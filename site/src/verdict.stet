// What the trainee is told at dawn, from their ledger and that of the console on the same night.
import ./rules/ledger { Fate, Row, samples_a_minute }
import ./wording

// The trainee's usable data as a percentage of the console's, rounded down.
pub fn percent_of_console(own: [Row], console: [Row]) -> Int {
  100 * ledger.samples(own, :usable) / max(ledger.samples(console, :usable), 1)
}

pub fn standing(own: [Row], console: [Row]) -> Text {
  lead = ledger.samples(own, :usable) - ledger.samples(console, :usable)
  gap = wording.minutes(lead.abs())
  if gap == "0.0" { return "You matched the console's advice." }
  if lead > 0 {
    "You beat the console's advice by {gap} min."
  } else {
    "The console's advice would have banked {gap} min more."
  }
}

// A way to lose data, which may show in more than one line of the tally.
table Habit   | fates: [Fate]            | remedy: Str {
  fussing     | [:turning, :calibrating] | "Calibrate less often while the air is calm."
  lingering   | [:drifted]               | "Calibrate sooner when the air is rough."
  trusting    | [:uncalibrated]          | "Mend a bad calibration before you accept it."
  dozing      | [:swamped]               | "Drop a noisy channel as soon as it shows."
  forgetting  | [:excluded, :dropped]    | "Bring dishes and channels back once they recover."
  overrunning | [:waiting]               | "End the night with a calibration."
}

// The remedy for whatever cost the trainee most, beyond what it cost the console.
pub fn lesson(own: [Row], console: [Row]) -> Str {
  worst = Habit.all.max_by(habit => excess(habit, own, console)) else panic("there are habits")
  if excess(worst, own, console) >= 2 * samples_a_minute { return worst.remedy }
  "The console is cautious. Can you stay longer on the target and get away with it?"
}

fn excess(habit: Habit, own: [Row], console: [Row]) -> Int {
  habit.fates.sum(fate => ledger.samples(own, fate) - ledger.samples(console, fate))
}
