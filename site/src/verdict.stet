// What the trainee is told at dawn, from their night and the console's under the same sky.
import ./rules/array { Dish, channels }
import ./rules/diagnosis
import ./rules/ledger { Fate, Row, samples_a_minute }
import ./rules/night { Night }
import ./wording

// The trainee's usable data as a percentage of the console's, rounded down.
pub fn percent_of_console(own: [Row], console: [Row]) -> Int {
  100 * ledger.samples(own, :usable) / max(ledger.samples(console, :usable), 1)
}

pub fn standing(own: [Row], console: [Row]) -> Text {
  lead = ledger.samples(own, :usable) - ledger.samples(console, :usable)
  gap = wording.minutes(lead.abs())
  if gap == "0.0" { return "You matched the console's advice." }
  if lead > 0 {
    "You beat the console's advice by {gap} min."
  } else {
    "The console's advice would have banked {gap} min more."
  }
}

// A way to lose data, which may show in more than one line of the tally.
table Habit   | fates: [Fate]            | remedy: Str {
  fussing     | [:turning, :calibrating] | "Calibrate less often while the air is calm."
  lingering   | [:drifted]               | "Calibrate sooner when the air is rough."
  trusting    | [:uncalibrated]          | "Mend a bad calibration before you accept it."
  dozing      | [:swamped]               | "Drop a noisy channel as soon as it shows."
  forgetting  | [:excluded, :dropped]    | "Bring dishes and channels back once they recover."
  overrunning | [:waiting]               | "End the night with a calibration."
}

// The remedy for whatever cost the trainee most, beyond what it cost the console.
pub fn lesson(own: Night, console: Night) -> Str {
  spec is_sooner = result == Habit.lingering.remedy
  spec is_on_timing = is_sooner or result == Habit.fussing.remedy

  // Nobody who matched or beat the console is told to change their timing. A gap of up to 11
  // samples shows as 0.0 minutes, which is a match.
  claim if is_on_timing { surplus(own, console, :usable) < -11 }

  // Timing is one trade, so neither side of it is blamed unless the whole cost 2 minutes more.
  spec drifted = surplus(own, console, :drifted)
  spec timing = surplus(own, console, :turning) + surplus(own, console, :calibrating) + drifted
  claim if is_on_timing { timing >= 2 * 224 and is_sooner == (2 * drifted >= timing) }

  (own_losses, console_losses) = (avoidable_losses(own), avoidable_losses(console))
  costs = Habit.all.map(
    habit => (habit, habit.fates.sum(fate => own_losses[fate] - console_losses[fate]))
  )
  (worst, excess) = costs.max_by(cost => cost.1) else panic("there are habits")
  if excess >= 2 * samples_a_minute { return worst.remedy }
  "The console is cautious. Can you stay longer on the target and get away with it?"
}

// How many more samples one line of the trainee's tally has than the console's.
spec fn surplus(own: Night, console: Night, fate: Fate) -> Int {
  ledger.samples(ledger.rows_of(own), fate) - ledger.samples(ledger.rows_of(console), fate)
}

// The samples that met each fate, leaving out those that no remedy would have saved.
fn avoidable_losses(night: Night) -> Map<Fate, Int> {
  var losses = Map.of(Fate.all, fate => (fate, 0))
  for at, row in ledger.rows_of(night) {
    for fate in Fate.all {
      if was_avoidable(night, at, fate) { losses[fate] += ledger.samples([row], fate) }
    }
  }

  losses
}

// Someone who takes all the advice on discards still loses data to faults and transmitters, and how
// much depends on when their scans happen to fall. So that part is no sign of a habit.
fn was_avoidable(night: Night, at: Int, fate: Fate) -> Bool {
  in_use = night.minutes[at].selection
  before = night.calibrations.last_where(made => made.end <= at) else return true
  match fate {
    :uncalibrated => {
      after = night.calibrations.first_where(made => made.start > at)
      not before.is_good_for_all() or (after is some(made) and not made.is_good_for_all())
    }
    :swamped => in_use.channels().any(channel => diagnosis.was_noisy_before(night, at, channel))
    :dropped => channels.any(
      channel => not in_use.has_channel(channel)
        and not diagnosis.was_noisy_before(night, at, channel)
    )
    :excluded => {
      unstable = diagnosis.unstable_dishes(before.scan)
      Dish.all.any(dish => not in_use.has_dish(dish) and not unstable.has(dish))
    }
    else => true
  }
}
