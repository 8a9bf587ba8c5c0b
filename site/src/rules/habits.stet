// The ways in which a trainee can lose data, and what each of them cost beside the console's night.
import ./array { Dish, Selection, channels, pairs }
import ./calibration { Calibration }
import ./diagnosis
import ./ledger { Fate, Row, samples_a_minute }
import ./logged_night { LoggedNight }
import ./night { Night }
import ./timing

pub type Habit =
  | calibrating_too_often
  | staying_too_long
  | accepting_bad_scans
  | leaving_out_of_scans
  | keeping_noisy_channels
  | leaving_idle
  | ending_unconfirmed

fn excess_of(own: [Row], console: [Row], fate: Fate) -> Int {
  ledger.samples(own, fate) - ledger.samples(console, fate)
}

// By how many samples the trainee is ahead. A gap that would show as 0.0 minutes is a match.
pub fn lead(own: Int, console: Int) -> Int {
  gap = own - console
  if 20 * gap.abs() < samples_a_minute { 0 } else { gap }
}

// The habit that cost the trainee most, beyond what it cost the console, if that's 2 minutes or
// more.
pub fn costliest(logged: LoggedNight, console: Night) -> Habit? {
  if timing.was_as_advised(logged) { return worst_of(logged.night, 0, console) }
  worst_of(logged.night, timing_cost(timing.with_advised_discards(logged), console), console)
}

// What a night with the right discards lost by its timing. What it leaves Unconfirmed is a habit of
// its own.
fn timing_cost(timed: Night, console: Night) -> Int {
  (rows, console_rows) = (ledger.rows_of(timed), ledger.rows_of(console))
  -excess_of(rows, console_rows, :usable) - max(excess_of(rows, console_rows, :waiting), 0)
}

fn worst_of(own: Night, lost_to_timing: Int, console: Night) -> Habit? {
  (rows, console_rows) = (ledger.rows_of(own), ledger.rows_of(console))

  // Someone who kept up with the console paid a fair price for their timing.
  on_timing = (
    timing_habit(rows, console_rows),
    if lead(ledger.usable(rows), ledger.usable(console_rows)) < 0 { lost_to_timing } else { 0 },
  )
  costs = [on_timing] + other_costs(own, console)
  (worst, excess) = costs.max_by(cost => cost.1) else panic("there are habits")
  if excess >= 2 * samples_a_minute { worst } else { none }
}

// Drift is the price of fewer turns and scans, so the habit is whichever of those grew more.
fn timing_habit(own: [Row], console: [Row]) -> Habit {
  overhead = excess_of(own, console, :turning) + excess_of(own, console, :calibrating)
  if excess_of(own, console, :drifted) >= overhead {
    :staying_too_long
  } else {
    :calibrating_too_often
  }
}

fn other_costs(own: Night, console: Night) -> List<(Habit, Int)> {
  (own_losses, console_losses) = (avoidable_losses(own), avoidable_losses(console))
  excess = Map.of(blamed_fates, fate => (fate, own_losses[fate] - console_losses[fate]))
  [
    (:accepting_bad_scans, excess[:uncalibrated]),
    (:leaving_out_of_scans, sidelined_losses(own) - sidelined_losses(console)),
    (:keeping_noisy_channels, excess[:swamped]),
    (:leaving_idle, forgotten_losses(own) - forgotten_losses(console)),
    (:ending_unconfirmed, excess[:waiting]),
  ]
}

// The lines of the tally that each have a habit of their own.
const blamed_fates: List<Fate> = [:uncalibrated, :swamped, :waiting]

// The samples that met each of those fates, leaving out those that no remedy would have saved.
fn avoidable_losses(night: Night) -> Map<Fate, Int> {
  var losses = Map.of(blamed_fates, fate => (fate, 0))
  for at, row in ledger.rows_of(night) {
    for fate in blamed_fates {
      if was_avoidable(night, at, fate) { losses[fate] += ledger.samples([row], fate) }
    }
  }

  losses
}

// Someone who takes all the advice on discards still loses data to faults and transmitters, and how
// much depends on when their scans happen to fall. So that part is no sign of a habit.
fn was_avoidable(night: Night, at: Int, fate: Fate) -> Bool {
  in_use = night.minutes[at].selection
  before = night.calibrations.last_where(made => made.end <= at) else return true
  match fate {
    :uncalibrated => {
      after = night.calibrations.first_where(made => made.start > at)
      not before.is_good_for_all() or (after is some(made) and not made.is_good_for_all())
    }
    :swamped => in_use.channels().any(channel => diagnosis.was_noisy_before(night, at, channel))
    else => true
  }
}

// The samples that bringing back the healthy dishes and channels would have collected. What's
// rightly out stays out, so it adds nothing to their cost.
fn forgotten_losses(night: Night) -> Int {
  var lost = 0
  for index, before in night.calibrations {
    after = night.calibrations.get(index + 1)

    // A fault begins before a scan can show it, and ends before one can show that.
    unstable = diagnosis.would_have_excluded(night, before)
      + (after.map(made => diagnosis.would_have_excluded(night, made)) else [])
    for at in before.end..(after?.start else night.now()) {
      minute = night.minutes[at]
      if minute.activity != :on_target { continue }
      var restored = copy minute.selection
      for dish in Dish.all {
        if not unstable.has(dish) { restored.include(dish) }
      }

      for channel in channels {
        if not diagnosis.was_noisy_before(night, at, channel) {
          restored.set_channel(channel, true)
        }
      }

      lost += samples_in_use(restored) - samples_in_use(minute.selection)
    }
  }

  lost
}

fn samples_in_use(selection: Selection) -> Int {
  selection.pairs().size * selection.channels().size
}

// The Uncalibrated samples of the dishes that were sidelined on either side of each visit.
fn sidelined_losses(night: Night) -> Int {
  rows = ledger.rows_of(night)
  var lost = 0
  for index, before in night.calibrations {
    after = night.calibrations.get(index + 1)
    visit = rows[before.end..(after?.start else rows.size)]
    dishes = sidelined(night, before) + (after.map(made => sidelined(night, made)) else [])
    lost += pairs
      .filter(pair => dishes.any(dish => pair.contains(dish)))
      .sum(pair => ledger.samples_of_pair(visit, pair, :uncalibrated))
  }

  lost
}

// The dishes that the calibration left out, though the console would have kept them in.
fn sidelined(night: Night, made: Calibration) -> List<Dish> {
  unstable = diagnosis.would_have_excluded(night, made)
  Dish.all.filter(dish => not made.selection.has_dish(dish) and not unstable.has(dish))
}
