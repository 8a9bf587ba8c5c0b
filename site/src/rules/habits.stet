// The ways in which a trainee can lose data, and what each of them cost beside the console's night.
import ./array { Dish, Selection, channels, pairs }
import ./diagnosis
import ./ledger { Fate, Row, samples_a_minute }
import ./logged_night { LoggedNight }
import ./night { Night }
import ./timing

pub type Habit =
  | calibrating_too_often
  | staying_too_long
  | accepting_bad_scans
  | leaving_out_of_scans
  | keeping_noisy_channels
  | leaving_idle
  | ending_unconfirmed

// The habit that cost the trainee most, if that's 2 minutes or more. The first of them wins a tie.
pub fn costliest(logged: LoggedNight, console: Night) -> Habit? {
  (own_account, console_account) = (Account(logged.night), Account(console))
  worst_habit(own_account, console_account, timing_cost(logged, own_account, console_account))
}

fn worst_habit(own: Account, console: Account, lost_to_timing: Int) -> Habit? {
  costs = Habit.all.map(habit => (habit, cost(habit, own, console, lost_to_timing)))
  (worst, samples) = costs.max_by(it => it.1) else panic("there are habits")
  if samples >= 2 * samples_a_minute { worst } else { none }
}

// What a habit cost the trainee in samples, beyond what it cost the console.
fn cost(habit: Habit, own: Account, console: Account, lost_to_timing: Int) -> Int {
  match habit {
    :calibrating_too_often | :staying_too_long => if habit == timing_habit(own, console) {
      lost_to_timing
    } else {
      0
    }
    :accepting_bad_scans => own.lost_to_bad_scans() - console.lost_to_bad_scans()
    :leaving_out_of_scans => own.lost_to_missed_scans() - console.lost_to_missed_scans()
    :keeping_noisy_channels => own.lost_to_known_noise() - console.lost_to_known_noise()
    :leaving_idle => own.lost_to_idleness() - console.lost_to_idleness()
    :ending_unconfirmed => excess_of(own.rows, console.rows, :waiting)
  }
}

fn excess_of(own: [Row], console: [Row], fate: Fate) -> Int {
  ledger.samples(own, fate) - ledger.samples(console, fate)
}

// By how many usable samples the trainee is ahead. A gap that would show as 0.0 minutes is a match.
pub fn lead(own: Int, console: Int) -> Int {
  gap = own - console
  if 20 * gap.abs() < samples_a_minute { 0 } else { gap }
}

// Timing is excused in someone who kept up with the console, and so paid a fair price for it, and
// in someone who calibrated just when the card said.
fn timing_cost(logged: LoggedNight, own: Account, console: Account) -> Int {
  has_kept_up = lead(ledger.usable(own.rows), ledger.usable(console.rows)) >= 0
  if has_kept_up or timing.was_as_advised(logged) { return 0 }
  shortfall(ledger.rows_of(timing.with_advised_discards(logged)), console.rows)
}

// How far a night with the right discards trails the console's. What it leaves Unconfirmed is a
// habit of its own.
fn shortfall(timed: [Row], console: [Row]) -> Int {
  -excess_of(timed, console, :usable) - max(excess_of(timed, console, :waiting), 0)
}

// Drift is the price of fewer turns and scans, so the habit is whichever of those grew more.
fn timing_habit(own: Account, console: Account) -> Habit {
  overhead =
    excess_of(own.rows, console.rows, :turning) + excess_of(own.rows, console.rows, :calibrating)
  drifted = excess_of(own.rows, console.rows, :drifted)
  if drifted >= overhead { :staying_too_long } else { :calibrating_too_often }
}

// A night, with its ledger and its visits. Even the right discards lose data to faults and
// transmitters, so a line of the tally isn't by itself the cost of a habit.
type Account { night: read Night, rows: List<Row>, visits: List<Visit> }

fn Account.new(night: Night) -> Account {
  visits = List.filled_by(night.calibrations.size, index => visit_after(night, index))
  Account { night, rows: ledger.rows_of(night), visits }
}

// The minutes start..end between two calibrations, or after the last. The other fields are about
// the calibrations on both sides.
type Visit {
  start: Int,
  end: Int,
  has_bad_scan: Bool,
  // The dishes that the console would have left out of either. A fault begins before a scan can
  // show it, and ends before one can show that.
  rightly_out: List<Dish>,
  // The dishes that were left out of either, though the console would have kept them in it.
  wrongly_out: List<Dish>,
}

fn visit_after(night: Night, index: Int) -> Visit {
  sides = night.calibrations[index..].first_items(2)
  var visit = Visit {
    start: sides[0].end,
    end: sides.get(1)?.start else night.now(),
    has_bad_scan: sides.any(made => not made.is_good_for_all()),
    rightly_out: [],
    wrongly_out: [],
  }

  for made in sides {
    unstable = diagnosis.would_have_excluded(night, made)
    visit.rightly_out += unstable
    visit.wrongly_out += Dish.all.filter(
      dish => not made.selection.has_dish(dish) and not unstable.has(dish)
    )
  }

  visit
}

// Adds up a loss over each minute of each visit that was spent on the target.
fn Account.total(self, loss: fn(Visit, Int) -> Int) -> Int {
  var lost = 0
  for visit in @visits {
    for at in visit.start..visit.end {
      if @night.minutes[at].activity == :on_target { lost += loss(visit, at) }
    }
  }

  lost
}

// The Uncalibrated samples on either side of a calibration that wasn't good for all its dishes.
fn Account.lost_to_bad_scans(self) -> Int {
  @total((visit, at) => if visit.has_bad_scan {
    ledger.samples(@rows[at..at + 1], :uncalibrated)
  } else {
    0
  })
}

// All the Uncalibrated samples of a healthy dish on either side of a calibration that left it out.
fn Account.lost_to_missed_scans(self) -> Int {
  @total((visit, at) => {
    missed = pairs.filter(pair => visit.wrongly_out.any(dish => pair.contains(dish)))
    missed.sum(pair => @rows[at].samples(pair, :uncalibrated))
  })
}

// The samples that were lost to interference while a channel in use was known to be noisy.
fn Account.lost_to_known_noise(self) -> Int {
  @total((_, at) => {
    in_use = @night.minutes[at].selection.channels()
    was_known = in_use.any(channel => diagnosis.was_noisy_before(@night, at, channel))
    if was_known { ledger.samples(@rows[at..at + 1], :swamped) } else { 0 }
  })
}

// The samples that bringing back the healthy dishes and channels would have collected. What's
// rightly out stays out, so it adds nothing to their cost.
fn Account.lost_to_idleness(self) -> Int {
  @total((visit, at) => {
    in_use = @night.minutes[at].selection
    var restored = copy in_use
    for dish in Dish.all {
      if not visit.rightly_out.has(dish) { restored.include(dish) }
    }

    for channel in channels {
      if not diagnosis.was_noisy_before(@night, at, channel) { restored.set_channel(channel, true) }
    }

    samples_in_use(restored) - samples_in_use(in_use)
  })
}

fn samples_in_use(selection: Selection) -> Int {
  selection.pairs().size * selection.channels().size
}
