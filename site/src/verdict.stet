// What the trainee is told at dawn, from their night and the console's under the same sky.
import ./rules/array { Dish, Selection, channels, pairs }
import ./rules/calibration { Calibration }
import ./rules/diagnosis
import ./rules/ledger { Fate, Row, samples_a_minute }
import ./rules/logged_night { LoggedNight }
import ./rules/night { Night }
import ./rules/timing
import ./wording

// The trainee's usable samples as a percentage of the console's, rounded down.
pub fn percent_of_console(own: Int, console: Int) -> Int { 100 * own / max(console, 1) }

fn excess_of(own: [Row], console: [Row], fate: Fate) -> Int {
  ledger.samples(own, fate) - ledger.samples(console, fate)
}

// By how many samples the trainee is ahead. A gap that would show as 0.0 minutes is a match.
fn lead(own: Int, console: Int) -> Int {
  gap = own - console
  if 20 * gap.abs() < samples_a_minute { 0 } else { gap }
}

pub fn standing(own: Int, console: Int) -> Text {
  ahead = lead(own, console)
  if ahead == 0 { return "You matched the console's advice." }
  if ahead > 0 {
    "You beat the console's advice by {wording.minutes(ahead)} min."
  } else {
    "The console's advice would have banked {wording.minutes(-ahead)} min more."
  }
}

// A way to lose data.
table Habit   | remedy: Str {
  fussing     | "Calibrate less often while the air is calm."
  lingering   | "Calibrate sooner when the air is rough."
  trusting    | "Mend a bad calibration before you accept it."
  sidelining  | "Keep healthy dishes in their calibrations."
  dozing      | "Drop a noisy channel as soon as it shows."
  forgetting  | "Bring dishes and channels back once they recover."
  overrunning | "End the night with a calibration."
}

const no_lesson = "No one habit cost much."

// The remedy for whatever cost the trainee most, beyond what it cost the console.
pub fn lesson(logged: LoggedNight, console: Night) -> Str {
  spec own = logged.night
  spec is_sooner = result == Habit.lingering.remedy
  spec is_on_timing = is_sooner or result == Habit.fussing.remedy

  // Nobody who matched or beat the console is told to change their timing. A gap of up to 11
  // samples shows as 0.0 minutes, which is a match.
  claim if is_on_timing { surplus(own, console, :usable) < -11 }

  // Nor is anyone who calibrated just when the card said.
  claim if is_on_timing { not timing.was_as_advised(logged) }

  // Nor anyone whose timing, with the right discards, would have lost less than 2 minutes.
  spec timed = timing.with_advised_discards(logged)
  spec cost = -surplus(timed, console, :usable) - max(surplus(timed, console, :waiting), 0)
  claim if is_on_timing { cost >= 2 * 224 }

  spec overhead = surplus(own, console, :turning) + surplus(own, console, :calibrating)
  claim if is_on_timing { is_sooner == (surplus(own, console, :drifted) >= overhead) }

  // Anyone else whose timing did cost that much isn't left without a lesson.
  claim if surplus(own, console, :usable) < -11
      and not timing.was_as_advised(logged)
      and cost >= 2 * 224 {
    any habit: Habit { result == habit.remedy }
  }

  if timing.was_as_advised(logged) { return costliest(logged.night, 0, console) }
  costliest(logged.night, timing_cost(timing.with_advised_discards(logged), console), console)
}

// What a night with the right discards lost by its timing. What it leaves Unconfirmed is a habit of
// its own.
fn timing_cost(timed: Night, console: Night) -> Int {
  (rows, console_rows) = (ledger.rows_of(timed), ledger.rows_of(console))
  -excess_of(rows, console_rows, :usable) - max(excess_of(rows, console_rows, :waiting), 0)
}

fn costliest(own: Night, lost_to_timing: Int, console: Night) -> Str {
  (rows, console_rows) = (ledger.rows_of(own), ledger.rows_of(console))

  // Someone who kept up with the console paid a fair price for their timing.
  on_timing = (
    timing_habit(rows, console_rows),
    if lead(ledger.usable(rows), ledger.usable(console_rows)) < 0 { lost_to_timing } else { 0 },
  )
  costs = [on_timing] + other_costs(own, console)
  (worst, excess) = costs.max_by(cost => cost.1) else panic("there are habits")
  if excess >= 2 * samples_a_minute { worst.remedy } else { no_lesson }
}

// Drift is the price of fewer turns and scans, so the habit is whichever of those grew more.
fn timing_habit(own: [Row], console: [Row]) -> Habit {
  overhead = excess_of(own, console, :turning) + excess_of(own, console, :calibrating)
  if excess_of(own, console, :drifted) >= overhead { :lingering } else { :fussing }
}

fn other_costs(own: Night, console: Night) -> List<(Habit, Int)> {
  (own_losses, console_losses) = (avoidable_losses(own), avoidable_losses(console))
  excess = Map.of(blamed_fates, fate => (fate, own_losses[fate] - console_losses[fate]))
  [
    (:trusting, excess[:uncalibrated]),
    (:sidelining, sidelined_losses(own) - sidelined_losses(console)),
    (:dozing, excess[:swamped]),
    (:forgetting, forgotten_losses(own) - forgotten_losses(console)),
    (:overrunning, excess[:waiting]),
  ]
}

// How many more samples one line of the trainee's tally has than the console's.
spec fn surplus(own: Night, console: Night, fate: Fate) -> Int {
  ledger.samples(ledger.rows_of(own), fate) - ledger.samples(ledger.rows_of(console), fate)
}

// The lines of the tally that each have a habit of their own.
const blamed_fates: List<Fate> = [:uncalibrated, :swamped, :waiting]

// The samples that met each of those fates, leaving out those that no remedy would have saved.
fn avoidable_losses(night: Night) -> Map<Fate, Int> {
  var losses = Map.of(blamed_fates, fate => (fate, 0))
  for at, row in ledger.rows_of(night) {
    for fate in blamed_fates {
      if was_avoidable(night, at, fate) { losses[fate] += ledger.samples([row], fate) }
    }
  }

  losses
}

// Someone who takes all the advice on discards still loses data to faults and transmitters, and how
// much depends on when their scans happen to fall. So that part is no sign of a habit.
fn was_avoidable(night: Night, at: Int, fate: Fate) -> Bool {
  in_use = night.minutes[at].selection
  before = night.calibrations.last_where(made => made.end <= at) else return true
  match fate {
    :uncalibrated => {
      after = night.calibrations.first_where(made => made.start > at)
      not before.is_good_for_all() or (after is some(made) and not made.is_good_for_all())
    }
    :swamped => in_use.channels().any(channel => diagnosis.was_noisy_before(night, at, channel))
    else => true
  }
}

// The samples that bringing back the healthy dishes and channels would have collected. What's
// rightly out stays out, so it adds nothing to their cost.
fn forgotten_losses(night: Night) -> Int {
  var lost = 0
  for index, before in night.calibrations {
    after = night.calibrations.get(index + 1)

    // A fault begins before a scan can show it, and ends before one can show that.
    unstable = diagnosis.would_have_excluded(night, before)
      + (after.map(made => diagnosis.would_have_excluded(night, made)) else [])
    for at in before.end..(after?.start else night.now()) {
      minute = night.minutes[at]
      if minute.activity != :on_target { continue }
      var restored = copy minute.selection
      for dish in Dish.all {
        if not unstable.has(dish) { restored.include(dish) }
      }

      for channel in channels {
        if not diagnosis.was_noisy_before(night, at, channel) {
          restored.set_channel(channel, true)
        }
      }

      lost += samples_in_use(restored) - samples_in_use(minute.selection)
    }
  }

  lost
}

fn samples_in_use(selection: Selection) -> Int {
  selection.pairs().size * selection.channels().size
}

// The Uncalibrated samples of the dishes that were sidelined on either side of each visit.
fn sidelined_losses(night: Night) -> Int {
  rows = ledger.rows_of(night)
  var lost = 0
  for index, before in night.calibrations {
    after = night.calibrations.get(index + 1)
    visit = rows[before.end..(after?.start else rows.size)]
    dishes = sidelined(night, before) + (after.map(made => sidelined(night, made)) else [])
    lost += pairs
      .filter(pair => dishes.any(dish => pair.contains(dish)))
      .sum(pair => ledger.samples_of_pair(visit, pair, :uncalibrated))
  }

  lost
}

// The dishes that the calibration left out, though the console would have kept them in.
fn sidelined(night: Night, made: Calibration) -> List<Dish> {
  unstable = diagnosis.would_have_excluded(night, made)
  Dish.all.filter(dish => not made.selection.has_dish(dish) and not unstable.has(dish))
}
