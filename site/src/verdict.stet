// What the trainee is told at dawn, from their night and the console's under the same sky.
import ./rules/habits { Habit }
import ./rules/ledger { Fate }
import ./rules/logged_night { LoggedNight }
import ./rules/night { Night }
import ./rules/timing
import ./wording

// The trainee's usable samples as a percentage of the console's, rounded down.
pub fn percent_of_console(own: Int, console: Int) -> Int { 100 * own / max(console, 1) }

pub fn who_is_ahead(own: Int, console: Int) -> Text {
  ahead = habits.lead(own, console)
  if ahead == 0 { return "You matched the console's advice." }
  if ahead > 0 {
    "You beat the console's advice by {wording.minutes(ahead)} min."
  } else {
    "The console's advice would have banked {wording.minutes(-ahead)} min more."
  }
}

table remedy(habit: Habit) -> Str {
  :calibrating_too_often  => "Calibrate less often while the air is calm."
  :staying_too_long       => "Calibrate sooner when the air is rough."
  :accepting_bad_scans    => "Mend a bad calibration before you accept it."
  :leaving_out_of_scans   => "Keep healthy dishes in their calibrations."
  :keeping_noisy_channels => "Drop a noisy channel as soon as it shows."
  :leaving_idle           => "Bring dishes and channels back once they recover."
  :ending_unconfirmed     => "End the night with a calibration."
}

const no_lesson = "No one habit cost much."

// The remedy for whatever cost the trainee most, beyond what it cost the console.
pub fn lesson(logged: LoggedNight, console: Night) -> Str {
  spec own = logged.night
  spec is_sooner = result == remedy(:staying_too_long)
  spec is_on_timing = is_sooner or result == remedy(:calibrating_too_often)

  // Nobody who matched or beat the console is told to change their timing. A gap of up to 11
  // samples shows as 0.0 minutes, which is a match.
  claim if is_on_timing { surplus(own, console, :usable) < -11 }

  // Nor is anyone who calibrated just when the card said.
  claim if is_on_timing { not timing.was_as_advised(logged) }

  // Nor anyone whose timing, with the right discards, would have lost less than 2 minutes.
  spec timed = timing.with_advised_discards(logged)
  spec cost = -surplus(timed, console, :usable) - max(surplus(timed, console, :waiting), 0)
  claim if is_on_timing { cost >= 2 * 224 }

  spec overhead = surplus(own, console, :turning) + surplus(own, console, :calibrating)
  claim if is_on_timing { is_sooner == (surplus(own, console, :drifted) >= overhead) }

  // Anyone else whose timing did cost that much isn't left without a lesson.
  claim if surplus(own, console, :usable) < -11
      and not timing.was_as_advised(logged)
      and cost >= 2 * 224 {
    any taught: Habit { result == remedy(taught) }
  }

  habit = habits.costliest(logged, console) else return no_lesson
  remedy(habit)
}

// How many more samples one line of the trainee's tally has than the console's.
spec fn surplus(own: Night, console: Night, fate: Fate) -> Int {
  ledger.samples(ledger.rows_of(own), fate) - ledger.samples(ledger.rows_of(console), fate)
}
