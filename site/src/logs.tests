// Nights for the tests, written as their logs. Commas separate the lines.
import ./log_file
import ./rules/ledger
import ./rules/logged_night { LoggedNight }
import ./rules/night { Night }
import ./wording

// The whole file for these moves.
pub fn log_of(moves: Str, night: Str = "First light, sky 25") -> Text {
  "Dishes log 1\n{night}\n{moves.replace(", ", "\n")}\n"
}

pub fn replayed(log: Str) -> LoggedNight {
  log_file.replay(log) catch refusal { panic("line {refusal.line}: {refusal.reason}") }
}

pub fn on_first_light(moves: Str) -> LoggedNight { replayed(log_of(moves)) }

// Plays on until dawn, and lets the trainee act after each minute.
pub fn play_until_dawn(take logged: LoggedNight, act: fn(edit LoggedNight)) -> LoggedNight {
  while not logged.night.is_over() {
    logged.advance()
    act(edit logged)
  }

  logged
}

// The same, for a trainee who first takes all the advice on discards, and accepts any scan.
pub fn play_with_advised_discards(
  take logged: LoggedNight,
  act: fn(edit LoggedNight),
) -> LoggedNight {
  play_until_dawn(logged, (edit own) => {
    own.take_advice(:trainee)
    own.make(:accept, :trainee)
    act(edit own)
  })
}

pub fn flown_until_dawn(take logged: LoggedNight) -> LoggedNight {
  logged.fly()
  play_until_dawn(logged, (edit own) => own.fly())
}

pub fn banked(night: Night) -> Text { wording.minutes(ledger.usable_in(night)) }

// The console's own moves on First light, sky 25, which bank 275.6 minutes.
pub const consoles_moves: Text =
  "22:03 accept, 22:34 drop 3, 22:35 calibrate, 22:40 accept, 22:57 restore 3, 23:19 calibrate,"
    + " 23:24 exclude H, 23:24 accept, 00:38 calibrate, 00:43 include H, 00:43 accept,"
    + " 01:31 calibrate, 01:36 accept, 02:18 calibrate, 02:23 accept, 02:57 calibrate, 03:02 accept,"
    + " 03:55 calibrate, 04:00 accept, 04:00 end"

// The console's night on First light 25, with each pair's second moves in place of its first.
pub fn consoles_but(changes: [(Str, Str)]) -> LoggedNight {
  var moves_made: Text = consoles_moves
  for (those, these) in changes {
    expect moves_made.contains(those)
    moves_made = moves_made.replace(those, these)
  }

  on_first_light(moves_made)
}

// A night that was played well as far as 00:30.
pub const half_a_night = log_of(
  "22:03 accept, 22:34 drop 3, 22:35 calibrate, 22:40 accept, 22:57 restore 3, 23:19 calibrate,"
    + " 23:24 exclude H, 23:24 accept, 00:10 calibrate, 00:15 accept, 00:30 end"
)

// A night with just two calibrations, as far as its last review and then to its end.
pub const until_the_last_review = log_of("22:03 accept, 03:55 calibrate, 04:00 end")
pub const until_dawn = log_of("22:03 accept, 03:55 calibrate, 04:00 accept, 04:00 end")

// The dishes are just back from a calibration that was good for only two of the seven in use.
pub const after_a_poor_calibration = log_of(
  "22:03 accept, 22:50 calibrate, 22:55 accept, 22:58 drop 1, 23:21 restore 1, 23:38 calibrate,"
    + " 23:43 accept, 00:15 calibrate, 00:20 accept, 00:38 calibrate, 00:41 drop 5,"
    + " 00:43 exclude G, 00:43 accept, 00:56 calibrate, 01:01 accept, 01:03 end",
  night: "Cold front, sky 25",
)

// First light at 22:05, with these dishes left out of the opening calibration and then brought
// back.
pub fn opened_without(letters: Str) -> LoggedNight {
  dishes = letters.words().list()
  moves = dishes.map(letter => "22:03 exclude {letter}")
    + ["22:03 accept"]
    + dishes.map(letter => "22:03 include {letter}")
  on_first_light("{moves.join(", ")}, 22:05 end")
}

// A scan is under review in which only F–G is unsteady. F has been out for the whole visit.
pub const with_f_and_g_unsteady = log_of(
  "22:03 accept, 22:49 calibrate, 22:54 drop 7, 22:54 accept, 23:21 restore 7, 23:39 calibrate,"
    + " 23:44 exclude F, 23:44 accept, 00:19 calibrate, 00:24 accept, 00:48 calibrate, 00:53 end",
  night: "Cold front, sky 968",
)
