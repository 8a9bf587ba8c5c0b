import ./fixtures {
  accept_and_return, drop, exclude, observe_then_scan, opened, pass, satellite, shaking, still_sky,
}
import ./ledger { samples_a_minute }
import ./logged_night { LoggedNight }
import ./presses { Presses, press }
import ./programs { Program, Seed }

test "a visit that lost nothing names no loss, whatever the visit before it lost" {
  sky = still_sky(bursts: [satellite(2, 6, 9)])
  var night = opened(sky)
  observe_then_scan(edit night, sky, 12)
  expect of_accepting(night).largest_loss == Loss { fate: :swamped, samples: 3 * samples_a_minute }
  accept_and_return(edit night, sky)
  observe_then_scan(edit night, sky, 10)
  expect of_accepting(night)
    == Outcome { banked: 10 * samples_a_minute, largest_loss: none, untaken: [] }
}

test "the largest loss is named, and the first of two that tie" {
  // A dish out for 4 minutes costs one whole minute, and so does a channel out for 8.
  (dropped_for, fate, samples) =
    each((7, Fate.excluded, 224), (8, :excluded, 224), (9, :dropped, 252))
  sky = still_sky()
  var night = opened(sky)
  drop(edit night, 0)
  pass(edit night, sky, dropped_for)
  night.toggle_channel(0)
  exclude(edit night, :a)
  pass(edit night, sky, 4)
  night.toggle_dish(:a)
  observe_then_scan(edit night, sky, 1)
  expect of_accepting(night).largest_loss == Loss { fate, samples }
}

test "the suggestions that weren't taken are those still on the card" {
  sky = still_sky([shaking(:d, 10, 40)], [satellite(4, 18, 40)])
  var night = opened(sky)
  observe_then_scan(edit night, sky, 10)
  exclude(edit night, :a)
  expect of_accepting(night).untaken == [:include(:a), :exclude(:d), :drop(4)]
  exclude(edit night, :d)
  expect of_accepting(night).untaken == [:include(:a), :drop(4)]
}

test "an acceptance banks the usable data of the visit before it, and the tally gains just that" (
  program: Program,
  seed: Seed,
  presses: Presses,
) {
  var logged = LoggedNight(program, seed)
  for pressed in presses { press(edit logged, pressed) }

  rows = ledger.rows_of(logged.night)
  var since = 0
  for index, made in logged.night.calibrations {
    expect logged.outcomes[index].banked == ledger.usable(rows[since..made.start])
    since = made.end
  }

  expect logged.outcomes.sum(outcome => outcome.banked) == ledger.usable(rows)
}
