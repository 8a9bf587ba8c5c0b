import ./fixtures { with_fixed_visits }
import ./ledger
import ./programs { Program }

fn usable(observer: Observer, sky: Sky) -> Int { ledger.usable_in(observer.run(sky)) }

// Neither habit discards anything, so this says nothing about the console's timing by itself.
test "the console's advice beats both habits, and keeps over a third of the night" {
  set_time_limit(120s)
  sky = Sky(each(Program.all), each(1..9))
  advised = usable(:console, sky)
  expect advised > usable(:clockwork, sky) and advised > usable(:dusk_and_dawn, sky)
  expect advised > 120 * ledger.samples_a_minute
}

test "the console accepts no bad calibration, and leaves no data without a closing one" {
  night = Observer.console.run(Sky(each(Program.all), each(1..9)))
  for made in night.calibrations {
    expect made.selection.pairs().all(pair => made.is_good_for_both(pair))
  }

  expect night.calibrations[night.calibrations.size - 1].end + turn_minutes >= last_call
}

test "the habits calibrate when they say" {
  sky = Sky(:first_light, 1)
  expect Observer.dusk_and_dawn.run(sky).calibrations.map(made => made.start) == [0, 357]
  expect Observer.clockwork.run(sky).calibrations[..3].map(made => made.start) == [0, 22, 44]
}

fn usable_with_fixed_visits(minutes: Int, sky: Sky) -> Int {
  ledger.usable_in(with_fixed_visits(minutes, sky))
}

test "with the same discarding, the console's timing beats visits of 5 minutes or of 2 hours" {
  set_time_limit(120s)
  program = each(Program.all)
  for seed in 1..=50 {
    sky = Sky(program, seed)
    advised = usable(:console, sky)
    expect advised > usable_with_fixed_visits(5, sky)
    expect advised > usable_with_fixed_visits(120, sky)
  }
}

// README.md gives the figures for skies 1 to 50.
test "the console banks at least 99% of what 25-minute visits do on each night, and more in all" {
  set_time_limit(120s)
  first = each(1, 51)
  skies = Program.all.map(program => List.filled_by(50, n => Sky(program, first + n)))
  advised = skies.map(night => night.sum(sky => usable(:console, sky)))
  fixed = skies.map(night => night.sum(sky => usable_with_fixed_visits(25, sky)))
  for night in 0..4 { expect 100 * advised[night] >= 99 * fixed[night] }

  expect advised.sum() > fixed.sum()
  if first == 1 {
    expect means(fixed) == "253.5 223.8 209.2 157.4"
    expect means(advised) == "260.6 228.9 209.2 161.6"
  }
}

fn means(totals: [Int]) -> Text {
  totals.map(total => (F64(total) / F64(50 * ledger.samples_a_minute)).to_fixed(1)).join(" ")
}
