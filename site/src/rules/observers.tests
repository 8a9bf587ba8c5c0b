import ./ledger
import ./programs { Program }

fn usable(observer: Observer, sky: Sky) -> Int {
  ledger.samples(ledger.rows_of(observer.run(sky)), :usable)
}

test "the console's advice beats both habits, and keeps over a third of the night" {
  set_time_limit(120s)
  sky = Sky(each(Program.all), each(1..9))
  advised = usable(:console, sky)
  expect advised > usable(:clockwork, sky) and advised > usable(:dusk_and_dawn, sky)
  expect advised > 120 * ledger.samples_a_minute
}

test "the console accepts no bad calibration, and leaves no data without a closing one" {
  night = Observer.console.run(Sky(each(Program.all), each(1..9)))
  for made in night.calibrations {
    expect made.selection.pairs().all(pair => made.is_good_for_both(pair))
  }

  expect night.calibrations[night.calibrations.size - 1].end + turn_minutes >= last_call
}

test "the habits calibrate when they say" {
  sky = Sky(:first_light, 1)
  expect Observer.dusk_and_dawn.run(sky).calibrations.map(made => made.start) == [0, 357]
  expect Observer.clockwork.run(sky).calibrations[..3].map(made => made.start) == [0, 22, 44]
}
