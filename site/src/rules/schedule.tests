import ./fixtures {
  accept_and_return, exclude, observe_then_scan, opened, pass, shaking, still_sky,
}
import ./sky { Fault, Sky }

fn steady_wind(degrees_a_minute: F64) -> Sky {
  Sky.scripted(List.filled(360, degrees_a_minute), [], [], 1)
}

test "at 2° a minute, the next scan should end 24 minutes after the last" {
  sky = steady_wind(2.0)
  var night = opened(sky)
  expect estimated_drift(night) == 4.0 and next_calibration(night) == 22
  pass(edit night, sky, 10)
  expect estimated_drift(night) == 24.0 and next_calibration(night) == 22
}

test "a calibration that's overdue is due now" {
  sky = steady_wind(2.0)
  var night = opened(sky)
  pass(edit night, sky, 40)
  expect next_calibration(night) == 45
}

test "the roughest air still leaves four minutes on the target" {
  var rough = List.filled(360, 20.0)
  rough[..3].fill(0.0)
  expect next_calibration(opened(Sky.scripted(rough, [], [], 1))) == 9
}

test "excluding the outermost dishes buys time" {
  var night = opened(steady_wind(2.0))
  for dish in [array.Dish.f, :g, :h] { exclude(edit night, dish) }

  // D–E is now the longest pair, at 581 m of 918, so 48° takes 37.9 minutes.
  expect next_calibration(night) == 35
}

test "more drift than the monitor predicted brings the next calibration forward" {
  slipping = Fault { dish: :a, start: 0, end: 360, jitter: 0.0, slip: 9.0 }
  sky = Sky.scripted(List.filled(360, 2.0), [slipping], [], 1)
  var night = opened(sky)
  observe_then_scan(edit night, sky, 10)
  accept_and_return(edit night, sky)

  // The scan ended at minute 20, and at 3° a minute the next should end at 36.
  expect correction(night) == 1.5 and next_calibration(night) == 31
}

test "less drift than the monitor predicted is believed only so far" {
  // The scans are taken under a still sky, and the minutes between them under a rough one.
  (still, rough) = (still_sky(), steady_wind(5.0))
  var night = opened(still)
  pass(edit night, rough, 20)
  observe_then_scan(edit night, still, 0)
  night.accept()
  expect correction(night) == 0.7
}

test "after a calibration that was good for nobody, the next is due on arrival" {
  expect next_calibration(opened(still_sky(faults: [shaking(:b, 0, 9)]))) == 5
}

test "in still air there's only the last call, and nothing after it" {
  sky = still_sky()
  var night = opened(sky)
  pass(edit night, sky, 350)
  expect next_calibration(night) == 355
  pass(edit night, sky, 1)
  expect next_calibration(night) is none and next_calibration(Night()) is none
}
