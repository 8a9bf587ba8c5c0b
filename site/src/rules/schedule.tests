import ./advice
import ./fixtures {
  accept_and_return, exclude, observe_then_scan, opened, pass, shaking, slip, still_sky,
}
import ./moves
import ./observers { Observer }
import ./sky { Fault, Sky }

fn steady_wind(degrees_a_minute: F64) -> Sky {
  Sky.scripted(List.filled(360, degrees_a_minute), [], [], 1)
}

// The times in these tests were found apart from the code, by trying every minute of the night.
test "at 2° a minute, a visit of 26 minutes banks most" {
  sky = steady_wind(2.0)
  var night = opened(sky)
  expect estimated_drift(night) == 4.0 and next_calibration(night) == 31
  pass(edit night, sky, 10)
  expect estimated_drift(night) == 24.0 and next_calibration(night) == 31
}

test "the rougher the air, the shorter the visit" {
  expect [1.0, 3.0, 3.5].map(rate => next_calibration(opened(steady_wind(rate)))) == [52, 21, 18]
}

test "the plan gives up pairs only if the longest with data to lose would pass the limit" {
  // By the end of the next scan, the longest pair drifts 54° at 1° a minute, and 66° at 2°.
  expect not gives_up_pairs(opened(steady_wind(1.0)))
  var night = opened(steady_wind(2.0))
  expect gives_up_pairs(night)

  // Without the outermost dishes, it's 53°.
  for dish in [array.Dish.f, :g, :h] { exclude(edit night, dish) }

  expect not gives_up_pairs(night)
}

test "a calibration that's overdue is due now" {
  sky = steady_wind(2.0)
  var night = opened(sky)
  pass(edit night, sky, 26)
  for now in 31..340 {
    expect next_calibration(night) == now
    pass(edit night, sky, 1)
  }
}

test "calling off leaves the plan as it was, but never sooner than the dishes are back" {
  sky = steady_wind(2.0)
  (ordered, minutes, due) = each((15, 4, 31), (31, 0, 31), (31, 1, 33), (31, 4, 37))
  var night = opened(sky)
  pass(edit night, sky, ordered - 5)
  slip(edit night, sky, minutes)
  while night.now() < due {
    expect next_calibration(night) == due and advice.alarms(night).is_empty()
    pass(edit night, sky, 1)
  }

  expect advice.alarms(night) == [:due]
}

test "with no good calibration behind them, the dishes are due to leave as soon as they're back" {
  sky = still_sky(faults: [shaking(:b, 0, 9)])
  var night = opened(sky)
  slip(edit night, sky, 3)
  expect night.now() == 8 and next_calibration(night) == 10
}

test "after calling off, the last call is advised only if the dishes will be back for it" {
  sky = still_sky()
  var night = opened(sky)
  pass(edit night, sky, 346)
  var late = copy night
  slip(edit night, sky, 2)
  slip(edit late, sky, 3)
  expect next_calibration(night) == 355 and next_calibration(late) is none
  pass(edit night, sky, 2)
  expect advice.alarms(night) == [:last_call]
}

test "the roughest air still leaves four minutes on the target" {
  var rough = List.filled(360, 20.0)
  rough[..3].fill(0.0)
  expect next_calibration(opened(Sky.scripted(rough, [], [], 1))) == 9
}

test "excluding the outermost dishes buys time" {
  var night = opened(steady_wind(2.0))
  for dish in [array.Dish.f, :g, :h] { exclude(edit night, dish) }

  // D–E is now the longest pair, at 581 m of 918, so it drifts at 1.3° a minute.
  expect next_calibration(night) == 40
}

test "more drift than the monitor predicted brings the next calibration forward" {
  slipping = Fault { dish: :a, start: 0, end: 360, jitter: 0.0, slip: 9.0 }
  sky = Sky.scripted(List.filled(360, 2.0), [slipping], [], 1)
  var night = opened(sky)
  observe_then_scan(edit night, sky, 10)
  accept_and_return(edit night, sky)

  // The scan ended at minute 20, and at 3° a minute a visit of 16 minutes banks most.
  expect correction(night) == 1.5 and next_calibration(night) == 38
}

test "less drift than the monitor predicted is believed only so far" {
  // The scans are taken under a still sky, and the minutes between them under a rough one.
  (still, rough) = (still_sky(), steady_wind(5.0))
  var night = opened(still)
  pass(edit night, rough, 20)
  observe_then_scan(edit night, still, 0)
  night.accept()
  expect correction(night) == 0.7
}

test "after a calibration that was good for nobody, the next is due on arrival" {
  expect next_calibration(opened(still_sky(faults: [shaking(:b, 0, 9)]))) == 5
}

test "in still air there's only the last call, and nothing after it" {
  sky = still_sky()
  var night = opened(sky)
  pass(edit night, sky, 350)
  expect next_calibration(night) == 355
  pass(edit night, sky, 1)
  expect next_calibration(night) is none and next_calibration(Night()) is none
}

// A visit that began at this minute, and is a minute old. The air was still until its scan ended,
// so the console has no reason to correct the monitor.
fn arriving_at(minute: Int, degrees_a_minute: F64) -> Night {
  var turbulence = List.filled(360, degrees_a_minute)
  turbulence[..minute - 2].fill(0.0)
  sky = Sky.scripted(turbulence, [], [], 1)
  var night = opened(sky)
  observe_then_scan(edit night, sky, minute - 12)
  accept_and_return(edit night, sky)
  pass(edit night, sky, 1)
  night
}

test "near dawn a visit runs on to the last call, unless another would bank more" {
  // Leaving after the usual 26 minutes would leave 2 minutes for another visit, or else 17.
  expect next_calibration(arriving_at(320, 2.0)) == 355
  expect next_calibration(arriving_at(305, 2.0)) == 331
}

test "two nights get the same advice for as long as they've measured the same" {
  split = each(10, 60, 200, 349)
  var rough = List.filled(360, 2.0)
  rough[split..].fill(6.0)

  // The second sky's fault begins before the split, but no scan can have seen it.
  var one = Night(), other = Night()
  calm = steady_wind(2.0)
  unseen = Observer.console.run(calm).calibrations.last_where(made => made.start < split)
    else panic("the night opens with a scan")
  fault = Fault { dish: :g, start: unseen.end, end: 360, jitter: 40.0, slip: 6.0 }
  stormy = Sky.scripted(rough, [fault], [], 1)
  for _ in 0..split {
    one.advance(calm)
    other.advance(stormy)
    expect next_calibration(one) == next_calibration(other)
    expect moves.suggested(one) == moves.suggested(other)
    expect advice.alarms(one) == advice.alarms(other)
    Observer.console.act(edit one)
    Observer.console.act(edit other)
  }
}

test "the plan's warning agrees with the worst drift that's estimated when its scan ends" {
  sky = steady_wind(F64(each(5..=35)) / 10.0)
  var night = opened(sky)
  (due, is_warned) = (next_calibration(night) else panic("it's dusk"), gives_up_pairs(night))
  observe_then_scan(edit night, sky, due - 5)
  expect is_warned == (estimated_drift(night) > 60.0)
}
