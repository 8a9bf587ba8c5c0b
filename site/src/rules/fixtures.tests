// Nights for the tests, in which a fault happens just when a test says so.
import ./array { Channel, Dish }
import ./diagnosis
import ./night { Night, last_call, turn_minutes }
import ./sky { Burst, Fault, Sky }

// The air is perfectly still, so whatever goes wrong is in these lists.
pub fn still_sky(faults: List<Fault> = [], bursts: List<Burst> = []) -> Sky {
  Sky.scripted(List.filled(360, 0.0), faults, bursts, 1)
}

pub fn shaking(dish: Dish, start: Int, end: Int) -> Fault {
  Fault { dish, start, end, jitter: 40.0, slip: 0.0 }
}

pub fn satellite(channel: Channel, start: Int, end: Int) -> Burst {
  Burst { transmitter: :satellite, channel, start, end }
}

pub fn pass(edit night: Night, sky: Sky, minutes: Int) {
  for _ in 0..minutes { night.advance(sky) }
}

// A night whose first calibration has been accepted, and that reaches the target at minute 5.
pub fn opened(sky: Sky) -> Night {
  var night = Night()
  pass(edit night, sky, 3)
  night.accept()
  pass(edit night, sky, 2)
  night
}

// Stays on the target for a while, and then goes to the calibrator as far as the review.
pub fn observe_then_scan(edit night: Night, sky: Sky, minutes: Int) {
  pass(edit night, sky, minutes)
  night.calibrate()
  pass(edit night, sky, 5)
}

// Orders a calibration, and calls it off this many minutes later.
pub fn slip(edit night: Night, sky: Sky, minutes: Int) {
  night.calibrate()
  pass(edit night, sky, minutes)
  night.call_off()
}

pub fn accept_and_return(edit night: Night, sky: Sky) {
  night.accept()
  pass(edit night, sky, 2)
}

pub fn exclude(edit night: Night, dish: Dish) {
  var selection = copy night.selection
  selection.exclude(dish)
  night.select(selection)
}

pub fn drop(edit night: Night, channel: Channel) {
  var selection = copy night.selection
  selection.set_channel(channel, false)
  night.select(selection)
}

// A night with visits of these lengths to the target, and nothing discarded.
pub fn night_of(sky: Sky, visits: [Int]) -> Night {
  var night = opened(sky)
  for minutes in visits {
    observe_then_scan(edit night, sky, minutes)
    accept_and_return(edit night, sky)
  }

  night
}

// A whole night, with no log, whose observer acts after each minute.
pub fn run_until_dawn(sky: Sky, act: fn(edit Night)) -> Night {
  var night = Night()
  while not night.is_over() {
    night.advance(sky)
    act(edit night)
  }

  night
}

// Discards just as the console does, but stays on the target for the same time at every visit.
pub fn with_fixed_visits(minutes: Int, sky: Sky) -> Night {
  run_until_dawn(sky, (edit night) => {
    night.select(diagnosis.recommended(night))
    night.accept()
    last = night.calibrations.last() else return
    due = last.end + turn_minutes + minutes

    // If there'd be no time for another visit, this one runs on to the last call.
    if night.now() == (if due + 7 >= last_call { last_call } else { due }) { night.calibrate() }
  })
}
