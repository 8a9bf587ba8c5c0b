// Observers who run a night by a fixed habit, for the trainee to be compared with.
import ./diagnosis
import ./night { Night, last_call, turn_minutes }
import ./schedule
import ./sky { Sky }

pub table Observer | title: Str {
  console          | "The console's advice"
  clockwork        | "Every 15 minutes, discarding nothing"
  dusk_and_dawn    | "Only at dusk and dawn"
}

// Makes whatever decisions the observer would make at this moment.
pub fn Observer.act(self, edit night: Night) {
  claim night.follows(old night) and night.minutes == old night.minutes
  claim every sky: Sky {
    if (old night).is_under(sky) { night.is_under(sky) }
  }

  if self == :console { night.select(diagnosis.recommended(night)) }
  night.accept()
  if @is_due(night) { night.calibrate() }
}

pub fn Observer.is_due(self, night: Night) -> Bool {
  last = night.calibrations.last() else return false
  match self {
    :console => schedule.next_calibration(night) == night.now()
    :clockwork => night.now() == min(last.end + turn_minutes + 15, last_call)
    :dusk_and_dawn => night.now() == last_call
  }
}

// The trainee is compared with a whole night under the same sky.
pub fn Observer.run(self, sky: Sky) -> Night {
  claim result.is_over() and result.is_under(sky)

  var night = Night()
  while not night.is_over() {
    night.advance(sky)
    @act(edit night)
  }

  night
}
