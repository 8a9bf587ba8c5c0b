// What the console has to say at any moment, and which of those things can't wait.
import ./array { Channel, Dish, channels }
import ./calibration
import ./moves
import ./night { Night, last_call }
import ./schedule

// Something that costs data for every minute that it's ignored.
pub type Alarm = interference(Channel) | due | last_call

pub fn alarms(night: Night) -> List<Alarm> {
  // No alarm is raised unless the trainee could still order a calibration.
  claim night.can_calibrate() or result.is_empty()

  // The last chance to bank what's unconfirmed never passes in silence.
  claim if night.can_calibrate()
      and night.minutes.size == 355
      and schedule.has_data_at_stake(night) {
    result.has(:last_call)
  }

  // Nor does a minute that's lost to interference, while there's data to save.
  claim every channel: Channel {
    if night.can_calibrate()
        and schedule.has_data_at_stake(night)
        and night.selection.has_channel(channel) {
      night.minutes.last() is some(minute)
        and (minute.reading.noise[channel] < 30 or result.has(:interference(channel)))
    }
  }

  // Nor does one that over a third of the pairs spend uncalibrated, while there's room for another
  // visit.
  claim if night.stage == :observing
      and schedule.is_poorly_anchored_by_rule(night)
      and night.now() + 7 < 355 {
    result.has(:due)
  }

  if night.stage != :observing { return [] }
  due = schedule.next_calibration(night) else return []
  var raised = channels_to_drop(night).map(channel => Alarm.interference(channel))
  if due == night.now() {
    raised.push(if due == last_call { :last_call } else { :due })
  }

  raised
}

pub fn channels_to_drop(night: Night) -> List<Channel> {
  switches = moves.suggested(night)
  channels.filter(channel => switches.has(:drop(channel)))
}

// The dishes in use whose data can't count, because the last calibration wasn't good for them.
pub fn uncalibrated_dishes(night: Night) -> List<Dish> {
  claim every dish: Dish {
    result.has(dish)
      == (night.selection.has_dish(dish)
        and night.calibrations.last() is some(last)
        and not calibration.is_good(last, dish))
  }

  last = night.calibrations.last() else return []
  night.selection.dishes().filter(dish => not last.is_good_for(dish))
}
