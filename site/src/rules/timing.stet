// A trainee's timing, taken apart from their discards, so that dawn can judge it alone.
import ./logged_night { Entry, LoggedNight }
import ./night { Night }
import ./observers { Observer }

// The night of someone who orders and calls off calibrations just when the log did, but takes all
// the advice on discards.
pub fn with_advised_discards(logged: LoggedNight) -> Night {
  var again = LoggedNight(logged.program, logged.seed)
  for entry in logged.entries {
    if entry.move is not :calibrate | :call_off { continue }
    discard_until(edit again, entry.at)
    again.make(entry.move, entry.by)
  }

  discard_until(edit again, logged.night.now())
  again.night
}

fn discard_until(edit logged: LoggedNight, minute: Int) {
  for _ in logged.night.now()..minute {
    logged.advance()
    logged.take_advice(:autopilot)
    logged.make(:accept, :autopilot)
  }
}

// Whether the trainee calibrated exactly when the card said to, all night. The card went by their
// own night, so those needn't be the times of the console's.
pub fn was_as_advised(logged: LoggedNight) -> Bool {
  var again = LoggedNight(logged.program, logged.seed)
  for index, entry in logged.entries {
    if overstays_until(edit again, entry.at) { return false }

    // An order that's called off before the clock moves is as if it had never been given.
    is_unadvised = match entry.move {
      :calibrate => not is_called_off_at_once(logged.entries, index) and not is_due(again.night)
      :call_off => again.night.stage != :leaving(0)
      else => false
    }

    if is_unadvised { return false }
    again.make(entry.move, entry.by)
  }

  not overstays_until(edit again, logged.night.now())
}

// Lets time pass until the given minute, and stops short if that would ignore a call to calibrate.
fn overstays_until(edit logged: LoggedNight, minute: Int) -> Bool {
  for _ in logged.night.now()..minute {
    if is_due(logged.night) { return true }
    logged.advance()
  }

  false
}

fn is_due(night: Night) -> Bool { night.stage == :observing and Observer.console.is_due(night) }

fn is_called_off_at_once(entries: [Entry], order: Int) -> Bool {
  entries[order..].first_where(entry => entry.move == :call_off)?.at == entries[order].at
}
