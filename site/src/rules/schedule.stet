// When the console would calibrate next. On the target the drift can't be measured, so it's
// estimated from the turbulence monitor, and corrected by what the last two scans found.
import ./array { Pair, pairs }
import ./calibration
import ./night { Night, last_call, scan_minutes, turn_minutes }
import ./programs

// The console aims this many degrees of drift short of the limit, since its estimate may be low.
const margin = 12

// However rough the air is, a visit to the target that's shorter than this isn't worth the turns.
const shortest_visit = 4

// The longest of the chosen pairs, as a share of the whole array's longest.
fn reach(chosen: [Pair]) -> F64 { longest(chosen) / longest(pairs) }

fn longest(chosen: [Pair]) -> F64 {
  var meters = 0.0
  for pair in chosen { meters = max(meters, pair.meters()) }

  meters
}

// The drift, in degrees, that the monitor predicts for the longest pair over the minutes
// start..end.
fn monitored_drift(night: Night, start: Int, end: Int) -> F64 {
  F64(night.minutes[start..end].sum(minute => Int(minute.reading.turbulence))) / 10.0
}

// How the last measured drift compared with the monitor's prediction. One measurement may be luck,
// so it's believed only halfway, and within limits.
fn correction(night: Night) -> F64 {
  [before, after] = night.calibrations.last_items(2) else return 1.0
  trusted = pairs.filter(pair => before.is_good_for_both(pair) and after.is_good_for_both(pair))
  measured = trusted.map(pair => after.drift_since(before, pair)).max() else return 1.0
  predicted = monitored_drift(night, before.end, after.end) * reach(trusted)
  if predicted < 1.0 { return 1.0 }
  ((1.0 + F64(measured) / predicted) / 2.0).clamp(0.7, 1.5)
}

fn scale(night: Night) -> F64 { correction(night) * reach(night.selection.pairs()) }

// How far the worst pair in use has probably drifted since the last calibration, in degrees.
pub fn estimated_drift(night: Night) -> F64 {
  last = night.calibrations.last() else return 0.0
  scale(night) * monitored_drift(night, last.end, night.now())
}

// Whether some pair in use has a good calibration behind it, so that its data may yet be usable.
pub fn is_anchored(night: Night) -> Bool {
  last = night.calibrations.last() else return false
  night.selection.pairs().any(pair => last.is_good_for_both(pair))
}

// The minute at which to leave the target, if there's time for another calibration.
pub fn next_calibration(night: Night) -> Int? {
  // The advice is never in the past, and never so late that dawn would cut the scan short.
  claim if result is some(due) { night.now() <= due and due + 5 <= programs.night_minutes }

  // Data on the target is never left without advice while a scan could still save it.
  claim if night.can_calibrate() and has_data_at_stake(night) { result is not none }

  last = night.calibrations.last() else return none
  arrival = last.end + turn_minutes
  if night.now() > last_call or arrival >= last_call { return none }
  if not is_anchored(night) { return max(arrival, night.now()) }
  due = max(night.now() + minutes_to_spare(night), arrival + shortest_visit)

  // One last visit may run a little long, rather than leave the end of the night unused.
  if due + shortest_visit >= last_call { last_call } else { due }
}

pub spec fn has_data_at_stake(night: Night) -> Bool {
  night.calibrations.last() is some(last) and last.end + turn_minutes < night.now()
}

// The drift goes on during the turn and the scan, so those come out of the time that's left.
fn minutes_to_spare(night: Night) -> Int {
  recent = min(night.now(), 3)
  rate = scale(night) * monitored_drift(night, night.now() - recent, night.now()) / F64(recent)
  allowance = F64(calibration.drift_limit - margin) - estimated_drift(night)
  minutes = (allowance / max(rate, 0.01)).floor().to_int_clamped(0, programs.night_minutes)
  max(minutes - turn_minutes - scan_minutes, 0)
}
