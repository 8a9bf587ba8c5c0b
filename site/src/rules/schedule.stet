// When the console would calibrate next, to bank the most data. On the target the drift can't be
// measured, so it's estimated from the turbulence monitor, and corrected by what the last two scans
// found.
import math
import ./array { Pair, pairs }
import ./calibration { drift_limit }
import ./night { Night, last_call, scan_minutes, turn_minutes }
import ./programs

// A pair's estimated drift may be out by this many degrees, either way.
const doubt = 15.0

// The time that a calibration takes from the target.
const round_trip = 2 * turn_minutes + scan_minutes

// However rough the air is, a visit to the target that's shorter than this isn't worth the turns.
const shortest_visit = 4

// The longest of the chosen pairs, as a share of the whole array's longest.
fn reach(chosen: [Pair]) -> F64 { longest(chosen) / longest(pairs) }

fn longest(chosen: [Pair]) -> F64 {
  var meters = 0.0
  for pair in chosen { meters = max(meters, pair.meters()) }

  meters
}

// The drift, in degrees, that the monitor predicts for the longest pair over the minutes
// start..end.
fn monitored_drift(night: Night, start: Int, end: Int) -> F64 {
  F64(night.minutes[start..end].sum(minute => Int(minute.reading.turbulence))) / 10.0
}

// How the last measured drift compared with the monitor's prediction. One measurement may be luck,
// so it's believed only halfway, and within limits.
fn correction(night: Night) -> F64 {
  [before, after] = night.calibrations.last_items(2) else return 1.0
  trusted = pairs.filter(pair => before.is_good_for_both(pair) and after.is_good_for_both(pair))
  measured = trusted.map(pair => after.drift_since(before, pair)).max() else return 1.0
  predicted = monitored_drift(night, before.end, after.end) * reach(trusted)
  if predicted < 1.0 { return 1.0 }
  ((1.0 + F64(measured) / predicted) / 2.0).clamp(0.7, 1.5)
}

// How far the worst pair in use has probably drifted since the last calibration, in degrees.
pub fn estimated_drift(night: Night) -> F64 {
  last = night.calibrations.last() else return 0.0
  correction(night) * reach(night.selection.pairs()) * monitored_drift(night, last.end, night.now())
}

// The pairs in use that have a good calibration behind them, so that their data may yet be usable.
fn anchored_pairs(night: Night) -> List<Pair> {
  claim every pair: Pair {
    result.has(pair)
      == (night.selection.has_pair(pair)
        and night.calibrations.last() is some(last)
        and last.is_good_for_both(pair))
  }

  last = night.calibrations.last() else return []
  good = last.good_dishes()
  night.selection.pairs().filter(pair => good.has(pair.first) and good.has(pair.second))
}

pub fn is_anchored(night: Night) -> Bool { not anchored_pairs(night).is_empty() }

// Whether so many of the pairs in use can bank nothing that a calibration can't wait for the drift.
pub fn is_poorly_anchored(night: Night) -> Bool {
  claim result == is_poorly_anchored_by_rule(night)

  if night.calibrations.is_empty() { return false }
  anchored = anchored_pairs(night)
  lost = pairs.count(pair => night.selection.has_pair(pair) and not anchored.has(pair))
  3 * lost > pairs.count(pair => night.selection.has_pair(pair))
}

// The minute at which to leave the target, if there's time for another calibration.
pub fn next_calibration(night: Night) -> Int? {
  // The advice is never in the past, and never so late that dawn would cut the scan short.
  claim if result is some(due) { night.now() <= due and due + 5 <= programs.night_minutes }

  // Nor is it for a time when the dishes will still be turning back.
  claim if result is some(due) and night.stage is :returning(turned) {
    night.now() + 2 - turned <= due
  }

  // Data on the target is never left without advice while a scan could still save it.
  claim if night.can_calibrate() and has_data_at_stake(night) { result is not none }

  // Only the last call ends the night. Any earlier advice leaves time to come back for more data,
  // unless there's none to lose.
  claim if result is some(due) and is_anchored(night) { due == 355 or due + 7 < 355 }

  // Nobody is told to stay while over a third of the pairs in use can bank nothing, unless the rest
  // can, and leaving would give no other visit.
  spec back = night.now() + night.stage.distance()
  claim if result is some(due)
      and night.stage is :returning(_) | :observing
      and is_poorly_anchored_by_rule(night) {
    due == if is_anchored(night) and back + 7 >= 355 { 355 } else { back }
  }

  last = night.calibrations.last() else return none
  arrival = last.end + turn_minutes

  // A calibration that's called off leaves the dishes turning back in the middle of a visit.
  soonest = night.now() + (if night.stage is :returning(_) { night.stage.distance() } else { 0 })
  if soonest > last_call or arrival >= last_call { return none }
  at_once = max(arrival, soonest)
  prove if night.stage is :returning(_) | :observing { at_once == back } by {
    prove night.minutes[last.end - 1].activity == :on_calibrator
  }

  if not is_anchored(night) { return at_once }
  if is_poorly_anchored(night) {
    return if at_once + round_trip < last_call { at_once } else { last_call }
  }

  visit = forecast(night, last.end)

  // Stay for as long as another minute raises what the visit banks for each minute that it takes.
  var due = max(soonest, arrival + shortest_visit)
  while due < last_call and visit.pace(due + 1) > visit.pace(due) { due += 1 }

  // Near dawn, running on to the last call may bank more than even a flawless extra visit would.
  rest = last_call - due - round_trip
  if rest <= 0 or visit.banks(last_call) >= visit.banks(due) + F64(rest) { last_call } else { due }
}

// Whether some pair with data to lose is expected to drift past the limit, by the end of the scan
// that the console recommends.
pub fn gives_up_pairs(night: Night) -> Bool {
  last = night.calibrations.last() else return false
  due = next_calibration(night) else return false
  visit = forecast(night, last.end)
  visit.reaches.any(reach => reach * visit.final_drift(due) > F64(drift_limit))
}

pub spec fn has_data_at_stake(night: Night) -> Bool {
  night.calibrations.last() is some(last) and last.end + turn_minutes < night.now()
}

// More than a third of the pairs in use have no good calibration behind them. This is what
// `is_poorly_anchored` has to find, and it's kept apart so that one slip can't change both.
pub spec fn is_poorly_anchored_by_rule(night: Night) -> Bool {
  last = night.calibrations.last() else return false
  in_use = pairs.count(pair => night.selection.has_pair(pair))
  lost = pairs.count(pair => night.selection.has_pair(pair) and not last.is_good_for_both(pair))
  3 * lost > in_use
}

// What the console expects of this visit to the target, if the air stays as it is.
type Forecast {
  arrival: Int,
  now: Int,
  // The drift of the array's longest pair in degrees, so far and in each minute to come.
  drift: F64,
  rate: F64,
  // The length of each pair that has data to lose, as a share of that one's.
  reaches: List<F64>,
}

fn forecast(night: Night, calibrated: Int) -> Forecast {
  (now, factor, full) = (night.now(), correction(night), longest(pairs))
  recent = min(now, 3)
  Forecast {
    arrival: calibrated + turn_minutes,
    now,
    drift: factor * monitored_drift(night, calibrated, now),
    rate: factor * monitored_drift(night, now - recent, now) / F64(recent),
    reaches: anchored_pairs(night).map(pair => pair.meters() / full),
  }
}

// The drift goes on during the turn and the scan.
fn Forecast.final_drift(self, leaving: Int) -> F64 {
  @drift + @rate * F64(leaving + turn_minutes + scan_minutes - @now)
}

// The minutes that the visit is likely to bank for the average pair, if it ends at this minute.
fn Forecast.banks(self, leaving: Int) -> F64 {
  drift = @final_drift(leaving)
  kept = math.sum_of(@reaches, reach => chance_of_keeping(reach * drift))
  F64(leaving - @arrival) * kept / F64(@reaches.size)
}

// What it banks for each minute of the night that it takes, counting its calibration.
fn Forecast.pace(self, leaving: Int) -> F64 {
  @banks(leaving) / F64(leaving - @arrival + round_trip)
}

// A pair that's expected to drift just to the limit has an even chance.
fn chance_of_keeping(degrees: F64) -> F64 {
  (0.5 + (F64(drift_limit) - degrees) / (2.0 * doubt)).clamp(0.0, 1.0)
}
