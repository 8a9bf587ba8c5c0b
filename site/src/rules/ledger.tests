import ./array { Selection }
import ./fixtures {
  accept_and_return, drop, exclude, observe_then_scan, opened, pass, satellite, shaking, slip,
  still_sky,
}
import ./presses { Press, press_unlogged }
import ./programs { Program }
import ./sky { Fault, Sky }

fn count(night: Night, fate: Fate) -> Int { samples(rows_of(night), fate) }

test "data waits for its closing calibration, and turning never counts" {
  sky = still_sky()
  var night = opened(sky)
  observe_then_scan(edit night, sky, 10)
  expect count(night, :usable) == 0 and count(night, :waiting) == 10 * 224
  accept_and_return(edit night, sky)
  expect count(night, :usable) == 10 * 224 and count(night, :waiting) == 0
  expect count(night, :turning) == 6 * 224 and count(night, :calibrating) == 6 * 224
}

test "a bad calibration loses the data on both sides of it, though good ones lie beyond" {
  sky = still_sky(faults: [shaking(:c, 15, 22)])
  var night = opened(sky)
  for minutes in [10, 11, 12] {
    observe_then_scan(edit night, sky, minutes)
    accept_and_return(edit night, sky)
  }

  expect count(night, :uncalibrated) == (10 + 11) * 224 and count(night, :usable) == 12 * 224
}

test "excluding the unstable dish in the review saves the 21 pairs without it" {
  sky = still_sky(faults: [shaking(:c, 15, 99)])
  var night = opened(sky)
  observe_then_scan(edit night, sky, 10)
  exclude(edit night, :c)
  accept_and_return(edit night, sky)
  pass(edit night, sky, 4)
  for pair in pairs {
    expect samples_of_pair(rows_of(night), pair, :usable) == if pair.contains(:c) { 0 } else { 80 }
  }

  expect count(night, :uncalibrated) == 10 * 7 * 8 and count(night, :excluded) == 4 * 7 * 8
}

test "a dish that's brought back counts only after it has been calibrated" {
  sky = still_sky()
  var night = Night()
  exclude(edit night, :a)
  pass(edit night, sky, 3)
  accept_and_return(edit night, sky)
  night.select(Selection())
  observe_then_scan(edit night, sky, 10)
  night.accept()
  expect count(night, :usable) == 10 * 21 * 8 and count(night, :uncalibrated) == 10 * 7 * 8
}

test "interference swamps the whole band until its channel is dropped" {
  sky = still_sky(bursts: [satellite(2, 8, 99)])
  var night = opened(sky)
  pass(edit night, sky, 5)
  drop(edit night, 2)
  observe_then_scan(edit night, sky, 6)
  night.accept()
  expect count(night, :swamped) == 2 * 224 and count(night, :dropped) == 6 * 28
  expect count(night, :usable) == 3 * 224 + 6 * 28 * 7
}

test "the pairs of a dish that slips too far between calibrations are lost" {
  sky = still_sky(faults: [Fault { dish: :h, start: 5, end: 15, jitter: 0.0, slip: -7.0 }])
  var night = opened(sky)
  observe_then_scan(edit night, sky, 10)
  night.accept()
  expect count(night, :drifted) == 10 * 7 * 8 and count(night, :usable) == 10 * 21 * 8
}

test "a scan that's called off banks nothing and spoils nothing, whatever it would have found" {
  sky = each(still_sky(), still_sky([shaking(:c, 17, 19)], [satellite(2, 17, 19)]))
  var night = opened(sky)
  pass(edit night, sky, 10)
  slip(edit night, sky, 4)
  expect count(night, :waiting) == 10 * 224 and count(night, :usable) == 0
  observe_then_scan(edit night, sky, 2 + 6)
  night.accept()
  expect [Fate.usable, :turning, :calibrating].map(fate => count(night, fate) / 224) == [16, 8, 8]
}

// Goes from each calibration to the next, and counts the samples one at a time.
fn usable_by_hand(night: Night) -> Int {
  var usable = 0
  for next in 1..night.calibrations.size {
    (before, after) = (night.calibrations[next - 1], night.calibrations[next])
    for index, pair in pairs {
      if (after.scan.phases[index] - before.scan.phases[index]).abs() > 60 { continue }
      if not [pair.first, pair.second].all(d => before.is_good_for(d) and after.is_good_for(d)) {
        continue
      }

      // The two minutes at each end are the turns, and calling off may have left more in between.
      for minute in night.minutes[before.end + 2..after.start - 2] {
        if minute.activity != :on_target { continue }
        kept = channels.filter(channel => minute.selection.has_channel(channel))
        is_clean = kept.all(channel => minute.reading.noise[channel] < 30)
        if is_clean and minute.selection.has_pair(pair) { usable += kept.size }
      }
    }
  }

  usable
}

test "any night's tally adds up, and agrees with a count by hand" (
  program: Program,
  seed: u8,
  steps: List<Press>,
) {
  set_time_limit(120s)
  sky = Sky(program, seed)
  var night = opened(sky)

  // Short stays leave room for many calibrations.
  for step in steps { press_unlogged(edit night, sky, step.within(30)) }

  rows = rows_of(night)
  expect samples(rows, :usable) == usable_by_hand(night)
  expect Fate.all.sum(fate => samples(rows, fate)) == night.now() * 224
}
