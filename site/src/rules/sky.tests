test "a seed gives the same night every time, and another seed doesn't" (program: Program) {
  expect Sky(program, 7) == Sky(program, 7)
  expect Sky(program, 7).scan(30, 33) != Sky(program, 8).scan(30, 33)
}

test "one seed brings different faults in different programs" {
  expect Sky(:first_light, 25).faults != Sky(:cold_front, 25).faults
}

test "a channel is noisy only while a transmitter is on it" {
  sky = Sky(each(Program.all), each(1..6))
  for minute in 0..night_minutes {
    for channel in channels {
      burst = sky.bursts.first_where(b => b.channel == channel and b.start <= minute < b.end)
      if burst is none { expect not sky.reading(minute).is_noisy(channel) }
      if burst?.transmitter == :satellite { expect sky.reading(minute).is_noisy(channel) }
    }
  }
}

test "in calm air, just the pairs of a faulty dish wobble, and only while it's faulty" {
  sky = Sky(:first_light, each(1..20))
  fault = sky.faults[0]
  during = sky.scan(fault.start, fault.start + 3)
  before = sky.scan(fault.start - 3, fault.start)
  for index, pair in pairs {
    expect (during.wobbles[index] > 25) == pair.contains(fault.dish)
    expect before.wobbles[index] <= 25
  }
}

test "a scan hears interference in any one of its minutes" {
  sky = Sky(:first_light, each(1..6))
  burst = sky.bursts[0]
  expect not sky.scan(burst.start - 3, burst.start).had_interference[burst.channel]
  expect sky.scan(burst.start - 2, burst.start + 1).had_interference[burst.channel]
  expect sky.scan(burst.end - 1, burst.end + 2).had_interference[burst.channel]
}

test "a reading is of its own minute" {
  var turbulence = List.filled(360, 0.0)
  turbulence[100] = 4.2
  sky = Sky.scripted(turbulence, [], [], 1)
  expect [99, 100, 101].map(minute => sky.reading(minute).turbulence) == [0, 42, 0]
}

test "a scan shakes if a fault touches any of its minutes, and has the phase of its last" {
  fault = Fault { dish: :b, start: 10, end: 20, jitter: 40.0, slip: 100.0 }
  sky = Sky.scripted(List.filled(360, 0.0), [fault], [], 1)
  scans = [7, 8, 19, 20].map(start => sky.scan(start, start + 3))
  a_to_b = Pair { first: :a, second: :b }.index()
  expect scans.map(scan => scan.wobbles[a_to_b] > 25) == [false, true, true, false]

  // The measurement is good to a degree or two, so this is the number of minutes of slip.
  expect scans.map(scan => (scan.phases[a_to_b] + 50) / 100) == [0, 1, 10, 10]
}

test "long pairs drift further than short ones" {
  sky = Sky(:cold_front, each(1..6))
  by_length = pairs
    .sorted_by(pair => pair.meters().to_int_clamped())
    .filter(pair => not pair.contains(sky.faults[0].dish))
  expect total_drift(sky, by_length.last_items(3)) > total_drift(sky, by_length[..3])
}

fn total_drift(sky: Sky, chosen: [Pair]) -> Int {
  var total = 0
  for start in 0..330 by 30 {
    (earlier, later) = (sky.scan(start, start + 3), sky.scan(start + 30, start + 33))
    total += chosen.sum(pair => later.shift_since(earlier, pair).abs())
  }

  total
}

expect pairs.all(pair => pair.meters() < longest_pair_meters + 1.0)
