// The simulated night: what really happens to the air, the dishes and the band. It's all drawn from
// a seed before the night starts, so nothing that the trainee does can change it.
import math { tau }
import random { Rng }
import ./array { Channel, Dish, Pair, channel_count, channels, dish_count, pairs }
import ./instruments { Reading, Scan }
import ./programs { Program, night_minutes }

const longest_pair_meters = 918.0

// A dish whose oscillator has lost its lock shakes by `jitter` degrees, and drifts by `slip`
// degrees a minute.
pub data Fault { dish: Dish, start: Int, end: Int, jitter: F64, slip: F64 }

// A transmitter is heard in `duty` of the minutes that it lasts for.
pub table Transmitter | title: Str         | shortest: Int | longest: Int | duty: F64 {
  satellite           | "A satellite"      | 12            | 24           | 1.0
  radar               | "An airport radar" | 30            | 55           | 0.6
  phone               | "Someone's phone"  | 15            | 35           | 0.8
}

pub data Burst { transmitter: Transmitter, channel: Channel, start: Int, end: Int }

pub type Sky {
  pub readonly faults: List<Fault>,
  pub readonly bursts: List<Burst>,
  seed: Int,
  readings: List<Reading>,
  // Each dish's phase error at the end of each minute, in degrees.
  phases: List<[F64; dish_count]>,
}
  claim @readings.size == night_minutes and @phases.size >= night_minutes

pub fn Sky.new(program: Program, seed: Int) -> Sky {
  // Otherwise, someone who had seen a seed in one program would know its faults in the next.
  var rng = random.new(seed + 1_000_000 * Int(program))
  faults = draw_faults(edit rng, program.faults)
  bursts = draw_bursts(edit rng, program.bursts)
  Sky.scripted(draw_turbulence(edit rng, program), faults, bursts, seed)
}

// A sky with the given turbulence in each minute, and the given troubles.
pub fn Sky.scripted(turbulence: [F64], faults: [Fault], bursts: [Burst], seed: Int) -> Sky {
  var rng = random.stream(seed, 0)
  phases = draw_phases(edit rng, turbulence, faults)
  readings = List.filled_by(night_minutes, minute => Reading {
    turbulence: to_byte(turbulence[minute] * 10.0),
    noise: draw_noise(edit rng, bursts, minute),
  })

  Sky { faults, bursts, seed, readings, phases }
}

pub fn Sky.reading(self, minute: Int) -> Reading { @readings[minute] }

// What the dishes measure if they spend the minutes start..end on the calibrator.
pub fn Sky.scan(self, start: Int, end: Int) -> Scan {
  require 0 <= start < end <= night_minutes
  claim never panics

  // A scan hears the interference of its own minutes, and of no others.
  claim every channel: Channel {
    result.had_interference[channel] == any at in start..end { @reading(at).noise[channel] >= 30 }
  }

  var rng = random.stream(@seed, end), scan = Scan {}
  phases = @phases[end - 1]
  for index, pair in pairs {
    phase = phases[Int(pair.second)] - phases[Int(pair.first)] + rng.normal()
    scan.phases[index] = i32(phase.round().to_int_clamped(-100_000, 100_000))
    scan.wobbles[index] = to_byte(@wobble(pair, start, end) * between(edit rng, 0.92, 1.08))
  }

  for channel in channels {
    scan.had_interference[channel] = @readings[start..end].any(reading => reading.is_noisy(channel))
  }

  scan
}

// The receivers, the air and the two dishes shake independently, so their squares add up. Dishes
// that stand close together look through nearly the same air.
fn Sky.wobble(self, pair: Pair, start: Int, end: Int) -> F64 {
  air = 0.6 * F64(@readings[end - 1].turbulence) * (pair.meters() / longest_pair_meters).pow(0.7)
  faults = @faults.filter(f => pair.contains(f.dish) and f.start < end and start < f.end)
  (25.0 + air * air + math.sum_of(faults, fault => fault.jitter * fault.jitter)).sqrt()
}

// An instrument's scale has ends.
fn to_byte(value: F64) -> u8 { u8(value.round().to_int_clamped(0, 255)) }

fn between(edit rng: Rng, low: F64, high: F64) -> F64 { low + (high - low) * rng.float() }

// Spreads troubles over the night, and leaves its first minutes in peace.
fn draw_start(edit rng: Rng, index: Int, count: Int) -> Int {
  share = (night_minutes - 90) / count
  15 + index * share + rng.below(share * 2 / 3)
}

fn draw_faults(edit rng: Rng, count: Int) -> List<Fault> {
  var faults = List<Fault>()
  for index, dish in rng.sample(Dish.all, count) {
    start = draw_start(edit rng, index, count)
    end = min(start + rng.between(55, 100), night_minutes)
    slip = between(edit rng, 3.0, 6.0) * (if rng.chance(0.5) { 1.0 } else { -1.0 })
    faults.push(Fault { dish, start, end, jitter: between(edit rng, 27.0, 48.0), slip })
  }

  faults
}

fn draw_bursts(edit rng: Rng, count: Int) -> List<Burst> {
  var bursts = List<Burst>()
  for index, channel in rng.sample(channels, count) {
    transmitter = Transmitter.all[index % Transmitter.all.size]
    start = draw_start(edit rng, index, count)
    end = min(start + rng.between(transmitter.shortest, transmitter.longest), night_minutes)
    bursts.push(Burst { transmitter, channel, start, end })
  }

  bursts
}

// The forecast, with gusts on top.
fn draw_turbulence(edit rng: Rng, program: Program) -> List<F64> {
  hourly = programs.hourly_turbulence(program)
  var gust = 0.0
  List.filled_by(night_minutes, minute => {
    gust = 0.93 * gust + 0.04 * rng.normal()
    (hour, along) = (minute / 60, F64(minute % 60) / 60.0)
    (hourly[hour] * (1.0 - along) + hourly[hour + 1] * along) * gust.exp()
  })
}

// The air tilts the wavefront across the site, in a direction and at a pace that both wander. The
// monitor can't see either, which is why the console's estimate of the drift is only an estimate.
fn draw_phases(edit rng: Rng, turbulence: [F64], faults: [Fault]) -> List<[F64; dish_count]> {
  var phases = [0.0; dish_count], history = List<[F64; dish_count]>()
  var bearing = tau * rng.float(), pace = 0.0
  for minute, rate in turbulence {
    bearing += 0.1 * rng.normal()
    pace = 0.98 * pace + 0.045 * rng.normal()
    tilt = 1.1 * rate * pace.exp() / longest_pair_meters
    for index, dish in Dish.all {
      phases[index] += tilt * (dish.east * bearing.cos() + dish.north * bearing.sin())
      phases[index] += 0.4 * rate * rng.normal()
    }

    for fault in faults {
      if fault.start <= minute < fault.end { phases[Int(fault.dish)] += fault.slip }
    }

    history.push(phases)
  }

  history
}

fn draw_noise(edit rng: Rng, bursts: [Burst], minute: Int) -> [u8; channel_count] {
  var noise: [u8; channel_count] = [0; channel_count]
  for channel in channels { noise[channel] = to_byte(between(edit rng, 2.0, 16.0)) }

  for burst in bursts {
    if burst.start <= minute < burst.end and rng.chance(burst.transmitter.duty) {
      noise[burst.channel] = to_byte(between(edit rng, 45.0, 95.0))
    }
  }

  noise
}
