// Makes a picture of the target from the usable data alone.
//
// A pair measures one ripple of the sky's brightness, which is finer the farther apart its dishes
// are and the higher the channel. The Earth's turning swings the ripple round. The picture is the
// sum of the ripples, so lost data leaves it streaked and noisy.
import math { tau }
import random
import ../rules/array { Channel, Pair, pairs }
import ../rules/ledger
import ../rules/night { Night }
import ./targets { Blob }

// The picture is this many pixels across.
pub const side = 112

// The finest ripple has this many waves across the picture.
const finest = 13
const meters_a_wave = 71.0

// A ripple that has this many samples counts half as much as one that's known perfectly.
const samples_for_half_weight = 12.0
const noise_in_a_sample = 2.2

// How many waves a ripple has across the picture, and how many down it.
pub data Ripple { across: Int, down: Int }

fn ripple_of(pair: Pair, minute: Int, channel: Channel) -> Ripple {
  (east, north) = (pair.second.east - pair.first.east, pair.second.north - pair.first.north)
  angle = tau * F64(minute) / (24.0 * 60.0)
  scale = (0.65 + 0.05 * F64(channel)) / meters_a_wave
  Ripple {
    across: whole_waves(scale * (east * angle.cos() - north * angle.sin())),
    down: whole_waves(scale * (east * angle.sin() + north * angle.cos())),
  }
}

fn whole_waves(waves: F64) -> Int { waves.round().to_int_clamped(-finest, finest) }

// How many usable samples each ripple has. A ripple and its opposite are the same one.
pub fn coverage(night: Night) -> Map<Ripple, Int> {
  var counts = Map<Ripple, Int>()
  for minute, row in ledger.rows_of(night) {
    kept = night.minutes[minute].selection.channels()
    for pair in pairs {
      if row.fate(pair) != :usable { continue }
      for channel in kept {
        counts.get_or_insert(facing_right(ripple_of(pair, minute, channel)), 0) += 1
      }
    }
  }

  counts
}

fn facing_right(ripple: Ripple) -> Ripple {
  if (ripple.across, ripple.down) >= (0, 0) { return ripple }
  Ripple { across: -ripple.across, down: -ripple.down }
}

// How much of the ripple's cosine and of its sine the array measures.
fn measure(blobs: [Blob], ripple: Ripple, samples: Int) -> (F64, F64) {
  (across, down) = (F64(ripple.across), F64(ripple.down))
  var rng = random.stream(ripple.across, ripple.down + finest)
  noise = noise_in_a_sample / F64(samples).sqrt()
  var cosine = noise * rng.normal(), sine = noise * rng.normal()
  for blob in blobs {
    strength = blob.flux * (-0.5 * (tau * blob.radius * across.hypot(down)).powi(2)).exp()
    phase = tau * (across * blob.x + down * blob.y)
    cosine += strength * phase.cos()
    sine += strength * phase.sin()
  }

  (cosine, sine)
}

// A wave's cosine and sine at each pixel along one side.
fn wave(waves: Int) -> List<(F64, F64)> {
  List.filled_by(side, pixel => {
    phase = tau * F64(waves) * (F64(pixel) / F64(side) - 0.5)
    (phase.cos(), phase.sin())
  })
}

// Each pixel's brightness, row by row, where the brightest is 1. With no data, all are 0.
pub fn picture(blobs: [Blob], coverage: Map<Ripple, Int>) -> List<F64> {
  var pixels = List.filled(side * side, 0.0)
  for ripple, samples in coverage {
    weight = F64(samples) / (F64(samples) + samples_for_half_weight)
    (cosine, sine) = measure(blobs, ripple, samples)
    add_ripple(edit pixels, ripple, weight * cosine, weight * sine)
  }

  var peak = F64.smallest_normal()
  for pixel in pixels { peak = max(peak, pixel) }

  pixels.map(pixel => pixel / peak)
}

// The angle-sum rules split the ripple into a wave across and a wave down, which saves working out
// a sine for every pixel.
fn add_ripple(edit pixels: [F64], ripple: Ripple, cosine: F64, sine: F64) {
  across = wave(ripple.across)
  for y, (cos_y, sin_y) in wave(ripple.down) {
    (even, odd) = (cosine * cos_y + sine * sin_y, sine * cos_y - cosine * sin_y)
    for x, (cos_x, sin_x) in across { pixels[y * side + x] += even * cos_x + odd * sin_x }
  }
}
