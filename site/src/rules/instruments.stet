// What the observatory can measure. The console sees the sky through these alone.
import ./array { Channel, Pair, channel_count, pair_count }

// A channel with this much extra power, in tenths of a decibel, has interference in it.
pub const noise_limit = 30

// What the monitors report every minute, wherever the dishes point.
pub data Reading {
  // How fast the air is likely to pull the longest pair apart, in tenths of a degree a minute.
  turbulence: u8,
  // Each channel's power above the receiver's own, in tenths of a decibel.
  noise: [u8; channel_count] = [0; channel_count],
}

pub fn Reading.is_noisy(self, channel: Channel) -> Bool { @noise[channel] >= noise_limit }

// What a few minutes on the calibrator measured. Every pair is measured, in use or not, which is
// how an excluded dish is seen to have settled.
pub data Scan {
  // How far each pair's second dish is ahead of its first, in degrees.
  phases: [i32; pair_count] = [0; pair_count],
  // How much each pair's phase shook during the scan in the quiet channels, in degrees.
  wobbles: [u8; pair_count] = [0; pair_count],
  had_interference: [Bool; channel_count] = [false; channel_count],
}

// How far the pair's phase has moved since an earlier scan, in degrees, with its sign.
pub fn Scan.shift_since(self, earlier: Scan, pair: Pair) -> Int {
  Int(@phases[pair.index()]) - Int(earlier.phases[pair.index()])
}
