// The nights that a trainee can choose from.

// The night runs from 22:00 to 04:00. A minute is counted from its start.
pub const night_minutes = 360

pub fn clock_time(minute: Int) -> Text {
  "{((22 + minute / 60) % 24).zero_pad(2)}:{(minute % 60).zero_pad(2)}"
}

// Each program has this many numbered skies.
pub const last_seed = 9999

pub type Seed = Int where 1 <= it <= last_seed, "Choose a number from 1 to 9999."

pub table Program | title: Str       | target: Str           | faults: Int | bursts: Int {
  first_light     | "First light"    | "a radio galaxy"      | 1           | 1
  cold_front      | "Cold front"     | "a supernova remnant" | 1           | 2
  crowded_sky     | "Crowded sky"    | "a spiral galaxy"     | 2           | 7
  long_night      | "The long night" | "a lensed quasar"     | 4           | 5
}

pub table forecast(program: Program) -> Str {
  :first_light => "Calm air, one tired dish and a passing satellite."
  :cold_front  => "Still at dusk, rough after midnight. The long pairs suffer first."
  :crowded_sky => "A steady breeze, and transmitters all over the band."
  :long_night  => "Squalls, interference and a maintenance backlog."
}

// The turbulence at each hour from dusk to dawn, in degrees of drift a minute.
pub table hourly_turbulence(program: Program) -> [F64; 7] {
  :first_light => [1.9, 1.6, 1.3, 1.2, 1.3, 1.6, 1.8]
  :cold_front  => [1.1, 1.2, 2.0, 4.3, 3.4, 1.7, 1.2]
  :crowded_sky => [1.8, 2.1, 1.7, 1.9, 2.2, 1.8, 1.6]
  :long_night  => [2.0, 3.7, 1.6, 1.8, 4.2, 2.2, 2.6]
}

expect [0, 119, 120, 360].map(clock_time) == ["22:00", "23:59", "00:00", "04:00"]
