// What became of the night's data. It's counted in samples, and a sample is one pair's signal in
// one channel for one minute.
import ./array { Channel, Dish, Pair, channel_count, channels, pair_count, pairs }
import ./calibration { Calibration, drift_limit, is_good }
import ./night { Minute, Night }

part ledger_claims, proofs/ledger

// What the whole array collects in one minute.
pub const samples_a_minute = pair_count * channel_count

pub table Fate | title: Str {
  usable       | "Usable"
  waiting      | "Unconfirmed"
  turning      | "Turning"
  calibrating  | "Calibrating"
  excluded     | "Dishes out"
  dropped      | "Channels out"
  swamped      | "Interference"
  uncalibrated | "Uncalibrated"
  drifted      | "Drifted"
}

// One minute of the ledger. A pair's fate is that of its samples in the channels that were kept.
pub type Row { fates: List<Fate>, pub readonly kept_channels: Int }
  claim @fates.size == pair_count and 0 <= @kept_channels <= channel_count

pub fn Row.fate(self, pair: Pair) -> Fate { @fates[pair.index()] }

// How many of the pair's samples in this minute met the given fate.
pub fn Row.samples(self, pair: Pair, fate: Fate) -> Int {
  claim if fate == :usable {
    result == if @fate(pair) == :usable { @kept_channels } else { 0 }
  }

  own = @fate(pair)
  dropped = if own is :turning | :calibrating | :excluded {
    0
  } else {
    channel_count - @kept_channels
  }

  (if fate == own { channel_count - dropped } else { 0 })
    + (if fate == :dropped { dropped } else { 0 })
}

pub fn samples_of_pair(rows: [Row], pair: Pair, fate: Fate) -> Int {
  claim result == pair_total(rows, pair, fate)

  rows.sum(row => row.samples(pair, fate))
}

pub fn samples(rows: [Row], fate: Fate) -> Int {
  claim result == total(rows, fate)

  pairs.sum(pair => samples_of_pair(rows, pair, fate))
}

pub fn usable(rows: [Row]) -> Int { samples(rows, :usable) }

// This makes the night's rows, so a caller that has them already should use `usable`.
pub fn usable_in(night: Night) -> Int { usable(rows_of(night)) }

// The lines of the tally. Together they account for every minute in the ledger.
pub fn tally(rows: [Row]) -> List<(Fate, Int)> {
  claim result.size == 9
  claim every at, fate in Fate.all { result[at] == (fate, samples(rows, fate)) }
  claim result.sum(line => line.1) == rows.size * 28 * 8

  proof totals_add_up(rows)
  Fate.all.map(fate => (fate, samples(rows, fate)))
}

// A row for each minute so far.
pub fn rows_of(night: Night) -> List<Row> {
  claim result.size == night.minutes.size
  claim every at in 0..result.size {
    result[at].kept_channels == night.minutes[at].selection.channels().size and every pair: Pair {
      (result[at].fate(pair) == :usable) == is_usable(night, at, pair)
    }
  }

  // On the target, a pair is written off as excluded just when one of its own dishes was out.
  claim every at in 0..result.size {
    minute = night.minutes[at]
    every pair: Pair {
      (result[at].fate(pair) == :excluded)
        == (minute.activity == :on_target
          and not (minute.selection.has_dish(pair.first)
            and minute.selection.has_dish(pair.second)))
    }
  }

  // Each sample is counted under its own fate, and under no other.
  claim every at in 0..result.size { is_row_of(result[at], night, at) }

  // Judging a calibration is the slow part, so each is judged once and not once for every minute.
  judged = night.calibrations.map(made => Judged { made, good: made.good_dishes() })
  List.filled_by(night.minutes.size, at => row_at(night, at, judged))
}

// The dishes that had Unconfirmed data when the given minute began. It looks at just that visit, so
// it's much quicker than making the rows.
pub fn unconfirmed_dishes(night: Night, until: Int) -> List<Dish> {
  require until <= night.minutes.size
  claim if until == night.minutes.size {
    every dish: Dish { result.has(dish) == has_unconfirmed_data(night, dish) }
  }

  opening = night.calibrations.last_where(made => made.end <= until) else return []
  (good, visit) = (opening.good_dishes(), night.minutes[opening.end..until])
  waiting = pairs.filter(
    pair => good.has(pair.first)
      and good.has(pair.second)
      and visit.any(minute => collects(minute, pair))
  )

  prove every pair: Pair {
    if until == night.minutes.size { waiting.has(pair) == is_unconfirmed(night, pair) }
  } by {
    array.every_pair_is_listed_once(pair)
    only_the_last_visit_waits(night, pair)
  }

  Dish.all.filter(dish => waiting.any(pair => pair.contains(dish)))
}

fn collects(minute: Minute, pair: Pair) -> Bool {
  kept = minute.selection.channels()
  minute.activity == :on_target
    and minute.selection.has_pair(pair)
    and not kept.is_empty()
    and not kept.any(channel => minute.reading.is_noisy(channel))
}

type Judged { made: Calibration, good: List<Dish> }
  claim every dish: Dish { @good.has(dish) == @made.is_good_for(dish) }

fn Judged.is_good_for(self, pair: Pair) -> Bool { @good.has(pair.first) and @good.has(pair.second) }

fn row_at(night: Night, at: Int, judged: [Judged]) -> Row {
  proved require judged.size == night.calibrations.size
  proved require every i in 0..judged.size { judged[i].made == night.calibrations[i] }
  claim every pair: Pair { (result.fate(pair) == :usable) == is_usable(night, at, pair) }
  claim is_row_of(result, night, at)

  minute = night.minutes[at]
  before: read Judged? = judged.last_where(it => it.made.end <= at)
  after: read Judged? = judged.first_where(it => it.made.start > at)
  kept = minute.selection.channels()

  // The channels are added together, so interference in one of them drowns them all.
  is_swamped = kept.any(channel => minute.reading.is_noisy(channel))
  fates = pairs.map(pair => match minute.activity {
    :turning => Fate.turning
    :on_calibrator => :calibrating
    :on_target if not minute.selection.has_pair(pair) => :excluded
    :on_target if kept.is_empty() => :dropped
    :on_target if is_swamped => :swamped
    :on_target => fate_between(before, after, pair)
  })

  prove before.map(it => it.made) == night.calibrations.last_where(made => made.end <= at)
  prove after.map(it => it.made) == night.calibrations.first_where(made => made.start > at)
  prove every pair: Pair { pairs[pair.index()] == pair } by {
    array.every_pair_is_listed_once(pair)
  }

  prove kept.is_empty() == not channels.any(channel => minute.selection.has_channel(channel))
  prove is_swamped == channels.any(
    channel => minute.selection.has_channel(channel) and minute.reading.noise[channel] >= 30
  )

  // This step makes the proof quick and steady.
  prove every pair: Pair {
    fate_between(before, after, pair) == fate_by_calibrations(night, at, pair)
  }

  row = Row { fates, kept_channels: kept.size }
  proof row_counts_each_sample(row, night, at)
  row
}

fn fate_between(before: read Judged?, after: read Judged?, pair: Pair) -> Fate {
  opening = before else return :uncalibrated
  if not opening.is_good_for(pair) { return :uncalibrated }
  closing = after else return :waiting
  if not closing.is_good_for(pair) { return :uncalibrated }
  if closing.made.drift_since(opening.made, pair) > drift_limit { :drifted } else { :usable }
}
