// What the ledger has to say, worked out a sample at a time, and what follows from that. None of
// this is built. It's kept apart from the code that it checks, so one slip can't change both.
part of ledger

// The rule for usable data, as the README gives it.
spec fn is_usable(night: Night, at: Int, pair: Pair) -> Bool {
  minute = night.minutes[at]
  before = night.calibrations.last_where(made => made.end <= at) else return false
  after = night.calibrations.first_where(made => made.start > at) else return false
  minute.activity == :on_target
    and minute.selection.has_dish(pair.first)
    and minute.selection.has_dish(pair.second)
    and before.is_good_for(pair.first)
    and before.is_good_for(pair.second)
    and after.is_good_for(pair.first)
    and after.is_good_for(pair.second)
    and -60 <= Int(after.scan.phases[pair.index()]) - Int(before.scan.phases[pair.index()]) <= 60
    and channels.any(channel => minute.selection.has_channel(channel))
    and channels.all(
      channel => not minute.selection.has_channel(channel) or minute.reading.noise[channel] < 30
    )
}

// What became of one sample. The first reason that applies is the one that counts.
spec fn fate_of(night: Night, at: Int, pair: Pair, channel: Channel) -> Fate {
  require 0 <= at < night.minutes.size

  minute = night.minutes[at]
  in_use = minute.selection
  if minute.activity == :turning { return :turning }
  if minute.activity == :on_calibrator { return :calibrating }
  if not (in_use.has_dish(pair.first) and in_use.has_dish(pair.second)) { return :excluded }
  if not in_use.has_channel(channel) { return :dropped }
  if channels.any(other => in_use.has_channel(other) and minute.reading.noise[other] >= 30) {
    return :swamped
  }

  fate_by_calibrations(night, at, pair)
}

spec fn fate_by_calibrations(night: Night, at: Int, pair: Pair) -> Fate {
  before = night.calibrations.last_where(made => made.end <= at) else return :uncalibrated
  if not (is_good(before, pair.first) and is_good(before, pair.second)) { return :uncalibrated }
  after = night.calibrations.first_where(made => made.start > at) else return :waiting
  if not (is_good(after, pair.first) and is_good(after, pair.second)) { return :uncalibrated }
  shift = Int(after.scan.phases[pair.index()]) - Int(before.scan.phases[pair.index()])
  if -60 <= shift <= 60 { :usable } else { :drifted }
}

// Whether the tally has any of the dish's data under "Unconfirmed".
pub spec fn has_unconfirmed_data(night: Night, dish: Dish) -> Bool {
  any pair: Pair { pair.contains(dish) and is_unconfirmed(night, pair) }
}

spec fn is_unconfirmed(night: Night, pair: Pair) -> Bool {
  any at in 0..night.minutes.size {
    any channel: Channel { fate_of(night, at, pair, channel) == :waiting }
  }
}

spec fn count_in_minute(night: Night, at: Int, pair: Pair, fate: Fate) -> Int {
  require 0 <= at < night.minutes.size

  channels.count(channel => fate_of(night, at, pair, channel) == fate)
}

spec fn is_row_of(row: Row, night: Night, at: Int) -> Bool {
  every pair: Pair {
    every fate: Fate {
      row.samples(pair, fate) == count_in_minute(night, at, pair, fate)
    }
  }
}

// No sample is lost from the tally, and none is counted twice.
pub proof fn each_sample_has_one_fate(row: Row, pair: Pair) {
  claim Fate.all.sum(fate => row.samples(pair, fate)) == channel_count
  claim every fate: Fate { row.samples(pair, fate) >= 0 }
}

// Nobody is handed data that has no good calibration of both dishes on one side of it, or that was
// taken while the dishes were turning. The exact claims go by `is_usable` and `fate_of`. This uses
// neither, so a change that loosened the rule and the code together would still be refused.
pub proof fn usable_data_can_be_trusted(night: Night, at: Int, pair: Pair) {
  require 0 <= at < night.minutes.size

  spec is_counted = rows_of(night)[at].samples(pair, :usable) > 0
  claim if is_counted { night.minutes[at].activity == :on_target }
  claim if is_counted {
    any made in night.calibrations {
      made.end <= at and made.is_good_for(pair.first) and made.is_good_for(pair.second)
    }
  }

  claim if is_counted {
    any made in night.calibrations {
      at < made.start and made.is_good_for(pair.first) and made.is_good_for(pair.second)
    }
  }
}

// The tally's sums, in a proof's numbers, which can't overflow.
spec fn pair_total(rows: [Row], pair: Pair, fate: Fate) -> Int {
  rows.sum(row => row.samples(pair, fate))
}

spec fn total(rows: [Row], fate: Fate) -> Int { pairs.sum(pair => pair_total(rows, pair, fate)) }

// Goes through the pair's samples one at a time, and counts those that met the fate.
spec fn count_of(night: Night, pair: Pair, fate: Fate) -> Int {
  range_list(0, night.minutes.size).sum(at => count_in_minute(night, at, pair, fate))
}

spec fn usable_count_of(night: Night, pair: Pair) -> Int {
  range_list(0, night.minutes.size).sum(
    at => channels.count(
      channel => is_usable(night, at, pair) and night.minutes[at].selection.has_channel(channel)
    )
  )
}

// Each line of the tally is the number of samples that met its fate, for one pair and for them all.
pub proof fn each_line_counts_its_samples(night: Night, fate: Fate) {
  spec rows = rows_of(night)
  claim every pair: Pair {
    samples_of_pair(rows, pair, fate) == count_of(night, pair, fate)
  }

  claim samples(rows, fate) == pairs.sum(pair => count_of(night, pair, fate))

  prove every pair: Pair { pair_total(rows, pair, fate) == count_of(night, pair, fate) }

  sum_same(pairs, pair => pair_total(rows, pair, fate), pair => count_of(night, pair, fate))
}

// "Usable" is the samples in kept channels that meet the rule for usable data, and no others.
pub proof fn the_usable_line_is_the_usable_samples(night: Night) {
  claim samples(rows_of(night), :usable) == pairs.sum(pair => usable_count_of(night, pair))

  each_line_counts_its_samples(night, :usable)
  prove every pair: Pair {
    count_of(night, pair, :usable) == usable_count_of(night, pair)
  } by {
    usable_fate_is_the_rule(night, pair)
  }

  sum_same(pairs, pair => count_of(night, pair, :usable), pair => usable_count_of(night, pair))
}

// The two calibrations that decide a minute are the ones next to each other in time on either side
// of it. Good ones that lie beyond a bad one don't help.
pub proof fn only_the_neighbors_count(night: Night, next: Int, at: Int, pair: Pair) {
  require 1 <= next < night.calibrations.size

  spec before = night.calibrations[next - 1]
  spec after = night.calibrations[next]

  require before.end <= at < after.start

  claim night.calibrations.last_where(made => made.end <= at) == before
  claim night.calibrations.first_where(made => made.start > at) == after
  claim if rows_of(night)[at].samples(pair, :usable) > 0 {
    is_good(before, pair.first)
      and is_good(before, pair.second)
      and is_good(after, pair.first)
      and is_good(after, pair.second)
  }
}

// Banked data stays banked, and lost data stays lost. Only what's unconfirmed has a fate to come.
pub proof fn a_settled_fate_is_final(
  earlier: Night,
  later: Night,
  at: Int,
  pair: Pair,
  channel: Channel,
) {
  require later.follows(earlier) and 0 <= at < earlier.minutes.size

  spec was = fate_of(earlier, at, pair, channel)
  claim was == :waiting or fate_of(later, at, pair, channel) == was

  // A later calibration never comes between a minute and the neighbors that it already has.
  prove later.calibrations.last_where(made => made.end <= at)
    == earlier.calibrations.last_where(made => made.end <= at)

  // That goes for the one after it too, if there is one.
  prove if earlier.calibrations.first_where(made => made.start > at) is some(after) {
    later.calibrations.first_where(made => made.start > at) == after
  }
}

// Only a new calibration changes a fate, and one that's called off never makes one. So from before
// its order until after the dishes are back, nothing is banked and nothing is spoiled.
pub proof fn no_fate_changes_without_a_calibration(earlier: Night, later: Night) {
  require later.follows(earlier) and later.calibrations == earlier.calibrations
  claim every at in 0..earlier.minutes.size {
    every pair: Pair {
      every channel: Channel {
        fate_of(later, at, pair, channel) == fate_of(earlier, at, pair, channel)
      }
    }
  }
}

// Whatever the trainee does next, the "Usable" figure never goes down.
pub proof fn the_usable_line_never_falls(earlier: Night, later: Night) {
  require later.follows(earlier)
  claim samples(rows_of(earlier), :usable) <= samples(rows_of(later), :usable)

  each_line_counts_its_samples(earlier, :usable)
  each_line_counts_its_samples(later, :usable)
  prove every pair: Pair {
    count_of(earlier, pair, :usable) <= count_of(later, pair, :usable)
  } by {
    usable_count_never_falls(earlier, later, pair)
  }

  sum_le(pairs, pair => count_of(earlier, pair, :usable), pair => count_of(later, pair, :usable))
}
