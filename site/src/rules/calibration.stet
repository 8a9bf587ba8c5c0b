// When a calibration is good, and when two of them are close enough to be joined.
import ./array { Channel, Dish, Pair, Selection, channels, pairs }
import ./instruments { Scan }

// A pair is steady if its phase wobbles by no more than this many degrees during a scan.
pub const wobble_limit = 25

// Each noisy channel that's left in adds this many degrees to every pair's wobble.
const wobble_from_interference = 40

// If a pair drifts by more than this many degrees between two calibrations, nobody can say what its
// phase was in between.
pub const drift_limit = 60

// A scan, and the dishes and channels that it was solved with. It fills the minutes start..end.
pub data Calibration { start: Int, end: Int, scan: Scan, selection: Selection }

// The channels that had interference during the scan and were left in.
pub fn Calibration.noisy_channels(self) -> List<Channel> {
  channels.filter(channel => @scan.had_interference[channel] and @selection.has_channel(channel))
}

pub fn Calibration.wobble(self, pair: Pair) -> Int {
  Int(@scan.wobbles[pair.index()]) + wobble_from_interference * @noisy_channels().size
}

pub fn Calibration.is_steady(self, pair: Pair) -> Bool {
  claim result == (@scan.wobbles[pair.index()] <= 25 and was_quiet(self))

  @wobble(pair) <= wobble_limit
}

// A dish's error is solved from all the pairs that it's in, so each of them has to be steady. That
// is how one unstable dish, if it's left in, spoils the calibration of the rest.
pub fn Calibration.is_good_for(self, dish: Dish) -> Bool {
  claim result == is_good(self, dish)

  pairs.any(pair => @solves(dish, pair))
    and pairs.all(pair => not @solves(dish, pair) or @is_steady(pair))
    and channels.any(channel => @selection.has_channel(channel))
}

// The rule for a good calibration, as the README gives it. It takes no limit and no judgment from
// the code above, so a slip there can't change it too.
pub spec fn is_good(made: Calibration, dish: Dish) -> Bool {
  in_use = made.selection
  in_use.has_dish(dish)
    and (any partner: Dish { partner != dish and in_use.has_dish(partner) })
    and (any channel: Channel { in_use.has_channel(channel) })
    and was_quiet(made)
    and every pair: Pair {
      is_own = pair.first == dish or pair.second == dish
      if is_own and in_use.has_dish(pair.first) and in_use.has_dish(pair.second) {
        made.scan.wobbles[pair.index()] <= 25
      }
    }
}

spec fn was_quiet(made: Calibration) -> Bool {
  every channel: Channel {
    not (made.selection.has_channel(channel) and made.scan.had_interference[channel])
  }
}

pub fn Calibration.is_good_for_both(self, pair: Pair) -> Bool {
  claim result == (is_good(self, pair.first) and is_good(self, pair.second))

  @is_good_for(pair.first) and @is_good_for(pair.second)
}

// Whether there are dishes in use, and it's good for each of them.
pub fn Calibration.is_good_for_all(self) -> Bool {
  claim result
    == ((any dish: Dish { @selection.has_dish(dish) }) and every dish: Dish {
      if @selection.has_dish(dish) { is_good(self, dish) }
    })

  in_use = @selection.dishes()
  not in_use.is_empty() and in_use.all(dish => @is_good_for(dish))
}

// Whether the pair has a part in solving for the dish's error.
fn Calibration.solves(self, dish: Dish, pair: Pair) -> Bool {
  pair.contains(dish) and @selection.has_pair(pair)
}

pub fn Calibration.good_dishes(self) -> List<Dish> {
  claim every dish: Dish { result.has(dish) == @is_good_for(dish) }

  Dish.all.filter(dish => @is_good_for(dish))
}

pub fn Calibration.drift_since(self, earlier: Calibration, pair: Pair) -> Int {
  @scan.shift_since(earlier.scan, pair).abs()
}

// Each dish's share of the drift, in degrees. This is the least-squares answer to all the pairs
// that are in use, measured from the average of their dishes.
pub fn Calibration.error_since(self, earlier: Calibration, dish: Dish) -> F64 {
  var total = 0, dishes = 1
  for pair in @selection.pairs() {
    if not pair.contains(dish) { continue }
    shift = @scan.shift_since(earlier.scan, pair)
    total += if dish == pair.second { shift } else { -shift }
    dishes += 1
  }

  F64(total) / F64(dishes)
}

// A calibration in which nothing is wrong isn't refused. No other claim ties `is_steady`, which
// colors the map and which the advice is proved by, to `is_good_for`, which the tally goes by.
pub proof fn a_steady_calibration_is_good(calibration: Calibration, pair: Pair, kept: Channel) {
  require calibration.selection.has_pair(pair) and calibration.selection.has_channel(kept)
  require pairs.all(
    other => not calibration.selection.has_pair(other) or calibration.is_steady(other)
  )
  claim calibration.is_good_for(pair.first) and calibration.is_good_for(pair.second)
}

// A dish answers only for its own pairs, however much two other dishes shake against each other.
pub proof fn a_dish_is_judged_by_its_own_pairs(one: Calibration, other: Calibration, dish: Dish) {
  require one.selection == other.selection
  require one.scan.had_interference == other.scan.had_interference
  require every pair: Pair {
    if pair.first == dish or pair.second == dish {
      one.scan.wobbles[pair.index()] == other.scan.wobbles[pair.index()]
    }
  }

  claim one.is_good_for(dish) == other.is_good_for(dish)
}

// Excluding a dish never costs a pair that doesn't contain it its good calibration.
pub proof fn excluding_spares_other_pairs(
  with_dish: Calibration,
  without: Calibration,
  dish: Dish,
  pair: Pair,
) {
  require without.scan == with_dish.scan and not pair.contains(dish)
  require every channel: Channel {
    without.selection.has_channel(channel) == with_dish.selection.has_channel(channel)
  }

  require every other: Dish {
    without.selection.has_dish(other) == (with_dish.selection.has_dish(other) and other != dish)
  }

  claim if with_dish.is_good_for(pair.first) and with_dish.is_good_for(pair.second) {
    without.is_good_for(pair.first) and without.is_good_for(pair.second)
  }
}
