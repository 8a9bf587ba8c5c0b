// Which dishes and channels the console would discard. It goes by measurements alone.
import ./array { Channel, Dish, Pair, Selection, channels, pairs }
import ./calibration { Calibration, wobble_limit }
import ./instruments { Scan }
import ./ledger
import ./night { Night }

part proofs/diagnosis

// Some transmitters come and go, so a channel has to be quiet this long before it's trusted again.
pub const quiet_minutes = 5

fn is_shaky(scan: Scan, pair: Pair) -> Bool {
  claim result == (scan.wobbles[pair.index()] > 25)

  scan.wobbles[pair.index()] > wobble_limit
}

pub fn shaky_pair_count(scan: Scan, dish: Dish) -> Int {
  pairs.count(pair => pair.contains(dish) and is_shaky(scan, pair))
}

// One pair can't say which of its dishes is at fault, but all the pairs can: an unstable dish
// shakes against everyone, and its partners shake only against it.
fn blame(scan: Scan, dish: Dish) -> (Int, Int) {
  own_pairs = pairs.filter(pair => pair.contains(dish))
  (shaky_pair_count(scan, dish), own_pairs.sum(pair => Int(scan.wobbles[pair.index()])))
}

// The dishes to exclude so that every pair that's left is steady, given those that have Unconfirmed
// data.
fn unstable_dishes(scan: Scan, unconfirmed: [Dish]) -> List<Dish> {
  claim every pair in pairs {
    if is_shaky(scan, pair) { result.has(pair.first) or result.has(pair.second) }
  }

  // No dish is given up for nothing: each is unsteady against one that's kept.
  claim every dish in result {
    any other: Dish { not result.has(other) and shake_together(scan, dish, other) }
  }

  // Nor is one with Unconfirmed data given up where one other, with none, would do instead.
  claim every dish in result {
    every spare: Dish {
      if unconfirmed.has(dish) and not unconfirmed.has(spare) {
        any other: Dish {
          other != spare and not result.has(other) and shake_together(scan, dish, other)
        }
      }
    }
  }

  claim terminates

  // The steadiest dishes get the first places, so of two that shake together the worse one goes.
  ranked = Dish.all.sorted_by(dish => blame(scan, dish))

  var kept = List<Dish>()
  loop {
    // Each turn keeps one more dish that has data to lose, or else just one more dish.
    decreases room_left(kept, unconfirmed)
    invariant every one in kept {
      every other in kept { not shake_together(scan, one, other) }
    }

    left = ranked.filter(dish => not kept.has(dish))
    next = left.first_where(dish => not kept.any(other => shake_together(scan, dish, other)))
      else left.first_where(dish => outranks_its_rival(scan, dish, kept, unconfirmed))
      else break
    spec was = kept
    kept = kept.filter(other => not shake_together(scan, next, other)) + [next]
    proof room_shrinks(was, kept, next, unconfirmed)
  }

  unstable = Dish.all.filter(dish => not kept.has(dish))

  // These steps name the partners, which makes the proof quick.
  prove every dish in unstable { not outranks_its_rival(scan, dish, kept, unconfirmed) }

  prove every dish in unstable {
    every spare: Dish {
      if unconfirmed.has(dish) and not unconfirmed.has(spare) {
        kept.first_where(other => other != spare and shake_together(scan, dish, other))
            is some(other)
          and not unstable.has(other)
      }
    }
  }

  prove every dish in unstable {
    kept.first_where(other => shake_together(scan, dish, other)) is some(other)
      and not unstable.has(other)
  }

  unstable
}

// Whether the dish has data to lose, and is kept out by just one dish, which has none.
fn outranks_its_rival(scan: Scan, dish: Dish, kept: [Dish], unconfirmed: [Dish]) -> Bool {
  unconfirmed.has(dish)
    and Dish.all.any(
      rival => not unconfirmed.has(rival)
        and kept.all(other => other == rival or not shake_together(scan, dish, other))
    )
}

// The dishes that the console would have left out of this one of the night's calibrations.
pub fn would_have_excluded(night: Night, made: Calibration) -> List<Dish> {
  unstable_dishes(made.scan, ledger.unconfirmed_dishes(night, made.start))
}

fn shake_together(scan: Scan, one: Dish, other: Dish) -> Bool {
  claim result == any pair: Pair {
    is_shaky(scan, pair)
      and ((pair.first, pair.second) == (one, other) or (pair.first, pair.second) == (other, one))
  }

  Pair.between(one, other) is some(pair) and is_shaky(scan, pair)
}

// Whether the channel has had interference lately, or in the scan that's under review.
pub fn is_suspect(night: Night, channel: Channel) -> Bool {
  spec now = night.minutes.size
  spec is_in_scan = night.stage is :reviewing(scan) and scan.had_interference[channel]
  claim result
    == (is_in_scan
      or any at in max(now - 5, 0)..now { night.minutes[at].reading.noise[channel] >= 30 })

  if night.stage is :reviewing(scan) and scan.had_interference[channel] { return true }
  was_noisy_before(night, night.now(), channel)
}

// Whether the channel hadn't yet been quiet for long enough when the given minute began.
pub fn was_noisy_before(night: Night, at: Int, channel: Channel) -> Bool {
  night.minutes[..at].last_items(quiet_minutes).any(minute => minute.reading.is_noisy(channel))
}

// What the console would have in use now. Only a scan says anything about the dishes, so outside a
// review it leaves them as they are.
pub fn recommended(night: Night) -> Selection {
  claim every channel: Channel {
    result.has_channel(channel) == not is_suspect(night, channel)
  }

  claim every dish: Dish {
    result.has_dish(dish) == match night.stage {
      :reviewing(scan) =>
        not unstable_dishes(scan, ledger.unconfirmed_dishes(night, night.now())).has(dish)
      else => night.selection.has_dish(dish)
    }
  }

  var selection = copy night.selection
  if night.stage is :reviewing(scan) {
    selection = Selection()
    unconfirmed = ledger.unconfirmed_dishes(night, night.now())
    for dish in unstable_dishes(scan, unconfirmed) { selection.exclude(dish) }
  }

  for channel in channels {
    selection.set_channel(channel, not is_suspect(night, channel))
  }

  selection
}

// Whoever takes the console's advice in a review is left with no unsteady pair.
pub proof fn advice_steadies_every_pair(night: Night, pair: Pair) {
  claim if night.draft() is some(draft) {
    advised = Calibration { ..draft, selection: recommended(night) }
    not advised.selection.has_pair(pair) or advised.is_steady(pair)
  }

  array.every_pair_is_listed_once(pair)
}

// The advice never spoils a dish's Unconfirmed data if leaving out one other dish, which has none,
// would do instead. Without that other dish, it would still be unsteady against one that's kept.
pub proof fn advice_spares_unconfirmed_data(night: Night, dish: Dish, other: Dish) {
  require ledger.has_unconfirmed_data(night, dish) and not ledger.has_unconfirmed_data(night, other)

  spec advised = recommended(night)
  claim if night.stage is :reviewing(scan) and not advised.has_dish(dish) {
    any kept: Dish {
      kept != other and advised.has_dish(kept) and shake_together(scan, dish, kept)
    }
  }
}
