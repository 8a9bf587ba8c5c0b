// The steps by which the ledger's claims are proved.
part of ledger

// A row keeps one fate for a pair, and that's enough to count the samples in all of its channels.
proof fn row_counts_each_sample(row: Row, night: Night, at: Int) {
  require 0 <= at < night.minutes.size

  spec in_use = night.minutes[at].selection

  require row.kept_channels == channels.count(channel => in_use.has_channel(channel))
  require every pair: Pair {
    every channel: Channel {
      own = row.fate(pair)
      is_dropped =
        not in_use.has_channel(channel) and own is not :turning | :calibrating | :excluded
      fate_of(night, at, pair, channel) == if is_dropped { :dropped } else { own }
    }
  }

  claim is_row_of(row, night, at)
}

proof fn totals_add_up(rows: [Row]) {
  claim Fate.all.sum(fate => total(rows, fate)) == rows.size * 224

  prove every pair in pairs {
    Fate.all.sum(fate => pair_total(rows, pair, fate)) == rows.size * 8
  } by {
    pair_totals_add_up(rows, pair)
  }

  sum_by_rows_or_columns(
    Fate.all,
    pairs,
    (fate, pair) => pair_total(rows, pair, fate),
    fate => total(rows, fate),
    _ => rows.size * 8,
  )
}

proof fn pair_totals_add_up(rows: [Row], pair: Pair) {
  claim Fate.all.sum(fate => pair_total(rows, pair, fate)) == rows.size * 8

  sum_by_rows_or_columns(
    Fate.all,
    rows,
    (fate, row) => row.samples(pair, fate),
    fate => pair_total(rows, pair, fate),
    _ => 8,
  )
}

proof fn usable_fate_is_the_rule(night: Night, pair: Pair) {
  claim count_of(night, pair, :usable) == usable_count_of(night, pair)

  prove every at in 0..night.minutes.size {
    every channel: Channel {
      (fate_of(night, at, pair, channel) == :usable)
        == (is_usable(night, at, pair) and night.minutes[at].selection.has_channel(channel))
    }
  }
}

proof fn usable_count_never_falls(earlier: Night, later: Night, pair: Pair) {
  require later.follows(earlier)
  claim count_of(earlier, pair, :usable) <= count_of(later, pair, :usable)

  spec then = earlier.minutes.size
  spec now = later.minutes.size
  prove every at in 0..then {
    count_in_minute(earlier, at, pair, :usable) <= count_in_minute(later, at, pair, :usable)
  } by {
    prove every channel: Channel {
      if fate_of(earlier, at, pair, channel) == :usable {
        fate_of(later, at, pair, channel) == :usable
      }
    } by {
      // This is why no sample leaves the count.
      a_settled_fate_is_final(earlier, later, at, pair, channel)
    }
  }

  sum_le(
    range_list(0, then),
    at => count_in_minute(earlier, at, pair, :usable),
    at => count_in_minute(later, at, pair, :usable),
  )
  range_list_join(0, then, now)
}

proof fn only_the_last_visit_waits(night: Night, pair: Pair) {
  require not night.calibrations.is_empty()

  spec last = night.calibrations[night.calibrations.size - 1]
  claim is_unconfirmed(night, pair)
    == (last.is_good_for_both(pair)
      and night.minutes[last.end..].any(minute => collects(minute, pair)))

  prove every at in 0..night.minutes.size {
    (any channel: Channel { fate_of(night, at, pair, channel) == :waiting })
      == (last.end <= at and last.is_good_for_both(pair) and collects(night.minutes[at], pair))
  } by {
    prove if night.minutes[at].activity == :on_target {
      (fate_by_calibrations(night, at, pair) == :waiting)
        == (last.end <= at and last.is_good_for_both(pair))
    }
  }
}
