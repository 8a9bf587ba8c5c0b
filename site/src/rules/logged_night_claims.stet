// What a log means, in terms of the night's own controls. The page runs none of this. It's kept
// apart from the code that it checks, so one slip can't change both.
part of logged_night

// The night at this minute, if these moves were made at their times. It's none if they couldn't be.
spec fn played(sky: Sky, entries: [Entry], now: Int) -> Night? {
  decreases max(now, 0) + entries.size
  claim if result is some(night) { night.now() == now }
  claim if result is not none {
    every entry in entries { 0 <= entry.at <= now }
  }

  claim if result is not none {
    every i in 1..entries.size { entries[i - 1].at <= entries[i].at }
  }

  if entries.last() is some(last) and last.at == now {
    return after_move(try played(sky, entries[..entries.size - 1], now), last.move)
  }

  if now > 0 {
    return a_minute_later(try played(sky, entries, now - 1), sky)
  }

  if now == 0 and entries.is_empty() { Night() } else { none }
}

fn a_minute_later(night: Night, sky: Sky) -> Night? {
  if not night.can_advance() { return none }
  var after = copy night
  after.advance(sky)
  after
}

fn after_move(night: Night, move: Move) -> Night? {
  if not move.is_possible(night) { return none }
  var after = copy night
  move.apply(edit after)
  after
}

fn with_dish_toggled(night: Night, dish: Dish) -> Night {
  var after = copy night
  after.toggle_dish(dish)
  after
}

fn with_channel_toggled(night: Night, channel: Channel) -> Night {
  var after = copy night
  after.toggle_channel(channel)
  after
}

spec fn LoggedNight.times_called_off(self) -> Int {
  @entries.count(entry => entry.move == :call_off)
}

// A log decides its night. So one that's reached again, by going back or from a file, is the same
// in everything that the tally and the advice are worked out from.
pub proof fn the_same_log_is_the_same_night(one: LoggedNight, other: LoggedNight) {
  require (one.program, one.seed) == (other.program, other.seed)
  require one.entries == other.entries and one.night.now() == other.night.now()
  claim one.night == other.night
}

// A log that can be played can be played as far as any moment in it.
proof fn played_in_part(sky: Sky, entries: [Entry], now: Int, count: Int, then: Int) {
  require played(sky, entries, now) is not none and 0 <= count <= entries.size
  require (if count == 0 { 0 } else { entries[count - 1].at }) <= then
  require then <= if count == entries.size { now } else { entries[count].at }
  decreases max(now, 0) + entries.size
  claim played(sky, entries[..count], then) is some(earlier)
    and played(sky, entries, now) is some(night)
    and night.follows(earlier)

  if count == entries.size and then == now { return }
  if entries.last() is some(last) and last.at == now {
    played_in_part(sky, entries[..entries.size - 1], now, count, then)
  } else {
    played_in_part(sky, entries, now - 1, count, then)
  }
}
