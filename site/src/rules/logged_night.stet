// A night, together with the log of the moves that made it.
import ./array { Channel, Dish }
import ./diagnosis
import ./ledger
import ./moves { Move }
import ./night { Night }
import ./observers { Observer }
import ./outcome { Outcome }
import ./programs { Program, Seed }
import ./sky { Sky }

part logged_night_claims

pub type Mover = trainee | autopilot

// A move, and the minute in which it was made.
pub data Entry { at: Int, move: Move, by: Mover }

// Whether a night counts or is practice. Only a fresh one can set a record. An opened one is still
// just as its file had it.
pub type Standing = fresh | opened | practice

pub type LoggedNight {
  pub readonly program: Program,
  pub readonly seed: Seed,
  sky: Sky,
  pub readonly night: Night = Night(),
  pub readonly entries: List<Entry> = [],
  // What came of each acceptance, in order.
  pub readonly outcomes: List<Outcome> = [],
  pub readonly standing: Standing = :fresh,
  // The usable samples of its first dawn, once it has been gone back from.
  pub readonly first_try: Int? = none,
}
  // The night is just what the controls give, if the logged moves are made at their times.
  claim played(@sky, @entries, @night.now()) == some(@night)
  claim identical(@sky, Sky(@program, @seed)) and @night.is_under(@sky)
  claim @outcomes.size == @night.calibrations.size
  claim @outcomes.size == @entries.count(entry => entry.move == :accept)
  claim every method { (@program, @seed) == old (@program, @seed) }
  // Short of going back, the past never changes.
  claim every method except [go_back] {
    @night.follows(old @night)
      and @entries.starts_with(old @entries)
      and @outcomes.starts_with(old @outcomes)
      and @first_try == old @first_try
  }
  // Practice stays practice, and an opened night becomes practice as soon as it's played on.
  claim every method except [go_back] {
    match old @standing {
      :fresh => true
      :opened => @standing
        == if (@entries, @night.now()) == old (@entries, @night.now()) {
          :opened
        } else {
          :practice
        }
      :practice => @standing == :practice
    }
  }
  claim every method except [go_back, mark_as_opened] {
    if old @standing == :fresh { @standing == :fresh }
  }

pub fn LoggedNight.new(program: Program, seed: Seed) -> LoggedNight {
  LoggedNight { program, seed, sky: Sky(program, seed) }
}

// Lets one minute pass, unless the night is over or a scan awaits its review.
pub fn LoggedNight.advance(edit self) {
  claim @night.now() == old @night.now() + if (old @night).can_advance() { 1 } else { 0 }
  claim @entries == old @entries

  if not @night.can_advance() { return }
  if @standing == :opened { @standing = :practice }
  @night.advance(@sky)
}

// Lets time pass until the given minute, or for as long as it can.
pub fn LoggedNight.advance_to(edit self, minute: Int) {
  claim @entries == old @entries
  claim if old @night.now() <= minute and played(@sky, @entries, minute) is not none {
    @night.now() == minute
  }

  while @night.now() < minute and @night.can_advance() { @advance() }

  prove if @night.now() < minute { played(@sky, @entries, minute) is none } by {
    if played(@sky, @entries, minute) is not none {
      played_in_part(@sky, @entries, minute, @entries.size, @night.now() + 1)
    }
  }
}

// Makes the move and logs it, unless it can't be made now or would change nothing.
pub fn LoggedNight.make(edit self, move: Move, by: Mover) {
  claim @night.now() == old @night.now()
  claim if move.is_possible(old @night) {
    @entries == old @entries + [Entry { at: @night.now(), move, by }]
  } else {
    identical(self, old self)
  }

  // No order, calling off or acceptance that the night would take is turned away.
  claim if move == :calibrate and (old @night).can_calibrate() { @night.stage == :leaving(0) }
  claim if move == :call_off and (old @night).can_call_off() { not @night.can_call_off() }
  claim if move == :accept and old @night.stage is :reviewing(_) { @night.stage == :returning(0) }

  // A switch sets its own dish or channel, and no other.
  claim if move is not :calibrate | :call_off | :accept { @night.stage == old @night.stage }
  claim if not (old @night).is_over() {
    every dish: Dish {
      @night.selection.has_dish(dish)
        == (move == :include(dish)
          or (move != :exclude(dish) and (old @night).selection.has_dish(dish)))
    }
  }

  claim if not (old @night).is_over() {
    every channel: Channel {
      @night.selection.has_channel(channel)
        == (move == :restore(channel)
          or (move != :drop(channel) and (old @night).selection.has_channel(channel)))
    }
  }

  if not move.is_possible(@night) { return }
  if @standing == :opened { @standing = :practice }
  @entries.push(Entry { at: @night.now(), move, by })
  if move == :accept { @outcomes.push(outcome.of_accepting(@night)) }
  move.apply(edit @night)
}

pub fn LoggedNight.toggle_dish(edit self, dish: Dish) {
  claim identical(@night, with_dish_toggled(old @night, dish))

  @make(moves.switch_of_dish(@night, dish), :trainee)
}

pub fn LoggedNight.toggle_channel(edit self, channel: Channel) {
  claim identical(@night, with_channel_toggled(old @night, channel))

  @make(moves.switch_of_channel(@night, channel), :trainee)
}

pub fn LoggedNight.take_advice(edit self, by: Mover) {
  spec was = old @night
  spec advised = diagnosis.recommended(was)
  claim if not was.is_over() {
    (every dish: Dish { @night.selection.has_dish(dish) == advised.has_dish(dish) })
      and every channel: Channel {
        @night.selection.has_channel(channel) == advised.has_channel(channel)
      }
  }

  claim @times_called_off() == (old self).times_called_off()

  switches = moves.suggested(@night)
  for at, move in switches {
    invariant @night.stage == was.stage and @night.now() == was.now()
    invariant if not was.is_over() {
      every i in 0..at { not switches[i].is_possible(@night) }
    }

    invariant every dish: Dish {
      @night.selection.has_dish(dish) == was.selection.has_dish(dish)
        or @night.selection.has_dish(dish) == advised.has_dish(dish)
    }

    invariant every channel: Channel {
      @night.selection.has_channel(channel) == was.selection.has_channel(channel)
        or @night.selection.has_channel(channel) == advised.has_channel(channel)
    }

    @make(move, by)
  }
}

// Makes whatever moves the console would make at this moment.
pub fn LoggedNight.fly(edit self) {
  claim @times_called_off() == (old self).times_called_off()

  @take_advice(:autopilot)
  @make(:accept, :autopilot)
  if Observer.console.is_due(@night) { @make(:calibrate, :autopilot) }
}

// Says that the moves so far came from a file.
pub fn LoggedNight.mark_as_opened(edit self, is_practice: Bool) {
  claim @standing != :fresh

  if @standing == :fresh {
    @standing = if is_practice { :practice } else { :opened }
  }
}

// Returns to just before the move at this place in the log, by playing the night again up to there.
pub fn LoggedNight.go_back(edit self, index: Int) {
  require 0 <= index < @entries.size
  claim @entries == old @entries[..index] and @night.now() == old @entries[index].at
  claim @standing == :practice

  // What was measured and accepted before that move is just as it was.
  claim (old @night).follows(@night)
  claim @first_try
    == if old @first_try is none and (old @night).is_over() {
      ledger.samples(ledger.rows_of(old @night), :usable)
    } else {
      old @first_try
    }

  var again = LoggedNight(@program, @seed)
  for count, entry in @entries[..index] {
    invariant (again.program, again.seed) == (@program, @seed)
      and again.entries == @entries[..count]
    invariant again.night.now() == if count == 0 { 0 } else { @entries[count - 1].at }

    proof played_in_part(@sky, @entries, @night.now(), count, entry.at)
    proof played_in_part(@sky, @entries, @night.now(), count + 1, entry.at)
    again.advance_to(entry.at)
    again.make(entry.move, entry.by)
  }

  proof played_in_part(@sky, @entries, @night.now(), index, @entries[index].at)
  again.advance_to(@entries[index].at)
  if @night.is_over() and @first_try is none { @first_try = ledger.usable_in(@night) }

  self = LoggedNight { ..again, standing: :practice, first_try: @first_try }
}
