// A night, together with the log of the moves that made it.
import ./array { Channel, Dish }
import ./ledger
import ./moves { Move }
import ./night { Night }
import ./observers { Observer }
import ./outcome { Outcome }
import ./programs { Program, Seed }
import ./sky { Sky }

pub type Mover = trainee | autopilot

// A move, and the minute in which it was made.
pub data Entry { at: Int, move: Move, by: Mover }

// Only a fresh night can set a record. An opened one is still just as its file had it.
pub type Standing = fresh | opened | practice

pub type LoggedNight {
  pub readonly program: Program,
  pub readonly seed: Seed,
  sky: Sky,
  pub readonly night: Night = Night(),
  pub readonly entries: List<Entry> = [],
  // What came of each acceptance, in order.
  pub readonly outcomes: List<Outcome> = [],
  pub readonly standing: Standing = :fresh,
  // The usable samples of its first dawn, once it has been gone back from.
  pub readonly first_try: Int? = none,
}

pub fn LoggedNight.new(program: Program, seed: Seed) -> LoggedNight {
  LoggedNight { program, seed, sky: Sky(program, seed) }
}

// Lets one minute pass, unless the night is over or a scan awaits its review.
pub fn LoggedNight.advance(edit self) {
  if not @night.can_advance() { return }
  if @standing == :opened { @standing = :practice }
  @night.advance(@sky)
}

// Lets time pass until the given minute, or for as long as it can.
pub fn LoggedNight.advance_to(edit self, minute: Int) {
  while @night.now() < minute and @night.can_advance() { @advance() }
}

// Makes the move and logs it, unless it can't be made now or would change nothing.
pub fn LoggedNight.make(edit self, move: Move, by: Mover) {
  if not move.is_possible(@night) { return }
  if @standing == :opened { @standing = :practice }
  @entries.push(Entry { at: @night.now(), move, by })
  if move == :accept { @outcomes.push(outcome.of_accepting(@night)) }
  move.apply(edit @night)
}

pub fn LoggedNight.toggle_dish(edit self, dish: Dish) {
  @make(moves.switch_of_dish(@night, dish), :trainee)
}

pub fn LoggedNight.toggle_channel(edit self, channel: Channel) {
  @make(moves.switch_of_channel(@night, channel), :trainee)
}

pub fn LoggedNight.take_advice(edit self, by: Mover) {
  for move in moves.suggested(@night) { @make(move, by) }
}

// Makes whatever moves the console would make at this moment.
pub fn LoggedNight.fly(edit self) {
  @take_advice(:autopilot)
  @make(:accept, :autopilot)
  if Observer.console.is_due(@night) { @make(:calibrate, :autopilot) }
}

// Says that the moves so far came from a file.
pub fn LoggedNight.mark_as_opened(edit self, is_practice: Bool) {
  if @standing == :fresh {
    @standing = if is_practice { :practice } else { :opened }
  }
}

// Returns to just before the move at this place in the log, by playing the night again up to there.
pub fn LoggedNight.go_back(edit self, index: Int) {
  require 0 <= index < @entries.size

  var again = LoggedNight(@program, @seed)
  for entry in @entries[..index] {
    again.advance_to(entry.at)
    again.make(entry.move, entry.by)
  }

  again.advance_to(@entries[index].at)
  if @night.is_over() and @first_try is none {
    @first_try = ledger.samples(ledger.rows_of(@night), :usable)
  }

  self = LoggedNight { ..again, standing: :practice, first_try: @first_try }
}
