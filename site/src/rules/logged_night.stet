// A night, together with the log of the moves that made it.
import ./array { Channel, Dish }
import ./moves { Move }
import ./night { Night }
import ./observers { Observer }
import ./outcome { Outcome }
import ./programs { Program, Seed }
import ./sky { Sky }

pub type Mover = trainee | autopilot

// A move, and the minute in which it was made.
pub data Entry { at: Int, move: Move, by: Mover }

pub type LoggedNight {
  pub readonly program: Program,
  pub readonly seed: Seed,
  sky: Sky,
  pub readonly night: Night = Night(),
  pub readonly entries: List<Entry> = [],
  // What came of each acceptance, in order.
  pub readonly outcomes: List<Outcome> = [],
}

pub fn LoggedNight.new(program: Program, seed: Seed) -> LoggedNight {
  LoggedNight { program, seed, sky: Sky(program, seed) }
}

// Lets one minute pass, unless the night is over or a scan awaits its review.
pub fn LoggedNight.advance(edit self) { @night.advance(@sky) }

// Makes the move and logs it, unless it can't be made now or would change nothing.
pub fn LoggedNight.make(edit self, move: Move, by: Mover) {
  if not move.is_possible(@night) { return }
  @entries.push(Entry { at: @night.now(), move, by })
  if move == :accept { @outcomes.push(outcome.of_accepting(@night)) }
  move.apply(edit @night)
}

pub fn LoggedNight.toggle_dish(edit self, dish: Dish) {
  @make(moves.switch_of_dish(@night, dish), :trainee)
}

pub fn LoggedNight.toggle_channel(edit self, channel: Channel) {
  @make(moves.switch_of_channel(@night, channel), :trainee)
}

pub fn LoggedNight.take_advice(edit self, by: Mover) {
  for move in moves.suggested(@night) { @make(move, by) }
}

// Makes whatever moves the console would make at this moment.
pub fn LoggedNight.fly(edit self) {
  @take_advice(:autopilot)
  @make(:accept, :autopilot)
  if Observer.console.is_due(@night) { @make(:calibrate, :autopilot) }
}
