// A night's log as plain text, in the format that README.md gives.
import ./rules/array { Dish, channel_name, channels }
import ./rules/logged_night { LoggedNight, Mover }
import ./rules/moves { Move }
import ./rules/night { Night, last_call }
import ./rules/programs { Program, Seed, clock_time, last_seed, night_minutes }

const heading = "Dishes log 1"

// A larger file isn't read, since one that's chosen by mistake could bring the page down.
pub const max_megabytes = 1

fn spelling(move: Move) -> Text {
  match move {
    :calibrate => "calibrate"
    :call_off => "cancel"
    :accept => "accept"
    :exclude(dish) => "exclude {dish.letter}"
    :include(dish) => "include {dish.letter}"
    :drop(channel) => "drop {channel_name(channel)}"
    :restore(channel) => "restore {channel_name(channel)}"
  }
}

const moves_by_spelling: Map<Text, Move> = Map.of(
  [Move.calibrate, :call_off, :accept]
    + Dish.all.flat_map(dish => [Move.exclude(dish), :include(dish)])
    + channels.flat_map(channel => [Move.drop(channel), :restore(channel)]),
  move => (spelling(move), move),
)

pub fn write(logged: LoggedNight) -> Text {
  var text = "{heading}\n{logged.program.title}, sky {logged.seed}\n"
  if logged.standing == :practice { text.add("practice\n") }
  for entry in logged.entries {
    mark = if entry.by == :autopilot { " auto" } else { "" }
    text.add("{clock_time(entry.at)} {spelling(entry.move)}{mark}\n")
  }

  text + "{clock_time(logged.night.now())} end\n"
}

pub fn name(logged: LoggedNight) -> Text {
  "dishes-{logged.program.title.lower_ascii().replace(" ", "-")}-{logged.seed}.txt"
}

// Why a file was refused, and the number of its first wrong line.
pub data Refusal { line: Int, reason: Text }

// A line that has something on it. Blank ones count toward its number.
type Line { number: Int, text: Str }

fn Line.refusal(self, reason: Str) -> Refusal { Refusal { line: @number, reason } }

// Plays the file's moves through the night's own controls. Each line is played before the next is
// read, so that the first wrong one is found, whatever is wrong with it.
pub fn replay(text: Str) -> LoggedNight {
  claim if succeeds { result.standing != :fresh }

  var lines = List<Line>()
  for index, line in text.lines() {
    if not line.trim().is_empty() { lines.push(Line { number: index + 1, text: line.trim() }) }
  }

  first = lines.first() else fail Refusal { line: 1, reason: "The file is empty." }
  if first.text != heading { fail first.refusal("A log has to begin with “{heading}”.") }
  no_end = Refusal {
    line: lines[lines.size - 1].number + 1,
    reason: "The log has no end. Its last line has to be a time and “end”.",
  }

  var logged = named_night(lines.get(1) else fail no_end)
  is_practice = lines.get(2)?.text == "practice"
  for index in (if is_practice { 3 } else { 2 })..lines.size {
    line = lines[index]
    (at, deed) = deed_on(line)
    wait_for(edit logged, at, line)
    match deed {
      :move(move, by) => {
        if not move.is_possible(logged.night) { fail line.refusal(obstacle(move, logged.night)) }
        logged.make(move, by)
      }
      :end => {
        if lines.get(index + 1) is some(extra) { fail extra.refusal("Nothing may follow the end.") }
        logged.mark_as_opened(is_practice)
        return logged
      }
    }
  }

  fail no_end
}

fn named_night(line: Line) -> LoggedNight {
  (title, some(number)) = line.text.cut_text(", sky ")
    else fail line.refusal("This has to name the night, as in “First light, sky 25”.")
  program = Program.all.first_where(program => program.title == title)
    else fail line.refusal("There's no night of that name.")
  if Seed.of(number.to_int() else 0) is some(seed) and "{seed}" == number {
    return LoggedNight(program, seed)
  }

  fail line.refusal("The sky has to be a number from 1 to {last_seed}.")
}

type Deed = move(Move, Mover) | end

fn deed_on(line: Line) -> (Int, Deed) {
  (time, words) = line.text.cut(' ')
  if minutes_after_dusk(time) is some(at) and deed_of(words else "") is some(deed) {
    return (at, deed)
  }

  fail line.refusal("This can't be read as a time and a move, such as “22:34 drop 3”.")
}

fn deed_of(words: Str) -> Deed? {
  if words == "end" { return :end }
  if words.strip_suffix(" auto") is some(move) {
    return :move(try moves_by_spelling.get(move), :autopilot)
  }

  :move(try moves_by_spelling.get(words), :trainee)
}

// A time of day, such as 21:59, comes after dawn.
fn minutes_after_dusk(time: Str) -> Int? {
  (hours, some(minutes)) = time.cut(':') else return none
  if hours.size != 2 or minutes.size != 2 { return none }
  (hour, minute) = (try hours.parse_digits(10), try minutes.parse_digits(10))
  if hour >= 24 or minute >= 60 { return none }
  (hour + 2) % 24 * 60 + minute
}

fn wait_for(edit logged: LoggedNight, at: Int, line: Line) {
  if at > night_minutes {
    fail line.refusal("{clock_time(at)} is outside the night, which runs from 22:00 to 04:00.")
  }

  logged.advance_to(at)
  now = logged.night.now()
  if at < now {
    fail line.refusal("The time runs backward, from {clock_time(now)} to {clock_time(at)}.")
  }

  if now < at {
    fail line.refusal("The scan of {clock_time(now)} has to be accepted before the clock goes on.")
  }
}

// Why a move isn't possible.
fn obstacle(move: Move, night: Night) -> Text {
  if night.is_over() { return "No move can be made once the night is over." }
  match move {
    :calibrate if night.stage != :observing => "A calibration can be ordered only on the target."
    :calibrate => "The last call for a calibration is at {clock_time(last_call)}."
    :call_off if night.stage is :reviewing(_) => "A finished scan has to be accepted."
    :call_off if night.stage is :scanning(_) => "The night's opening scan can't be called off."
    :call_off => "There's no calibration to call off at {clock_time(night.now())}."
    :accept => "There's no scan to accept at {clock_time(night.now())}."
    :exclude(dish) => "This would change nothing, since dish {dish.letter} is already out."
    :include(dish) => "This would change nothing, since dish {dish.letter} is in use."
    :drop(channel) =>
      "This would change nothing, since channel {channel_name(channel)} is already out."
    :restore(channel) =>
      "This would change nothing, since channel {channel_name(channel)} is in use."
  }
}
