// A night's log as plain text, in the format that README.md gives.
import ./rules/array { channel_name }
import ./rules/logged_night { LoggedNight }
import ./rules/moves { Move }
import ./rules/programs { clock_time }

const heading = "Dishes log 1"

fn spelling(move: Move) -> Text {
  match move {
    :calibrate => "calibrate"
    :accept => "accept"
    :exclude(dish) => "exclude {dish.letter}"
    :include(dish) => "include {dish.letter}"
    :drop(channel) => "drop {channel_name(channel)}"
    :restore(channel) => "restore {channel_name(channel)}"
  }
}

pub fn write(logged: LoggedNight) -> Text {
  var text = "{heading}\n{logged.program.title}, sky {logged.seed}\n"
  if logged.standing == :practice { text.add("practice\n") }
  for entry in logged.entries {
    mark = if entry.by == :autopilot { " auto" } else { "" }
    text.add("{clock_time(entry.at)} {spelling(entry.move)}{mark}\n")
  }

  text + "{clock_time(logged.night.now())} end\n"
}

pub fn name(logged: LoggedNight) -> Text {
  "dishes-{logged.program.title.lower_ascii().replace(" ", "-")}-{logged.seed}.txt"
}
