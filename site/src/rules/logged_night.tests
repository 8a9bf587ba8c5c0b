import ../logs { flown_until_dawn }
import ./diagnosis
import ./presses { Presses, press }
import ./fixtures

fn by_hand(at: Int, move: Move) -> Entry { Entry { at, move, by: :trainee } }

test "each move is logged with its minute, and a press that changes nothing isn't" {
  var logged = LoggedNight(:first_light, 25)
  logged.toggle_dish(:c)
  logged.make(:accept, :trainee)
  logged.advance_to(3)
  logged.make(:calibrate, :trainee)
  logged.toggle_dish(:c)
  logged.take_advice(:trainee)
  logged.make(:accept, :trainee)
  logged.make(:accept, :trainee)
  logged.advance_to(360)
  logged.toggle_channel(0)
  expect logged.entries == [by_hand(0, :exclude(:c)), by_hand(3, :include(:c)), by_hand(3, :accept)]
}

test "taking the advice is a move for each switch, in the order of the dishes and then the channels" {
  var logged = LoggedNight(:first_light, 25)
  logged.advance_to(3)
  logged.make(:accept, :trainee)
  logged.advance_to(70)
  logged.make(:calibrate, :trainee)
  logged.advance_to(75)
  for channel in [6, 1] { logged.toggle_channel(channel) }

  for dish in [Dish.g, :b] { logged.toggle_dish(dish) }

  advised = diagnosis.recommended(logged.night)
  logged.take_advice(:trainee)
  expect logged.entries[6..].map(entry => entry.move)
    == [:include(:b), :include(:g), :exclude(:h), :restore(1), :restore(6)]
  expect logged.night.selection == advised
}

test "the autopilot's moves are its own, and give the console's night" {
  (program, seed) = (each(Program.all), each(1..=5))
  logged = flown_until_dawn(LoggedNight(program, seed))
  expect logged.night == Observer.console.run(Sky(program, seed))
  expect logged.entries.all(entry => entry.by == :autopilot)
}

test "going back to any line gives the night as it stood just before that move" (presses: Presses) {
  var logged = LoggedNight(:long_night, 7)

  // For each line, the night before the press that made it, and the place of that press's first
  // line.
  var stood = List<(Night, Int)>()
  for pressed in presses {
    before = (copy logged.night, logged.entries.size)
    press(edit logged, pressed)
    while stood.size < logged.entries.size { stood.push(before) }
  }

  for index, (night, first) in stood {
    var expected = copy night, back = copy logged
    for place in first..=index {
      entry = logged.entries[place]
      fixtures.pass(edit expected, logged.sky, entry.at - expected.now())
      if place < index { entry.move.apply(edit expected) }
    }

    back.go_back(index)
    expect back.night == expected and back.entries == logged.entries[..index]
    expect back.outcomes == logged.outcomes[..expected.calibrations.size]
    expect back.standing == :practice
  }
}

test "the first try is the first dawn, however many follow it" {
  var logged = LoggedNight(:first_light, 25)
  logged.advance_to(3)
  logged.make(:accept, :trainee)
  logged.go_back(0)
  expect logged.first_try is none

  // Each try banks its one visit to the target.
  for visit in [10, 20, 5] {
    logged.make(:accept, :trainee)
    logged.advance_to(5 + visit)
    logged.make(:calibrate, :trainee)
    logged.advance_to(5 + visit + 5)
    logged.make(:accept, :trainee)
    logged.advance_to(360)
    logged.go_back(0)
    expect logged.first_try == 10 * ledger.samples_a_minute
  }
}
