import ./logs { half_a_night, log_of, until_dawn, until_the_last_review }
import ./rules/presses { Presses, press }

test "every kind of move is written with its time, and the autopilot's with its mark" {
  var logged = LoggedNight(:long_night, 9999)
  logged.toggle_dish(:a)
  logged.toggle_channel(7)
  logged.advance_to(3)
  logged.fly()
  logged.advance_to(120)
  logged.make(:calibrate, :trainee)
  logged.advance_to(121)
  logged.make(:call_off, :trainee)
  expect name(logged) == "dishes-the-long-night-9999.txt"
  expect write(logged) == """
    Dishes log 1
    The long night, sky 9999
    22:00 exclude A
    22:00 drop 8
    22:03 include A auto
    22:03 restore 8 auto
    22:03 accept auto
    00:00 calibrate
    00:01 cancel
    00:01 end

    """
}

test "a saved night opens as it stood, and saves as the same text" (
  program: Program,
  seed: Seed,
  presses: Presses,
  line: u8?,
) {
  var played = LoggedNight(program, seed)
  for pressed in presses { press(edit played, pressed) }

  if line is some(index) and index < played.entries.size { played.go_back(index) }
  opened = replay(write(played))
  expect (opened.program, opened.seed) == (program, seed) and opened.night == played.night
  expect opened.entries == played.entries and opened.outcomes == played.outcomes
  expect opened.standing == (if played.standing == :practice { :practice } else { :opened })
  expect write(opened) == write(played)
}

test "every minute of the night is read as it's written" {
  for minute in 0..=night_minutes { expect minutes_after_dusk(clock_time(minute)) == minute }
}

test "blank lines, spaces at a line's ends and Windows line endings are ignored" {
  practice = half_a_night.replace("sky 25\n", "sky 25\npractice\n")
  untidy = each(
    practice.replace("\n", "\r\n"),
    "\u{feff}\n \n" + practice.replace("\n", " \t\r\n\r\n  "),
    practice.trim().text(),
  )

  expect write(replay(untidy)) == practice
}

test "an opened night becomes practice once it's played on, but not by a press that does nothing" {
  var logged = replay(until_the_last_review)
  logged.advance()
  logged.take_advice(:trainee)
  logged.make(:calibrate, :trainee)
  expect logged.standing == :opened
  logged = replay(half_a_night)
  each(logged.advance(), logged.toggle_dish(:a), logged.make(:calibrate, :trainee))
  expect logged.standing == :practice
}

fn refusal_of(text: Str) -> Text {
  _ = replay(text) catch refusal { return "{refusal.line}: {refusal.reason}" }
  "opened"
}

fn with_change(was: Str, now: Str) -> Text { refusal_of(half_a_night.replace(was, now)) }

test "a file has to say what it is, and name a night and a sky that there are" {
  expect refusal_of(each("", "\r\n \n")) == "1: The file is empty."
  expect with_change("log 1", "log 2") == "1: A log has to begin with “Dishes log 1”."
  expect with_change("First light", "Last light") == "2: There's no night of that name."
  expect with_change("First light, sky 25\n", "")
    == "2: This has to name the night, as in “First light, sky 25”."
  for sky in ["0", "10000", "-25", "+25", "025", "2.5", "99999999999999999999"] {
    expect with_change("sky 25", "sky {sky}") == "2: The sky has to be a number from 1 to 9999."
  }
}

test "a line that can't be read is refused" {
  line = each(
    "22:34",
    "drop 3",
    "22:34 drop",
    "22:34 drop 0",
    "22:34 drop 9",
    "22:34 exclude I",
    "22:34 exclude a",
    "22:34  drop 3",
    "22:34 drop 3 auto auto",
    "22:34 auto",
    "22:34 end auto",
    "22:60 drop 3",
    "24:00 drop 3",
    "0:34 drop 3",
    "22:+4 drop 3",
    "22:é drop 3",
    "practice",
  )

  expect with_change("22:34 drop 3", line)
    == "4: This can't be read as a time and a move, such as “22:34 drop 3”."
}

test "a time can't run backward, leave the night, or pass a scan that wasn't accepted" {
  expect with_change("22:35 calibrate", "22:33 calibrate")
    == "5: The time runs backward, from 22:34 to 22:33."
  expect with_change("00:30", "23:59") == "13: The time runs backward, from 00:15 to 23:59."
  for time in ["21:59", "04:01", "12:00"] {
    expect with_change("00:30", time)
      == "13: {time} is outside the night, which runs from 22:00 to 04:00."
  }

  expect with_change("22:40 accept\n", "")
    == "6: The scan of 22:40 has to be accepted before the clock goes on."
  expect with_change("00:15 accept\n", "")
    == "12: The scan of 00:15 has to be accepted before the clock goes on."
}

test "a move that couldn't be made, or would change nothing, is refused" {
  expect with_change("22:40 accept", "22:39 accept") == "6: There's no scan to accept at 22:39."
  expect with_change("22:34 drop 3", "22:04 calibrate")
    == "4: A calibration can be ordered only on the target."
  expect with_change("restore 3", "restore 4")
    == "7: This would change nothing, since channel 4 is in use."
  expect with_change("22:57 restore 3", "\n22:57 restore 4")
    == "8: This would change nothing, since channel 4 is in use."
  expect with_change("restore 3", "drop 3")
    == "7: This would change nothing, since channel 3 is already out."
  expect with_change("exclude H", "include H")
    == "9: This would change nothing, since dish H is in use."
  expect with_change("00:10 calibrate", "00:10 exclude H")
    == "11: This would change nothing, since dish H is already out."
  expect refusal_of(until_dawn.replace("04:00 end", "04:00 drop 1\n04:00 end"))
    == "6: No move can be made once the night is over."
  expect refusal_of(until_dawn.replace("03:55", "03:56"))
    == "4: The last call for a calibration is at 03:55."
}

fn with_moves(moves: Str) -> Text { refusal_of(log_of("{moves}, 22:30 end")) }

test "a calibration can be called off only between its order and the end of its scan" {
  expect with_moves("22:01 cancel") == "3: The night's opening scan can't be called off."
  expect with_moves("22:03 accept, 22:20 cancel")
    == "4: There's no calibration to call off at 22:20."
  expect with_moves("22:03 accept, 22:20 calibrate, 22:25 cancel")
    == "5: A finished scan has to be accepted."
  expect with_moves("22:03 accept, 22:20 calibrate, 22:20 cancel, 22:20 cancel")
    == "6: There's no calibration to call off at 22:20."
  expect with_moves("22:03 accept, 22:20 calibrate, 22:24 cancel") == "opened"
}

test "the autopilot's mark is taken on trust, even on a move that it never makes" {
  expect with_moves("22:03 accept, 22:20 calibrate auto, 22:20 cancel auto") == "opened"
}

test "a log has to end, and nothing may follow that" {
  no_end = "The log has no end. Its last line has to be a time and “end”."
  expect with_change("00:30 end\n", "") == "13: {no_end}"
  expect refusal_of("Dishes log 1") == "2: {no_end}"
  expect refusal_of(half_a_night + "\n00:30 end") == "15: Nothing may follow the end."
}

test "of several wrong lines, the first is named" {
  text = half_a_night.replace("drop 3", "restore 3").replace("23:19", "soon").replace("end", "")
  expect refusal_of(text).starts_with("4: ")
}

type Place = Int where 0 <= it < 13

type Edit =
  | remove(Place)
  | repeat(Place)
  | swap(Place, Place)
  | retime(Place, u8)
  | scrawl(Place, Text)

type Edits = List<Edit> where it.size <= 3

test "an edited file is refused, or else the night's log is just what it says" (edits: Edits) {
  var lines = half_a_night.lines().map(line => line.text())
  for change in edits {
    match change {
      :remove(at) => lines[at] = ""
      :repeat(at) => lines.insert(at, copy lines[at])
      :swap(one, other) => lines.swap(one, other)
      :retime(at, minute) => lines[at] = "{clock_time(minute)} {lines[at].cut(' ').1 else ""}"
      :scrawl(at, text) => lines[at].add(text)
    }
  }

  text = lines.join("\n")
  logged = replay(text) catch refusal {
    expect 1 <= refusal.line <= text.lines().size + 1
    return
  }

  expect write(logged).lines() == text.lines().map(line => line.trim()).filter(line => line != "")
}
