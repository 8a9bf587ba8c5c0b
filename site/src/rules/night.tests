import ./fixtures { pass }

const first_sky = Sky(:first_light, 1)

// A letter for each minute so far.
fn activities(night: Night) -> Text {
  night.minutes
    .map(minute => Text(match minute.activity {
      :on_target => "T"
      :turning => "-"
      :on_calibrator => "c"
    }))
    .join("")
}

fn observing_at(minute: Int) -> Night {
  var night = Night()
  pass(edit night, first_sky, 3)
  night.accept()
  pass(edit night, first_sky, minute - 3)
  night
}

test "a calibration costs two turns and a scan" {
  var night = observing_at(9)
  night.calibrate()
  pass(edit night, first_sky, 5)
  night.accept()
  pass(edit night, first_sky, 4)
  expect activities(night) == "ccc--TTTT--ccc--TT"
  expect night.calibrations.map(made => (made.start, made.end)) == [(0, 3), (11, 14)]
}

test "the clock stands still in a review, and accepting twice makes one calibration" {
  var night = Night()
  pass(edit night, first_sky, 50)
  expect night.now() == 3 and night.calibrations.is_empty()
  night.accept()
  night.accept()
  expect night.calibrations.size == 1
}

test "an order to calibrate doesn't restart or cut short a turn" {
  var night = observing_at(6)
  for _ in 0..5 {
    night.calibrate()
    pass(edit night, first_sky, 1)
  }

  night.accept()
  for _ in 0..2 {
    night.calibrate()
    pass(edit night, first_sky, 1)
  }

  expect activities(night) == "ccc--T--ccc--" and night.stage == :observing
}

test "the way back from a calibration that's called off is as long as the way out" {
  (minutes, after) = each((0, "TTT"), (1, "--TT"), (2, "----T"), (3, "--c--T"), (4, "--cc--T"))
  var night = observing_at(6)
  night.calibrate()
  pass(edit night, first_sky, minutes)
  night.call_off()
  pass(edit night, first_sky, 3)
  expect activities(night) == "ccc--T{after}" and night.calibrations.size == 1
}

test "only an order can be called off, and only until its scan is finished" {
  var night = Night(), offered = List<Int>()
  while not night.is_over() {
    if night.now() is 9 | 355 { night.calibrate() }
    if night.can_call_off() { offered.push(night.now()) }
    night.accept()
    pass(edit night, first_sky, 1)
  }

  expect offered == [9, 10, 11, 12, 13, 355, 356, 357, 358, 359] and not night.can_call_off()
}

test "the scan after one that was called off starts afresh" {
  var night = observing_at(6)
  night.calibrate()
  pass(edit night, first_sky, 4)
  night.call_off()
  pass(edit night, first_sky, 2)
  night.calibrate()
  pass(edit night, first_sky, 9)
  night.accept()
  expect activities(night) == "ccc--T--cc----ccc"
  expect night.calibrations.map(made => (made.start, made.end)) == [(0, 3), (14, 17)]
}

test "dawn may find the dishes turning back" {
  var night = observing_at(355)
  night.calibrate()
  pass(edit night, first_sky, 4)
  night.call_off()
  pass(edit night, first_sky, 9)
  expect night.is_over() and activities(night).ends_with("T--cc-") and night.calibrations.size == 1
}

test "a scan is solved with what's selected when it's accepted" {
  var night = Night(), selection = Selection()
  pass(edit night, first_sky, 3)
  selection.exclude(:d)
  night.select(selection)
  night.accept()
  night.select(Selection())
  expect night.calibrations[0].selection == selection
}

test "the last call leaves just time for a scan and its review" {
  var night = observing_at(355)
  night.calibrate()
  pass(edit night, first_sky, 20)
  expect night.now() == 360 and not night.is_over()
  night.accept()
  expect night.is_over() and night.calibrations.size == 2
  expect not observing_at(356).can_calibrate()
}

test "a switch turns one thing off and on again, until dawn" {
  var night = observing_at(359)
  night.toggle_dish(:c)
  night.toggle_channel(7)
  expect night.selection.dishes() == [:a, :b, :d, :e, :f, :g, :h]
  expect night.selection.channels() == [0, 1, 2, 3, 4, 5, 6]
  night.toggle_dish(:c)
  night.toggle_channel(7)
  expect night.selection == Selection()
  pass(edit night, first_sky, 1)
  night.toggle_dish(:c)
  night.toggle_channel(7)
  expect night.selection == Selection()
}
