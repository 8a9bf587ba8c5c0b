fn calibration_of(scan: Scan) -> Calibration {
  Calibration { start: 0, end: 3, scan, selection: Selection() }
}

fn scan_with(wobble_of: fn(Pair) -> u8) -> Scan {
  var scan = Scan {}
  for pair in pairs { scan.wobbles[pair.index()] = wobble_of(pair) }

  scan
}

test "a wobble of 25° is steady, and one of 26° fails just that pair's two dishes" {
  expect calibration_of(scan_with(_ => 25)).good_dishes().size == 8
  one_shaky = calibration_of(scan_with(pair => if pair.name() == "F–G" { 26 } else { 25 }))
  expect one_shaky.good_dishes() == [:a, :b, :c, :d, :e, :h]
}

test "an unstable dish spoils everyone's calibration until it's excluded" {
  var calibration = calibration_of(scan_with(pair => if pair.contains(:c) { 40 } else { 8 }))
  expect calibration.good_dishes().is_empty()
  calibration.selection.exclude(:c)
  expect calibration.good_dishes() == [:a, :b, :d, :e, :f, :g, :h]
}

test "a noisy channel spoils everyone's calibration until it's dropped" {
  var calibration = calibration_of(scan_with(_ => 8))
  calibration.scan.had_interference[5] = true
  expect calibration.wobble(pairs[0]) == 48 and calibration.good_dishes().is_empty()
  calibration.selection.set_channel(5, false)
  expect calibration.wobble(pairs[0]) == 8 and calibration.good_dishes().size == 8
}

test "nothing is calibrated by one dish alone, or with no channels" {
  var lonely = calibration_of(Scan {}), deaf = calibration_of(Scan {})
  for dish in Dish.all[1..] { lonely.selection.exclude(dish) }
  for channel in channels { deaf.selection.set_channel(channel, false) }

  expect lonely.good_dishes().is_empty() and deaf.good_dishes().is_empty()
}

test "the dishes' errors are recovered from their pairs" {
  moved: [i32] = [10, -10, 30, -30, 0, 5, -5, 200]
  earlier = calibration_of(Scan { phases: [7; 28] })
  var later = calibration_of(Scan {})
  for pair in pairs {
    later.scan.phases[pair.index()] = 7 + moved[Int(pair.second)] - moved[Int(pair.first)]
  }

  later.selection.exclude(:h)
  errors = Dish.all[..7].map(dish => later.error_since(earlier, dish))
  expect errors == [10.0, -10.0, 30.0, -30.0, 0.0, 5.0, -5.0]
  expect later.drift_since(earlier, Pair { first: :c, second: :d }) == 60
}
