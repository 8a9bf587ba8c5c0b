import ./logs {
  after_a_poor_calibration, banked, consoles_moves, flown_until_dawn, on_first_light,
  opened_without, replayed,
}
import ./rules/array { Dish, Pair, Selection, pairs }
import ./rules/fixtures { pass, satellite, shaking, still_sky }
import ./rules/instruments { Scan }

fn headline_when_f_and_g_wobble_by(degrees: u8) -> Text {
  var scan = Scan {}
  scan.wobbles[Pair { first: :f, second: :g }.index()] = degrees
  review(Calibration { start: 0, end: 3, scan, selection: Selection() }).headline
}

test headline_when_f_and_g_wobble_by {
  25 => "Good calibration for 8 dishes"
  26 => "Good for only 6 of 8 dishes"
}

test "any number of samples is shown to the nearest tenth of a minute" {
  for samples in 0..=360 * 224 {
    tenths = (10 * samples + 112) / 224
    expect minutes(samples) == "{tenths / 10}.{tenths % 10}"
  }
}

fn card(night: Night) -> Text {
  said = message(night)
  ([said.headline, said.detail] + said.cautions + suggestions(night)).join(" ")
}

fn not_good_for(dishes: Str) -> Text {
  "The last calibration wasn't good for dishes {dishes}, so their data can't count until one is."
}

test "several dishes with no calibration behind them share a sentence" {
  var night = Night()
  pass(edit night, still_sky(), 3)
  for dish in [Dish.g, :b, :e] { night.toggle_dish(dish) }

  night.accept()
  night.select(Selection())
  expect card(night) == "Calibrate at 22:05, in 2 min {not_good_for("B, E and G")}"

  // The next scan is their chance, so it isn't prejudged.
  pass(edit night, still_sky(), 2)
  night.calibrate()
  expect card(night) == "Leaving the target Nothing is collected during a turn."
}

test "with 1 pair of 21 able to count, it's time to calibrate" {
  logged = replayed(after_a_poor_calibration)
  expect card(logged.night) == "Time to calibrate {not_good_for("A, D, E, F and H")}"
  expect banked(flown_until_dawn(logged).night) == "232.0"
}

test "six or two dishes that missed the opening calibration make another due on arrival" {
  six = opened_without("C D E F G H")
  expect card(six.night) == "Time to calibrate {not_good_for("C, D, E, F, G and H")}"
  expect banked(flown_until_dawn(six).night) == "268.9"
  expect card(opened_without("G H").night) == "Time to calibrate {not_good_for("G and H")}"
}

test "one dish that missed it is named, and raises no alarm" {
  night = opened_without("H").night
  expect message(night).headline == "Calibrate at 22:37, in 32 min"
  expect message(night).cautions[0].starts_with("The last calibration wasn't good for dish H,")
  expect advice.alarms(night).is_empty()
}

test "with no room for another visit, uncalibrated dishes wait for the last call" {
  before = consoles_moves.cut_text("03:02 accept").0
  after = "03:02 exclude G, 03:02 exclude H, 03:02 accept, 03:50 include G, 03:50 include H"
  night = on_first_light("{before}{after}, 03:50 end").night
  expect message(night).headline == "Calibrate at 03:55, in 5 min"
  expect message(night).cautions[0] == not_good_for("G and H")
}

test "with no pair in use, the card says that none can count only if it's time or a dish is at fault" {
  no_pair = "No pair in use has a good calibration behind it, so none of this data can count."
  stay = "Stay longer and you collect more, but pairs that drift past 60° are lost."
  (is_at_fault, turning) = each((false, stay), (true, "{stay} {no_pair}"))
  var night = Night()
  pass(edit night, still_sky(), 3)
  if is_at_fault { night.toggle_dish(:a) }
  night.accept()
  night.select(Selection())
  for dish in Dish.all[1..] { night.toggle_dish(dish) }

  expect card(night) == "Calibrate at 22:05, in 2 min {turning}"
  pass(edit night, still_sky(), 2)
  expect card(night) == "Time to calibrate {no_pair}"
}

test "the card lists exclusions, drops, dishes to bring back and channels to restore, in that order" {
  sky = still_sky([shaking(:h, 0, 3)], [satellite(7, 0, 3)])
  var night = Night()
  pass(edit night, sky, 3)
  for dish in [Dish.b, :a] { night.toggle_dish(dish) }

  night.toggle_channel(0)
  expect suggestions(night) == [
    "Exclude dish H: it's unsteady in 7 of its 7 pairs.",
    "Drop channel 8: it's noisy.",
    "Bring back dish A: it's steady enough.",
    "Bring back dish B: it's steady enough.",
    "Restore channel 1: it's quiet.",
  ]
}

type Few = List<Dish> where it.size <= 8

test "whenever the tally is losing a dish's data as Uncalibrated, the card says why" (
  left_out: Few,
  switched: Few,
  faulty: Dish?,
) {
  sky = still_sky(faults: if faulty is some(dish) { [shaking(dish, 0, 3)] } else { [] })
  var night = Night()
  pass(edit night, sky, 3)
  for dish in left_out { fixtures.exclude(edit night, dish) }

  night.accept()
  for dish in switched { night.toggle_dish(dish) }

  // The ledger says what becomes of the first minute on the target.
  var ahead = copy night
  pass(edit ahead, sky, 3)
  row = ledger.rows_of(ahead)[5]
  lost = pairs.filter(pair => row.fate(pair) == :uncalibrated)
  kept = pairs.filter(pair => row.fate(pair) == :waiting)
  to_name = Dish.all.filter(
    dish => lost.any(pair => pair.contains(dish)) and not kept.any(pair => pair.contains(dish))
  )

  // In turn: turning, arrived, observing, the last call and too late for another.
  for minutes in [0, 2, 10, 340, 1] {
    pass(edit night, sky, minutes)
    said = card(night)
    words = said.replace("A minute", "").replace(",", " ").words().list()
    named = Dish.all.filter(dish => words.has(dish.letter))
    if not kept.is_empty() {
      expect named == to_name and not said.contains("No pair in use")
    } else if not lost.is_empty() {
      expect said.split_text("No pair in use has a good calibration").list().size == 2
    }
  }
}

test "the card calls at once for a calibration just when the tally is losing over a third" (
  left_out: Few,
  switched: Few,
) {
  // The air is still, so nothing else makes one due before the last call.
  sky = still_sky()
  var night = Night()
  pass(edit night, sky, 3)
  for dish in left_out { fixtures.exclude(edit night, dish) }

  night.accept()
  for dish in switched { night.toggle_dish(dish) }

  var ahead = copy night
  pass(edit ahead, sky, 3)
  rows = ledger.rows_of(ahead)
  (lost, kept) = (ledger.samples(rows, :uncalibrated), ledger.samples(rows, :waiting))

  // In turn: turning, arrived, the last minute with room for another visit, and the next.
  for minutes in [0, 2, 342, 1] {
    pass(edit night, sky, minutes)
    is_due = kept == 0 or (2 * lost > kept and night.now() < 348)
    due = if is_due { max(night.now(), 5) } else { 355 }
    expect schedule.next_calibration(night) == due
    expect advice.alarms(night).has(:due) == (due == night.now())
    if is_due and lost > 0 {
      reason = if kept == 0 { "No pair in use" } else { "The last calibration wasn't good" }
      expect message(night).detail.starts_with(reason) and message(night).cautions.is_empty()
    }
  }
}
