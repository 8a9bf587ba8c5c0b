import ./rules/fixtures {
  accept_and_return, observe_then_scan, opened, pass, satellite, shaking, still_sky,
}
import ./rules/sky { Sky }

// The ledger of a night with visits of these lengths to the target, and nothing discarded.
fn night_of(sky: Sky, visits: [Int]) -> List<Row> {
  var night = opened(sky)
  for minutes in visits {
    observe_then_scan(edit night, sky, minutes)
    accept_and_return(edit night, sky)
  }

  ledger.rows_of(night)
}

test "the standing says who is ahead, and by how much" {
  (bold, fussy) = (night_of(still_sky(), [27]), night_of(still_sky(), [10, 10]))
  expect standing(bold, fussy) == "You beat the console's advice by 7.0 min."
  expect standing(fussy, bold) == "The console's advice would have banked 7.0 min more."
  expect percent_of_console(bold, fussy) == 135 and percent_of_console(fussy, bold) == 74
}

test "the lesson is about the largest loss that the console avoided" {
  clean = night_of(still_sky(), [27])
  jammed = night_of(still_sky(bursts: [satellite(0, 6, 14)]), [10, 10])
  spoiled = night_of(still_sky(faults: [shaking(:a, 0, 99)]), [27])
  expect lesson(night_of(still_sky(), [10, 10]), clean) == Habit.fussing.remedy
  expect lesson(jammed, clean) == Habit.dozing.remedy
  expect lesson(spoiled, clean) == Habit.trusting.remedy
  expect lesson(clean, clean).starts_with("The console is cautious.")
}
