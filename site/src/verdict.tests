import ./rules/fixtures {
  accept_and_return, observe_then_scan, opened, pass, satellite, shaking, still_sky,
}
import ./rules/advice
import ./rules/night { Night, last_call }
import ./rules/observers { Observer }
import ./rules/programs { Program }
import ./rules/sky { Sky }

// The ledger of a night with visits of these lengths to the target, and nothing discarded.
fn night_of(sky: Sky, visits: [Int]) -> List<Row> {
  var night = opened(sky)
  for minutes in visits {
    observe_then_scan(edit night, sky, minutes)
    accept_and_return(edit night, sky)
  }

  ledger.rows_of(night)
}

test "the standing says who is ahead, and by how much" {
  (bold, fussy) = (night_of(still_sky(), [27]), night_of(still_sky(), [10, 10]))
  expect standing(bold, fussy) == "You beat the console's advice by 7.0 min."
  expect standing(fussy, bold) == "The console's advice would have banked 7.0 min more."
  expect percent_of_console(bold, fussy) == 135 and percent_of_console(fussy, bold) == 74
}

test "the lesson is about the largest loss that the console avoided" {
  clean = night_of(still_sky(), [27])
  jammed = night_of(still_sky(bursts: [satellite(0, 6, 14)]), [10, 10])
  spoiled = night_of(still_sky(faults: [shaking(:a, 0, 99)]), [27])
  expect lesson(night_of(still_sky(), [10, 10]), clean) == Habit.fussing.remedy
  expect lesson(jammed, clean) == Habit.dozing.remedy
  expect lesson(spoiled, clean) == Habit.trusting.remedy
  expect lesson(clean, clean).starts_with("The console is cautious.")
}

type Seed = Int where 1 <= it <= 9999
type Visit = Int where 5 <= it <= 60

// How long a trainee stays on the target, and which kinds of advice they take.
data Style { visit: Visit, mends: Bool, drops: Bool, restores: Bool }

// Runs a night, and lists the kinds of advice on discards that went unheeded at some point.
fn play(style: Style, sky: Sky) -> (Night, Set<Habit>) {
  var night = Night(), unheeded = Set<Habit>()
  while not night.is_over() {
    night.advance(sky)
    offered = advice.changes(night)
    is_mending = style.mends and night.stage is :reviewing(_)
    for dish in offered.exclude {
      if is_mending { night.toggle_dish(dish) }
    }

    for channel in offered.drop {
      if is_mending or style.drops { night.toggle_channel(channel) }
    }

    for dish in offered.include {
      if style.restores { night.toggle_dish(dish) }
    }

    for channel in offered.restore {
      if style.restores { night.toggle_channel(channel) }
    }

    left = advice.changes(night)
    if night.draft() is some(draft) and not draft.is_good_for_all() { unheeded.add(:trusting) }
    if not left.drop.is_empty() { unheeded.add(:dozing) }
    if not (left.include.is_empty() and left.restore.is_empty()) { unheeded.add(:forgetting) }

    night.accept()
    last = night.calibrations.last() else continue
    if night.now() == min(last.end + 2 + style.visit, last_call) { night.calibrate() }
  }

  (night, unheeded)
}

test "a lesson on discards is never about advice that the trainee always took" (
  style: Style,
  program: Program,
  seed: Seed,
) {
  set_time_limit(120s)
  sky = Sky(program, seed)
  (own, unheeded) = play(style, sky)
  taught = lesson(ledger.rows_of(own), ledger.rows_of(Observer.console.run(sky)))
  for habit in [Habit.trusting, :dozing, :forgetting] {
    if taught == habit.remedy { expect unheeded.has(habit) }
  }
}
