import ../logs { on_first_light }
import ./fixtures {
  accept_and_return, drop, exclude, night_of, observe_then_scan, opened, pass, run_until_dawn,
  satellite, shaking, still_sky,
}
import ./observers { Observer }
import ./programs { Program, Seed }
import ./sky { Fault, Sky }

// Nights under a scripted sky have no log to play again, so they're given the cost of their timing.
fn worst_of(own: Night, lost_to_timing: Int, console: Night) -> Habit? {
  worst_habit(Account(own), Account(console), lost_to_timing)
}

fn behind_by(timed: Night, console: Night) -> Int {
  shortfall(ledger.rows_of(timed), ledger.rows_of(console))
}

// The lesson for a night in which there was nothing to discard.
fn lesson_on_timing(own: Night, console: Night) -> Habit? {
  worst_of(own, behind_by(own, console), console)
}

test "the lesson is about the largest loss that the console avoided" {
  clean = night_of(still_sky(), [27])
  jammed = night_of(still_sky(bursts: [satellite(0, 6, 15)]), [10, 10])
  spoiled = night_of(still_sky(faults: [shaking(:a, 0, 99)]), [27])
  expect lesson_on_timing(night_of(still_sky(), [10, 10]), clean) == :calibrating_too_often
  expect worst_of(jammed, 7 * 224, clean) == :keeping_noisy_channels
  expect worst_of(spoiled, 0, clean) == :accepting_bad_scans
  expect lesson_on_timing(clean, clean) is none
}

// Twenty whole minutes, and some more of one pair in one channel, each of which is one sample.
fn night_of_20_minutes_and(samples: Int) -> Night {
  var night = opened(still_sky())
  pass(edit night, still_sky(), 20)
  for dish in Dish.all[2..] { exclude(edit night, dish) }

  for channel in channels[1..] { drop(edit night, channel) }

  observe_then_scan(edit night, still_sky(), samples)
  night.select(Selection())
  night.accept()
  night
}

test "someone who's behind by too little to show has matched, and their timing costs nothing" {
  (gap, charged) = each((11, 0), (12, 12))
  own = on_first_light("22:03 accept, 22:25 calibrate, 22:30 accept, 22:30 end")
  console = night_of_20_minutes_and(gap)
  expect ledger.usable_in(console) - ledger.usable_in(own.night) == gap
  expect timing_cost(own, Account(own.night), Account(console)) == charged
}

// Dish A's seven pairs drift too far in the visit that holds minute 6.
fn slipping_sky() -> Sky {
  still_sky(faults: [Fault { dish: :a, start: 6, end: 7, jitter: 0.0, slip: 99.0 }])
}

test "drift that bought as much time on the target is no reason to calibrate sooner" {
  // One calibration fewer saves 7 minutes, and a quarter of the first visit drifts.
  (visit, taught) = each((35, none), (36, some(Habit.staying_too_long)))
  console = night_of(still_sky(), [14, visit - 14 - 7])
  expect lesson_on_timing(night_of(slipping_sky(), [visit]), console) == taught
}

test "only the extra that's left Unconfirmed is taken off what the timing cost" {
  closed = night_of(still_sky(), [27])
  var unclosed = night_of(still_sky(), [10])
  pass(edit unclosed, still_sky(), 12)
  expect behind_by(unclosed, closed) == (27 - 10 - 12) * 224
  expect behind_by(closed, unclosed) == (10 - 27) * 224
}

test "the lesson is to calibrate sooner once the extra drift is as much as the extra turns and scans" {
  // One calibration more costs 7 minutes, and so does a quarter of 28.
  console = night_of(still_sky(), [45])
  expect lesson_on_timing(night_of(slipping_sky(), [28, 10]), console) == :staying_too_long
  expect lesson_on_timing(night_of(slipping_sky(), [27, 11]), console) == :calibrating_too_often
}

test "it's the whole cost of the timing that competes with another habit" {
  // The timing costs 7 + 5 minutes, and a burst's first minute is nobody's fault.
  (swamped, taught) = each((11, Habit.calibrating_too_often), (13, :keeping_noisy_channels))
  sky = still_sky(slipping_sky().faults, [satellite(0, 33, 34 + swamped)])
  console = night_of(still_sky(), [47])
  lost_to_timing = behind_by(night_of(slipping_sky(), [20, 20]), console)
  expect worst_of(night_of(sky, [20, 20]), lost_to_timing, console) == taught
}

test "a burst's first minute is nobody's fault, and nor are the five quiet ones after it" {
  sky = still_sky(bursts: [satellite(4, 10, 20)])
  var night = opened(sky)
  pass(edit night, sky, 8)
  drop(edit night, 4)
  pass(edit night, sky, 32)

  // The channel was left in for minutes 11 and 12, and left out for 25..45.
  expect Account(night).lost_to_known_noise() == 2 * 28 * 8
  expect Account(night).lost_to_idleness() == 20 * 28
}

test "a dish is idle only once a scan has shown it steady" {
  sky = still_sky(faults: [shaking(:c, 10, 30)])
  var night = opened(sky)
  for _ in 0..3 {
    observe_then_scan(edit night, sky, 10)
    exclude(edit night, :c)
    accept_and_return(edit night, sky)
  }

  // The dish spoiled the first visit, was rightly out for the second, and was missed in the third.
  expect Account(night).lost_to_bad_scans() == 0
  expect Account(night).lost_to_idleness() == 10 * 7 * 8
  expect worst_of(night, 0, night_of(still_sky(), [10, 10, 10])) == :leaving_idle
}

test "a bad calibration is blamed for the visits on both sides of it" {
  night = night_of(still_sky(faults: [shaking(:c, 17, 20)]), [10, 6, 9])
  expect Account(night).lost_to_bad_scans() == 16 * 28 * 8
}

// Visits of 10, 6 and 9 minutes, with every dish in use but these left out of the second scan.
fn night_without(dishes: [Dish], sky: Sky) -> Night {
  var night = opened(sky)
  observe_then_scan(edit night, sky, 10)
  for dish in dishes { exclude(edit night, dish) }

  night.accept()
  night.select(Selection())
  pass(edit night, sky, 2)
  observe_then_scan(edit night, sky, 6)
  accept_and_return(edit night, sky)
  pass(edit night, sky, 9)
  night
}

test "a dish that's left out of a calibration is blamed on both sides, unless it was unsteady" {
  faulty = still_sky(faults: [shaking(:c, 17, 20)])
  expect Account(night_without([:c], still_sky())).lost_to_missed_scans() == 16 * 7 * 8
  expect Account(night_without([:c, :f], still_sky())).lost_to_missed_scans() == 16 * 13 * 8
  expect Account(night_without([:c], faulty)).lost_to_missed_scans() == 0
  expect Account(night_without([:c, :f], faulty)).lost_to_missed_scans() == 16 * 7 * 8
}

test "a dish that missed a scan competes with the other habits, and counts after the last scan too" {
  (swamped, taught) = each((3, Habit.leaving_out_of_scans), (5, :keeping_noisy_channels))
  sky = still_sky(bursts: [satellite(0, 36, 37 + swamped)])
  expect worst_of(night_without([:c], sky), 0, night_without([], still_sky())) == taught

  var night = opened(sky)
  observe_then_scan(edit night, sky, 0)
  night.toggle_dish(:c)
  accept_and_return(edit night, sky)
  night.toggle_dish(:c)
  pass(edit night, sky, 9)
  expect Account(night).lost_to_missed_scans() == 9 * 7 * 8
}

type Minutes = Int where 0 <= it <= 120
type Start = Int where 0 <= it < 360

// A spell for which a dish, a channel or both are left out, whatever the console says.
data Lapse { dish: Dish?, channel: array.Channel?, start: Start, minutes: Minutes }

// Does as the console does but for the lapses, which never reach into a review. It also gives what
// the console would have had in use in each minute.
fn with_lapses(lapses: [Lapse], sky: Sky) -> (Night, List<Selection>) {
  var advised: List<Selection> = [Selection()]
  own = run_until_dawn(sky, (edit night) => {
    night.select(advised[advised.size - 1])
    Observer.console.act(edit night)
    advised.push(night.selection)
    for lapse in lapses.filter(it => it.start <= night.now() < it.start + it.minutes) {
      if lapse.dish is some(dish) { exclude(edit night, dish) }
      if lapse.channel is some(channel) { drop(edit night, channel) }
    }
  })

  (own, advised)
}

test "leaving things out costs just the samples that the console would have collected and kept" (
  lapses: List<Lapse>,
  program: Program,
  seed: Seed,
) {
  set_time_limit(120s)
  sky = Sky(program, seed)
  (own, advised) = with_lapses(lapses, sky)
  var missed = 0
  for at, minute in own.minutes {
    if minute.activity != :on_target { continue }

    // The data of a dish that's out is no loss if the next scan would have spoiled it anyway.
    next = own.calibrations.first_where(made => made.start > at)?.selection else advised[at]
    doomed = Dish.all.filter(dish => not (minute.selection.has_dish(dish) or next.has_dish(dish)))
    for pair in advised[at].pairs() {
      if doomed.any(dish => pair.contains(dish)) { continue }
      missed += advised[at].channels().count(
        channel => not (minute.selection.has_pair(pair) and minute.selection.has_channel(channel))
      )
    }
  }

  console = Observer.console.run(sky)
  expect cost(:leaving_idle, Account(own), Account(console), 0) == missed
}
