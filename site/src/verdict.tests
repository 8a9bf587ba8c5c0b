import ./logs {
  banked, consoles_but, flown_until_dawn, opened_without, play_until_dawn,
  play_with_advised_discards, replayed, with_f_and_g_unsteady,
}
import ./rules/fixtures { night_of, still_sky, with_fixed_visits }
import ./rules/array { Dish }
import ./rules/logged_night { LoggedNight }
import ./rules/night { Night, last_call }
import ./rules/observers { Observer }
import ./rules/presses { Delay, Press, press }
import ./rules/programs { Program, Seed }
import ./rules/sky { Sky }
import ./rules/moves { Move }

test "dawn says who is ahead, and by how much" {
  bold = ledger.usable_in(night_of(still_sky(), [27]))
  fussy = ledger.usable_in(night_of(still_sky(), [10, 10]))
  expect who_is_ahead(bold, fussy) == "You beat the console's advice by 7.0 min."
  expect who_is_ahead(fussy, bold) == "The console's advice would have banked 7.0 min more."
  expect percent_of_console(bold, fussy) == 135 and percent_of_console(fussy, bold) == 74
}

test "a gap that's too small to show is a match" {
  expect who_is_ahead(20, 31) == "You matched the console's advice."
  expect who_is_ahead(20, 32) == "The console's advice would have banked 0.1 min more."
}

fn at_dawn(logged: LoggedNight) -> Text {
  console = Observer.console.run(Sky(logged.program, logged.seed))
  "{who_is_ahead(ledger.usable_in(logged.night), ledger.usable_in(console))} {lesson(logged, console)}"
}

// Takes all the advice on discards at once, and calibrates at just these times.
fn calibrating_at(times: Str, take logged: LoggedNight) -> LoggedNight {
  play_with_advised_discards(logged, (edit own) => {
    if times.contains(programs.clock_time(own.night.now())) { own.make(:calibrate, :trainee) }
  })
}

fn visiting_for(minutes: Int, program: Program, seed: Seed) -> LoggedNight {
  scans = with_fixed_visits(minutes, Sky(program, seed)).calibrations
  times = scans[1..].map(made => programs.clock_time(made.start - 2))
  calibrating_at(times.join(" "), LoggedNight(program, seed))
}

fn figures(night: Night, fates: [Fate]) -> Text {
  fates.map(fate => wording.minutes(ledger.samples(ledger.rows_of(night), fate))).join(" ")
}

test "a trainee who beats the console with 25-minute visits isn't told to change them" {
  (own, console) = (visiting_for(25, :cold_front, 14), Observer.console.run(Sky(:cold_front, 14)))
  expect figures(own.night, [:drifted]) == "12.4" and figures(console, [:drifted]) == "4.8"
  expect at_dawn(own) == "You beat the console's advice by 7.1 min. No one habit cost much."
}

test "25-minute visits that fall behind by under 2 minutes get no lesson, whatever drifted" {
  (own, console) = (visiting_for(25, :cold_front, 3), Observer.console.run(Sky(:cold_front, 3)))
  expect figures(own.night, [:usable, :turning, :calibrating, :drifted]) == "231.3 44.0 36.0 16.1"
  expect figures(console, [:usable, :turning, :calibrating, :drifted]) == "233.0 48.0 39.0 6.3"
  expect lesson(own, console) == no_lesson
}

test "visits of 2 hours are told to calibrate sooner" {
  sky = Sky(:cold_front, 3)
  own = visiting_for(120, :cold_front, 3)
  expect figures(own.night, [:usable, :drifted]) == "106.1 160.4"
  expect lesson(own, Observer.console.run(sky)).starts_with("Calibrate sooner")
}

test "visits of 5 minutes are told to calibrate less often" {
  sky = Sky(:first_light, 25)
  own = visiting_for(5, :first_light, 25)
  expect figures(own.night, [:usable, :turning, :calibrating, :drifted]) == "136.1 120.0 93.0 0.0"
  expect lesson(own, Observer.console.run(sky)).starts_with("Calibrate less often")
}

test "someone whose only mistake is to stay too long is told to calibrate sooner" {
  rough = calibrating_at("23:25 00:52 02:19 03:46 03:55", LoggedNight(:long_night, 54))
  expect banked(rough.night) == "37.9"
  expect at_dawn(rough)
    == "The console's advice would have banked 112.2 min more. {remedy(:staying_too_long)}"

  calm = calibrating_at("23:05 00:12 01:19 02:26 03:33 03:55", LoggedNight(:first_light, 25))
  expect banked(calm.night) == "256.4"
  expect at_dawn(calm)
    == "The console's advice would have banked 19.3 min more. {remedy(:staying_too_long)}"
}

test "a calibration that the card called for, to make up for a poor one, isn't bad timing" {
  expect at_dawn(flown_until_dawn(opened_without("C D E F G H")))
    == "The console's advice would have banked 6.8 min more. No one habit cost much."
}

test "the autopilot, the console's night and dawn all keep the dish that has data waiting" {
  logged = flown_until_dawn(replayed(with_f_and_g_unsteady))
  expect logged.night.calibrations[4].selection.dishes() == [:a, :b, :c, :d, :e, :g, :h]
  expect banked(logged.night) == "230.7"
  expect at_dawn(logged) == "You matched the console's advice. No one habit cost much."
}

test "the console's own log matches it" {
  expect banked(consoles_but([]).night) == "275.6"
  expect at_dawn(consoles_but([])) == "You matched the console's advice. No one habit cost much."
}

test "a healthy dish that's idle isn't charged with the faulty one that's out beside it" {
  idle = ("23:24 accept", "23:24 accept, 23:30 exclude A, 23:55 include A")
  both = consoles_but([idle, ("22:57 restore 3", "22:42 restore 3")])
  expect banked(both.night) == "264.2" and at_dawn(both).ends_with(remedy(:keeping_noisy_channels))
  alone = consoles_but([idle])
  expect banked(alone.night) == "270.3" and at_dawn(alone).ends_with(remedy(:leaving_idle))
}

test "a quiet channel that's idle isn't charged with the noisy one that's out beside it" {
  expect at_dawn(consoles_but([("22:40 accept", "22:40 accept, 22:43 drop 5, 22:52 restore 5")]))
    == "The console's advice would have banked 0.8 min more. No one habit cost much."
}

test "excluding a dish as it loses its lock, before any scan shows that, is no mistake" {
  early = consoles_but([("23:19 calibrate, 23:24 exclude H", "23:09 exclude H, 23:19 calibrate")])
  expect banked(early.night) == "275.6"
  expect at_dawn(early) == "You matched the console's advice. No one habit cost much."
}

test "a healthy dish that missed just the opening calibration gets its lesson" {
  own = consoles_but([
    ("22:03 accept", "22:03 exclude H, 22:03 accept, 22:03 include H"),
    ("22:35 calibrate, 22:40 accept, ", ""),
  ])
  expect banked(own.night) == "273.0"
  expect at_dawn(own)
    == "The console's advice would have banked 2.6 min more. Keep healthy dishes in their calibrations."
}

test "calling off the last calibration too late for another is taught as not ending with one" {
  own = consoles_but([("03:55 calibrate, 04:00 accept", "03:52 calibrate, 03:54 cancel")])
  expect figures(own.night, [:usable, :waiting]) == "224.6 52.0"
  expect at_dawn(own)
    == "The console's advice would have banked 51.0 min more. End the night with a calibration."
}

test "one order that's called off late in its scan is taught as calibrating too often" {
  own = consoles_but([("01:31 calibrate", "01:00 calibrate, 01:04 cancel, 01:31 calibrate")])
  expect banked(own.night) == "269.6"
  expect at_dawn(own)
    == "The console's advice would have banked 6.0 min more. Calibrate less often while the air is calm."
}

// If a scan is under review, accepts it without the dish, and brings the dish straight back.
fn accept_without(edit logged: LoggedNight, dish: Dish) {
  if logged.night.stage is not :reviewing(_) or not logged.night.selection.has_dish(dish) { return }
  for move in [Move.exclude(dish), :accept, :include(dish)] { logged.make(move, :trainee) }
}

test "leaving a healthy dish out of every calibration gets its own lesson" {
  logged = play_until_dawn(LoggedNight(:first_light, 25), (edit own) => {
    own.take_advice(:trainee)
    accept_without(edit own, :a)
    own.fly()
  })

  console = Observer.console.run(Sky(:first_light, 25))
  expect lesson(logged, console) == "Keep healthy dishes in their calibrations."
}

type Visit = Int where 5 <= it <= 60

// How long a trainee stays on the target, and which kinds of advice they take.
data Style { visit: Visit, mends: Bool, drops: Bool, restores: Bool }

fn Style.takes(self, switch: Move, night: Night) -> Bool {
  is_mending = @mends and night.stage is :reviewing(_)
  match switch {
    :exclude(_) => is_mending
    :drop(_) => is_mending or @drops
    else => @restores
  }
}

// Runs a night, and lists the kinds of advice on discards that went unheeded at some point.
fn play(style: Style, take logged: LoggedNight) -> (LoggedNight, Set<Habit>) {
  var unheeded = Set<Habit>()
  finished = play_until_dawn(logged, (edit own) => {
    for switch in moves.suggested(own.night) {
      if style.takes(switch, own.night) { own.make(switch, :trainee) }
    }

    if own.night.draft() is some(draft) and not draft.is_good_for_all() {
      unheeded.add(:accepting_bad_scans)
    }

    for left in moves.suggested(own.night) {
      if left is :drop(_) { unheeded.add(:keeping_noisy_channels) }
      if left is :include(_) | :restore(_) { unheeded.add(:leaving_idle) }
    }

    own.make(:accept, :trainee)
    last = own.night.calibrations.last() else return
    if own.night.now() == min(last.end + 2 + style.visit, last_call) {
      own.make(:calibrate, :trainee)
    }
  })

  (finished, unheeded)
}

test "a lesson on discards is never about advice that the trainee always took" (
  style: Style,
  program: Program,
  seed: Seed,
) {
  set_time_limit(120s)
  sky = Sky(program, seed)
  (own, unheeded) = play(style, LoggedNight(program, seed))
  taught = lesson(own, Observer.console.run(sky))
  for habit in [
    Habit.accepting_bad_scans,
    :leaving_out_of_scans,
    :keeping_noisy_channels,
    :leaving_idle,
  ] {
    if taught == remedy(habit) { expect unheeded.has(habit) }
  }
}

test "a lesson on timing goes only to someone who's told that they're behind" (
  style: Style,
  program: Program,
  seed: Seed,
) {
  set_time_limit(120s)
  sky = Sky(program, seed)
  (own, console) = (play(style, LoggedNight(program, seed)).0, Observer.console.run(sky))
  if lesson(own, console).starts_with("Calibrate") {
    expect who_is_ahead(ledger.usable_in(own.night), ledger.usable_in(console))
      .ends_with("min more.")
  }
}

// Scans when the other night did and discards as the console would, but also leaves each of these
// dishes out of a review in turn, and brings it back just after.
fn leaving_out(dishes: [Dish?], other: Night, take logged: LoggedNight) -> LoggedNight {
  play_until_dawn(logged, (edit own) => {
    own.take_advice(:trainee)
    if dishes.get(own.night.calibrations.size) is some(some(dish)) {
      accept_without(edit own, dish)
    }

    own.make(:accept, :trainee)
    if other.calibrations.any(made => made.start == own.night.now() + 2) {
      own.make(:calibrate, :trainee)
    }
  })
}

fn excess_of(own: [ledger.Row], console: [ledger.Row], fate: Fate) -> Int {
  ledger.samples(own, fate) - ledger.samples(console, fate)
}

test "whichever dishes were left out of whichever reviews, dawn explains the loss" (
  dishes: List<Dish?>,
  program: Program,
  seed: Seed,
) {
  set_time_limit(120s)
  sky = Sky(program, seed)
  console = Observer.console.run(sky)
  own = leaving_out(dishes, console, LoggedNight(program, seed))
  lost = excess_of(ledger.rows_of(own.night), ledger.rows_of(console), :uncalibrated)
  if lost >= 2 * 224 {
    expect lesson(own, console) == "Keep healthy dishes in their calibrations."
  }

  if own.night.calibrations == console.calibrations { expect lesson(own, console) == no_lesson }
}

type Stay = Int where 0 <= it <= 120

// A visit to the target, and the order that ends it, which may be called off some minutes later.
data Plan { stay: Stay, calls_off: Delay? }

// Takes all the advice on discards at once, and keeps to the plans in turn, round and round.
fn keeping_to(plans: [Plan], heeds_last_call: Bool, take logged: LoggedNight) -> LoggedNight {
  var turn = 0, stayed = 0, call_off_at: Int? = none
  play_with_advised_discards(logged, (edit own) => {
    now = own.night.now()
    if own.night.stage == :observing and not plans.is_empty() {
      plan = plans[turn % plans.size]
      stayed += 1
      if stayed > plan.stay {
        own.make(:calibrate, :trainee)
        (turn, stayed, call_off_at) = (turn + 1, 0, plan.calls_off.map(delay => now + delay))
      }
    }

    if call_off_at == now { own.make(:call_off, :trainee) }
    if heeds_last_call and now == last_call { own.make(:calibrate, :trainee) }
  })
}

test "for someone who takes all the advice on discards, timing and the last visit explain the gap" (
  plans: List<Plan>,
  heeds_last_call: Bool,
  program: Program,
  seed: Seed,
) {
  set_time_limit(120s)
  own = keeping_to(plans, heeds_last_call, LoggedNight(program, seed))
  rows = ledger.rows_of(own.night)
  console = ledger.rows_of(Observer.console.run(Sky(program, seed)))
  unconfirmed = max(excess_of(rows, console, :waiting), 0)
  timing = -excess_of(rows, console, :usable) - unconfirmed
  overhead = excess_of(rows, console, :turning) + excess_of(rows, console, :calibrating)
  taught = if max(timing, unconfirmed) < 2 * 224 {
    no_lesson
  } else if unconfirmed > timing {
    remedy(:ending_unconfirmed)
  } else if excess_of(rows, console, :drifted) >= overhead {
    remedy(:staying_too_long)
  } else {
    remedy(:calibrating_too_often)
  }

  expect at_dawn(own).ends_with(taught)
}

type Pause = Int where 0 <= it <= 40

// What a trainee does besides, some minutes after the first review or their last mischief.
data Mischief { pause: Pause, presses: [Press; 4] }

// An order is given only to be called off before the clock moves.
fn press_without_changing_the_timing(edit logged: LoggedNight, pressed: Press) {
  match pressed {
    :dish(_) | :channel(_) | :advice => press(edit logged, pressed)
    :slip(_) => if logged.night.can_calibrate() { press(edit logged, :slip(0)) }
    :wait(_) | :order | :visit(_) | :autopilot => {}
  }
}

test "whoever calibrates exactly when the card says is never told to change their timing" (
  mischiefs: List<Mischief>,
  mends: Bool,
  program: Program,
  seed: Seed,
) {
  set_time_limit(120s)
  var next = 0, last = 3
  logged = play_until_dawn(LoggedNight(program, seed), (edit own) => {
    if mends and own.night.stage is :reviewing(_) { own.take_advice(:trainee) }
    while mischiefs.get(next) is some(mischief) and last + mischief.pause == own.night.now() {
      for pressed in mischief.presses { press_without_changing_the_timing(edit own, pressed) }

      (next, last) = (next + 1, own.night.now())
    }

    own.make(:accept, :trainee)
    if wording.message(own.night).headline is "Time to calibrate" | "Last call: calibrate now" {
      own.make(:calibrate, :trainee)
    }
  })

  expect not at_dawn(logged).contains("Calibrate")
}
