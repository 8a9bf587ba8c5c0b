import ../logs { consoles_but, flown_until_dawn, opened_without }
import ./diagnosis
import ./presses { Presses, press }
import ./programs { Program, Seed }
import ./array

test "a calibration that's a minute early, a minute late or missed isn't as advised" {
  last = "03:55 calibrate, 04:00 accept"
  expect was_as_advised(consoles_but([]))
  expect not was_as_advised(consoles_but([(last, "03:54 calibrate, 03:59 accept")]))
  expect not was_as_advised(consoles_but([(", {last}", "")]))
  expect not was_as_advised(consoles_but([
    ("02:57 calibrate, 03:02 accept", "02:58 calibrate, 03:03 accept"),
  ]))
}

test "calling off is as advised only if it changes nothing" {
  due = "01:31 calibrate"
  expect was_as_advised(consoles_but([(due, "01:00 calibrate, 01:00 cancel, {due}")]))
  expect was_as_advised(consoles_but([(due, "{due}, 01:31 cancel, {due}")]))
  expect not was_as_advised(consoles_but([(due, "01:00 calibrate, 01:01 cancel, {due}")]))
  expect not was_as_advised(consoles_but([("04:00 accept", "03:55 cancel")]))
  expect not was_as_advised(consoles_but([("04:00 accept", "03:58 cancel")]))
}

test "an order is judged by the card as it stood, whatever is switched later in that minute" {
  var logged = opened_without("G H")
  logged.make(:calibrate, :trainee)
  logged.toggle_dish(:g)
  logged.toggle_dish(:h)
  expect was_as_advised(flown_until_dawn(logged))
}

test "with the advised discards, the dishes turn just as they did and no advice is left untaken" (
  program: Program,
  seed: Seed,
  presses: Presses,
) {
  var logged = LoggedNight(program, seed)
  for pressed in presses { press(edit logged, pressed) }

  advised = with_advised_discards(logged)
  expect advised.minutes.map(it => it.activity) == logged.night.minutes.map(it => it.activity)
  expect advised.calibrations.all(made => made.is_good_for_all())
  for at, minute in advised.minutes {
    expect minute.selection.channels()
      == array.channels.filter(channel => not diagnosis.was_noisy_before(advised, at, channel))
  }
}
