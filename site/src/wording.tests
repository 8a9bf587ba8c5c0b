import ./rules/array { Pair, Selection }
import ./rules/instruments { Scan }

fn headline_when_f_and_g_wobble_by(degrees: u8) -> Text {
  var scan = Scan {}
  scan.wobbles[Pair { first: :f, second: :g }.index()] = degrees
  review(Calibration { start: 0, end: 3, scan, selection: Selection() }).headline
}

test headline_when_f_and_g_wobble_by {
  25 => "Good calibration for 8 dishes"
  26 => "Good for only 6 of 8 dishes"
}

test "any number of samples is shown to the nearest tenth of a minute" {
  for samples in 0..=360 * 224 {
    tenths = (10 * samples + 112) / 224
    expect minutes(samples) == "{tenths / 10}.{tenths % 10}"
  }
}
