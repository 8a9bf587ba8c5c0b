import ../rules/observers { Observer }
import ../rules/programs { Program }
import ../rules/sky { Sky }

test "the picture is made of every usable sample, and of no other" {
  night = each(Observer.all).run(Sky(:long_night, 3))
  expect coverage(night).values().sum() == ledger.samples(ledger.rows_of(night), :usable)
}

test "a point of light appears where it is" {
  night = Observer.console.run(Sky(:first_light, 1))
  pixels = picture([Blob { x: 0.25, y: -0.125, radius: 0.0, flux: 10.0 }], coverage(night))
  expect pixels[42 * side + 84] == 1.0
  expect pixels[70 * side + 28].abs() < 0.1
}

test "with no data the picture is blank" {
  expect picture(targets.blobs(:first_light), coverage(Night())).all(pixel => pixel == 0.0)
}

// How far the observer's picture is from one in which every ripple within reach is known.
fn error_of(observer: Observer, program: Program) -> F64 {
  var everything = Map<Ripple, Int>()
  for across in -finest..=finest {
    for down in -finest..=finest {
      if 0 < across * across + down * down <= finest * finest {
        everything[facing_right(Ripple { across, down })] = 1_000_000
      }
    }
  }

  blobs = targets.blobs(program)
  made = picture(blobs, coverage(observer.run(Sky(program, 1))))
  math.sum_of_pairs(made, picture(blobs, everything), (a, b) => (a - b).powi(2))
}

test "a well-run night makes a truer picture than a careless one" {
  set_time_limit(120s)
  program = each(Program.all)
  expect error_of(:console, program) < error_of(:dusk_and_dawn, program)
}
