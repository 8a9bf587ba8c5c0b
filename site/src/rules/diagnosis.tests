import ./fixtures {
  accept_and_return, exclude, observe_then_scan, opened, pass, satellite, shaking, still_sky,
}
import ./programs { Program }
import ./sky { Sky }

test "any one, two or three unstable dishes are told from their partners" {
  faulty = Set.of([each(Dish.all), each(Dish.all), each(Dish.all)])
  var scan = Scan {}
  for index, pair in pairs {
    scan.wobbles[index] = if faulty.has(pair.first) or faulty.has(pair.second) { 30 } else { 20 }
  }

  found = unstable_dishes(scan, [])
  expect found.size == faulty.size and found.all(dish => faulty.has(dish))
}

test "of a single shaky pair, the dish that wobbles more against the others is blamed, unless only it has data" {
  worse = each(Dish.f, Dish.g)
  var scan = Scan {}
  for index, pair in pairs {
    scan.wobbles[index] = if pair.name() == "F–G" {
      26
    } else if pair.contains(worse) {
      20
    } else {
      10
    }
  }

  better = if worse == :f { Dish.g } else { :f }
  expect unstable_dishes(scan, []) == [worse] and unstable_dishes(scan, Dish.all) == [worse]
  expect unstable_dishes(scan, [worse]) == [better] and unstable_dishes(scan, [better]) == [worse]
}

test "a dish that's unsteady only against dishes that are going anyway is kept" {
  // G has lost its lock, and the rough air shakes D–E, D–F, B–H and E–H. Without D and H, E is
  // fine.
  found = unstable_dishes(Sky(:cold_front, 548).scan(195, 198), [])
  expect found.size == 3 and [Dish.d, :g, :h].all(dish => found.has(dish))
}

fn scan_shaking(names: Str) -> Scan {
  var scan = Scan {}
  for index, pair in pairs {
    if names.contains(pair.name()) { scan.wobbles[index] = 26 }
  }

  scan
}

test "a dish with data waiting takes the place of one dish, but not of two" {
  expect unstable_dishes(scan_shaking("F–G G–H"), [:g]) == [:g]

  // Once A has taken B's place, C has nothing to be unsteady against.
  star = scan_shaking("A–B B–C A–G A–H C–G C–H D–G D–H E–G E–H")
  expect unstable_dishes(star, []) == [:a, :c, :g, :h]
  expect unstable_dishes(star, [:a]) == [:b, :g, :h]
}

test "the choice is the scan's own, unless that gives up data that one other dish would spare" (
  shaky: List<Pair>,
  unconfirmed: List<Dish>,
) {
  scan = scan_shaking(shaky.map(pair => pair.name()).join(" "))
  by_scan = unstable_dishes(scan, [])
  could_spare = by_scan.any(
    dish => unconfirmed.has(dish) and Dish.all.any(spare => {
      out = by_scan.filter(other => other != dish) + [spare]
      not unconfirmed.has(spare) and shaky.all(pair => out.has(pair.first) or out.has(pair.second))
    })
  )

  expect (unstable_dishes(scan, unconfirmed) == by_scan) == not could_spare
}

test "looking back, the console would have excluded just what it advised at the time" (
  visits: List<(Dish, Bool)>,
) {
  // In air this rough, the longest pairs are unsteady, so there's a choice of which dish goes.
  sky = Sky.scripted(List.filled(360, 5.0), [], [satellite(0, 20, 60)], 1)
  var night = opened(sky), advised_out = List<List<Dish>>()
  for (switched, takes_advice) in visits {
    night.toggle_dish(switched)
    observe_then_scan(edit night, sky, 4)
    if night.stage is not :reviewing(_) { break }
    advised = recommended(night)
    advised_out.push(Dish.all.filter(dish => not advised.has_dish(dish)))
    if takes_advice { night.select(advised) }
    accept_and_return(edit night, sky)
  }

  expect night.calibrations[1..].map(made => would_have_excluded(night, made)) == advised_out
}

test "every simulated fault is found, whatever the weather" {
  sky = Sky(each(Program.all), each(1..11))
  for fault in sky.faults {
    expect unstable_dishes(sky.scan(fault.start + 10, fault.start + 13), [fault.dish])
      .has(fault.dish)
  }
}

test "interference isn't blamed on a dish" {
  sky = still_sky(bursts: [satellite(6, 10, 30)])
  var night = opened(sky)
  observe_then_scan(edit night, sky, 10)
  expect recommended(night).pairs().size == 28
  expect recommended(night).channels() == [0, 1, 2, 3, 4, 5, 7]
}

test "a channel is suspect from its first noisy minute until it has had five quiet ones" {
  sky = still_sky(bursts: [satellite(1, 10, 12)])
  var night = opened(sky), suspect_at = List<Int>()
  for _ in 0..20 {
    pass(edit night, sky, 1)
    if is_suspect(night, 1) { suspect_at.push(night.now()) }
  }

  expect suspect_at == [11, 12, 13, 14, 15, 16]
}

test "an excluded dish is invited back only by a scan that shows it steady" {
  sky = still_sky(faults: [shaking(:e, 10, 25)])
  var night = opened(sky)
  observe_then_scan(edit night, sky, 10)
  expect not recommended(night).has_dish(:e)
  exclude(edit night, :e)
  accept_and_return(edit night, sky)
  pass(edit night, sky, 10)
  expect not recommended(night).has_dish(:e)
  observe_then_scan(edit night, sky, 0)
  expect recommended(night).has_dish(:e)
}
