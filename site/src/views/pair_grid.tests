import test_tabs { css }
import ../driving {
  at_bad_review, at_first_review, choose_cold_front_412, ignoring_alarms, scan, text, wait_minutes,
}
import ../rules/array { pairs }
import ../rules/sky { Sky }

with test_tabs

test "the first scan has wobbles, but no drift yet" {
  tab = at_first_review()
  expect tab.texts(css(".wobble")).all(cell => cell.to_int() is not none)
  expect tab.texts(css(".drift")).all(cell => cell.is_empty())
}

test "each cell shows what the sky did to its pair" {
  tab = at_bad_review()
  sky = Sky(:first_light, 25)
  (before, latest) = (sky.scan(55, 58), sky.scan(72, 75))
  expect text(tab, "#scan-time") == "Scan of 23:15"
  for index, pair in pairs {
    drift = (latest.phases[index] - before.phases[index]).abs()
    expect text(tab, ".wobble[data-pair='{pair.name()}']") == "{latest.wobbles[index]}"
    expect text(tab, ".drift[data-pair='{pair.name()}']") == "{drift}"
    expect tab.count(css(".wobble.over[data-pair='{pair.name()}']"))
      == (if pair.contains(:h) { 1 } else { 0 })
  }
}

test "after another night is chosen, the scans are of its sky" {
  tab = at_bad_review()
  choose_cold_front_412(tab)
  tab.click("Begin the night")
  wait_minutes(3)
  measured = Sky(:cold_front, 412).scan(0, 3)
  for index, pair in pairs {
    expect text(tab, ".wobble[data-pair='{pair.name()}']") == "{measured.wobbles[index]}"
  }
}

test "an excluded dish's pairs are struck out in both halves" {
  tab = at_bad_review()
  tab.click("Dish H")
  expect tab.count(css(".removed")) == 14 and tab.count(css(".removed[data-pair$=H]")) == 14
}

test "just the pairs that drifted past 60° are marked" {
  tab = ignoring_alarms()
  wait_minutes(90)
  scan(tab)
  drifts = tab.texts(css(".drift")).filter_map(cell => cell.to_int())
  expect drifts.any(drift => 25 < drift <= 60) and drifts.any(drift => drift > 60)
  expect tab.texts(css(".drift.over")) == drifts.filter(drift => drift > 60).map(drift => "{drift}")
}

test "a drift of exactly 60° isn't marked, and one of 61° is" {
  tab = ignoring_alarms()
  wait_minutes(119)
  scan(tab)
  expect tab.texts(css(".drift:not(.over)")).has("60") and tab.texts(css(".drift.over")).has("61")
}
