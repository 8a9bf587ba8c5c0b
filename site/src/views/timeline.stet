// The night from dusk to dawn. Each dish has a lane, and a lane has a stripe for each of the dish's
// seven pairs, in the color of what became of that pair's data.
import ../rules/array { Dish, Pair, dish_count, pairs }
import ../rules/calibration { Calibration }
import ../rules/ledger { Fate, Row }
import ../rules/night { Minute }
import ../rules/programs { clock_time, night_minutes }
import ../rules/schedule
import ../session

// The top of the turbulence track, in tenths of a degree a minute.
const roughest = 60

data Run { stripe: Int, start: Int, end: Int, fate: Fate }

// Joins each pair's minutes into runs that share a fate.
fn runs_of(rows: [Row], dish: Dish) -> List<Run> {
  var runs = List<Run>()
  for stripe, pair in pairs.filter(pair => pair.contains(dish)) {
    var start = 0
    for at, row in rows {
      fate = row.fate(pair)
      if rows.get(at + 1) is some(next) and next.fate(pair) == fate { continue }
      runs.push(Run { stripe, start, end: at + 1, fate })
      start = at + 1
    }
  }

  runs
}

fn outline(runs: [Run], fate: Fate) -> Text {
  runs
    .filter(run => run.fate == fate)
    .map(run => "M{run.start} {run.stripe}H{run.end}v1H{run.start}Z")
    .join("")
}

fn turbulence_outline(minutes: [Minute]) -> Text {
  var path = "M0 {roughest}"
  for at, minute in minutes {
    path.add("V{roughest - Int(minute.reading.turbulence)}H{at + 1}")
  }

  path + "V{roughest}Z"
}

fn percent(minute: Int) -> F64 { 100.0 * F64(minute) / F64(night_minutes) }

pub view Timeline() {
  <div class="timeline">
    <Hours/>
    <span
      class="label"
      tabindex="0"
      data-tip="Turbulence: the rougher the air, the faster the dishes drift"
    >
      "Air"
    </span>
    <svg
      class="air"
      viewBox="0 0 {night_minutes} {roughest}"
      preserveAspectRatio="none"
      role="img"
      aria-label="Turbulence through the night"
    >
      <path d={turbulence_outline(session.night.minutes)}/>
    </svg>
    for dish in Dish.all {
      <span class="label">{dish.letter}</span>
      <Lane dish={dish}/>
    }
    <Cursors/>
  </div>
}

view Hours() {
  <div class="hours note" aria-hidden="true">
    for minute in 0..=night_minutes by 60 {
      <span style.left="{percent(minute)}%">{clock_time(minute)}</span>
    }
  </div>
}

view Lane(dish: Dish) {
  live runs = runs_of(session.rows, dish)

  <svg
    class="lane"
    data-dish={dish.letter}
    viewBox="0 0 {night_minutes} {dish_count - 1}"
    preserveAspectRatio="none"
    role="img"
    aria-label="What became of the data from dish {dish.letter}'s pairs"
  >
    for fate in Fate.all { <path data-fate={fate.name} d={outline(@runs, fate)}/> }
    for made in session.outlook.calibrations key made.start {
      if not made.is_good_for(dish) { <FailedMark made={made} dish={dish}/> }
    }
  </svg>
}

// Covers the gold of a calibration that did nothing for this dish.
view FailedMark(made: Calibration, dish: Dish) {
  <rect
    data-fate={if made.selection.has_dish(dish) { "uncalibrated" } else { "excluded" }}
    x={made.start}
    width={made.end - made.start}
    height={dish_count - 1}
  />
}

view Cursors() {
  <div class="cursors" aria-hidden="true">
    if session.outlook.stage is :returning(_) | :observing
        and schedule.next_calibration(session.outlook) is some(due) {
      <span class="due" data-minute={due} style.left="{percent(due)}%"></span>
    }
    if not session.night.is_over() {
      <span class="now" style.left="{percent(session.night.now())}%"></span>
    }
  </div>
}
