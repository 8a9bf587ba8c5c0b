// The latest scan's two measurements of every pair. A dish's pairs lie along its row and its
// column, so an unstable dish shows as a line of red that runs into its letter.
import ../rules/array { Dish, Pair }
import ../rules/calibration { drift_limit, wobble_limit }
import ../rules/programs { clock_time }
import ../session

table Measure | limit: Int {
  wobble      | wobble_limit
  drift       | drift_limit
}

fn measured(measure: Measure, pair: Pair) -> Int? {
  latest = try session.latest_calibration
  match measure {
    :wobble => latest.wobble(pair)
    :drift => latest.drift_since(try session.previous_calibration, pair)
  }
}

pub view PairGrid() {
  <section class="panel" aria-label="Pairs">
    <header>
      <h2>"Pairs"</h2>
      <p class="note" id="scan-time">
        if session.latest_calibration is some(latest) {
          "Scan of {clock_time(latest.end)}"
        } else {
          "No scan yet"
        }
      </p>
    </header>
    <div class="grid">
      for row in Dish.all {
        for column in Dish.all {
          if Pair.between(row, column) is some(pair) {
            <Cell pair={pair} measure={if row == pair.second { :wobble } else { :drift }}/>
          } else {
            <b>{row.letter}</b>
          }
        }
      }
    </div>
    <p class="note legend">
      <span tabindex="0" data-tip="How much the pair shook during the scan">
        "◣ Wobble, up to {wobble_limit}°"
      </span>
      <span tabindex="0" data-tip="How far the pair moved since the scan before">
        "Drift, up to {drift_limit}° ◥"
      </span>
    </p>
  </section>
}

view Cell(pair: Pair, measure: Measure) {
  live degrees = measured(measure, pair)
  live amount = @degrees else 0
  live is_in_use = session.night.selection.has_pair(pair)
  live description = "{pair.name()}, {pair.meters().to_fixed(0)} m apart: "
    + (if @degrees is none { "no {measure.name} measured" } else { "{@amount}° of {measure.name}" })
    + (if @is_in_use { "" } else { ", excluded" })

  <span
    class="cell {measure.name}"
    class.over={@amount > measure.limit}
    class.removed={not @is_in_use}
    style.--fill="{min(100 * @amount / measure.limit, 100)}%"
    role="img"
    aria-label={@description}
    data-pair={pair.name()}
    data-tip={@description}
  >
    if @degrees is not none { "{@amount}" }
  </span>
}
