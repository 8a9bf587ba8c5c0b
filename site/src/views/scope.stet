// The dishes' signals laid over each other, which shows how far out of step they are. In a review
// that's measured, and at any other time it's the console's estimate.
import ../rules/array { Dish }
import ../rules/calibration { drift_limit }
import ../rules/schedule
import ../session

// Across the drawing, one unit is one degree of phase.
const span = 720
const wave = "M" + List.filled_by(145, step => wave_point(10 * step - 360)).join(" ")

// The meter's scale runs past the limit, so that overshooting shows.
const meter_degrees = 80

fn wave_point(degrees: Int) -> Text {
  "{degrees} {(-46.0 * F64(degrees).to_radians().sin()).to_fixed(1)}"
}

data Spread { is_measured: Bool, degrees: Int, offsets: List<(Dish, F64)> }

live dishes = session.night.selection.dishes()
live spread = measured() else estimated()

fn measured() -> Spread? {
  latest = try session.night.draft()
  previous = try session.previous_calibration
  Spread {
    is_measured: true,
    degrees: try latest.selection.pairs().map(pair => latest.drift_since(previous, pair)).max(),
    offsets: @dishes.map(dish => (dish, latest.error_since(previous, dish))),
  }
}

// Nobody knows which dish has gone which way, so they're fanned out evenly.
fn estimated() -> Spread {
  degrees = schedule.estimated_drift(session.night)
  Spread {
    is_measured: false,
    degrees: degrees.round().to_int_clamped(),
    offsets: @dishes.map(dish => (dish, degrees * (F64(Int(dish)) / F64(Dish.all.size - 1) - 0.5))),
  }
}

fn within_a_turn(degrees: F64) -> F64 { (degrees + 180.0).floor_mod(360.0) - 180.0 }

pub view Scope() {
  <section class="panel" class.over={@spread.degrees > drift_limit} aria-label="Signals">
    <header>
      <h2>"Signals"</h2>
      <p class="note" id="drift">
        if @spread.is_measured { "Worst drift, measured: " } else { "Worst drift, estimated: " }
        <strong>"{@spread.degrees}°"</strong>
      </p>
    </header>
    <svg viewBox="0 -55 {span} 110" preserveAspectRatio="none" aria-hidden="true">
      for (dish, offset) in @spread.offsets key dish {
        <path
          d={wave}
          stroke="hsl({150 + 22 * Int(dish)} 85% 68%)"
          style.transform="translateX({within_a_turn(offset)}px)"
        />
      }
    </svg>
    <div class="meter" aria-hidden="true">
      <span class="fill" style.width="{min(100 * @spread.degrees / meter_degrees, 100)}%"></span>
      <span class="limit note" style.left="{100 * drift_limit / meter_degrees}%">
        "{drift_limit}° limit"
      </span>
    </div>
  </section>
}
