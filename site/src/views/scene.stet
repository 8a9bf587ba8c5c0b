// The view from the control room's window: the sky, the air and the dishes.
import math
import random
import ../rules/array { Dish }
import ../rules/night { Stage, turn_minutes }
import ../rules/programs { night_minutes }
import ../session

const width = 1000.0
const height = 210.0

data Point { x: F64, y: F64 }

const target = Point { x: 150.0, y: 32.0 }
const calibrator = Point { x: 850.0, y: 32.0 }

// The sources are so far away that all the dishes lean the same way, by this many degrees.
const widest_tilt = 36

data Star { at: Point, radius: F64, glow: F64 }

const stars = scatter_stars()

// There are stars beyond the right edge too, which the night carries into view.
fn scatter_stars() -> List<Star> {
  var rng = random.new(3)
  List.filled_by(190, _ => Star {
    at: Point { x: 1.2 * width * rng.float(), y: 165.0 * rng.float() },
    radius: 0.4 + 0.8 * rng.float().powi(3),
    glow: 0.25 + 0.7 * rng.float(),
  })
}

live night_share = F64(session.night.now()) / F64(night_minutes)
live turbulence = F64(session.night.minutes.last()?.reading.turbulence else 15) / 10.0

// The dishes are drawn toward where they'll point when this minute ends, and the style sheet takes
// a minute to get them there.
fn tilt(stage: Stage) -> Int {
  distance = match stage {
    :returning(_) => stage.distance() - 1
    :leaving(_) => stage.distance() + 1
    else => stage.distance()
  }

  2 * widest_tilt * distance / turn_minutes - widest_tilt
}

pub view Scene() {
  live stage = session.night.stage
  live is_parked = session.night.is_over()
  live is_scanning = @stage is :scanning(_) | :reviewing(_)

  <svg
    class="scene"
    class.observing={@stage == :observing}
    class.scanning={@is_scanning}
    class.parked={@is_parked}
    class.stopped={not session.is_running}
    style.transition-duration="{session.speed.minute.ms()}ms"
    viewBox="0 0 {width} {height}"
    role="img"
    aria-label="Eight dishes under the night sky"
  >
    <Heavens/>
    <Air/>
    <path
      class="far-hills"
      d="M0 168 70 150 130 160 210 139 270 156 350 149 440 164 540 152 610 160 700 141 760 153 850 136 930 157 1000 148V210H0Z"
    />
    <path class="plain" d="M0 182Q250 170 500 176T1000 178V210H0Z"/>
    for index, dish in Dish.all key dish {
      <Antenna
        dish={dish}
        x={95.0 + 116.0 * F64(index)}
        degrees={if @is_parked { 0 } else { tilt(@stage) }}
      />
    }
    <Sources/>
  </svg>
}

view Heavens() {
  <defs>
    <linearGradient id="sky" x2="0" y2="1">
      <stop offset="0" stop-color="#080d24"/>
      <stop offset="0.8" stop-color="#1d2b5c"/>
    </linearGradient>
    <linearGradient id="twilight" x2="0" y2="1">
      <stop offset="0.1" stop-color="#7a4a9e" stop-opacity="0"/>
      <stop offset="0.55" stop-color="#b0568f" stop-opacity="0.5"/>
      <stop offset="0.8" stop-color="#ffab6b"/>
    </linearGradient>
    <linearGradient id="beam" x2="0" y2="1">
      <stop offset="0" stop-color="currentColor" stop-opacity="0"/>
      <stop offset="1" stop-color="currentColor" stop-opacity="0.38"/>
    </linearGradient>
  </defs>
  <rect width={width} height={height} fill="url(#sky)"/>
  <g class="stars" style.transform="translateX({-0.2 * width * @night_share}px)">
    for index, star in stars key index {
      <circle cx={star.at.x} cy={star.at.y} r={star.radius} opacity={star.glow}/>
    }
  </g>
  <rect width={width} height={height} fill="url(#twilight)" opacity={twilight(@night_share)}/>
}

// The glow of dusk fades in the first part of the night, and dawn's grows in the last.
fn twilight(share: F64) -> F64 { max(max(0.55 - 5.0 * share, 6.0 * share - 5.0), 0.0) }

// Wavefronts on their way down, which the air crumples more the lower they get.
view Air() {
  for layer in 1..=3 {
    <g
      class="air"
      style.transform="translateY({54 + 16 * layer}px) scaleY({@turbulence * F64(layer) / 7.0})"
    >
      <path d={wavefront(layer)} style.animation-duration="{34 - 7 * layer}s"/>
    </g>
  }
}

// It repeats after one width, so that it can slide for ever.
fn wavefront(layer: Int) -> Text {
  points = List.filled_by(201, step => {
    turn = math.tau * F64(step) / 100.0 + F64(layer)
    "{step * 10} {(5.0 * (5.0 * turn).sin() + 3.0 * (F64(9 + 2 * layer) * turn).sin()).to_fixed(1)}"
  })

  "M{points.join(" ")}"
}

view Sources() {
  <g class="source target" transform="translate({target.x} {target.y})">
    <circle class="reticle" r="15"/>
    <ellipse rx="8" ry="3.5" transform="rotate(-30)" opacity="0.45"/>
    <circle r="2.2"/>
    <text x="-24" y="4" text-anchor="end">"Target"</text>
  </g>
  <g class="source calibrator" transform="translate({calibrator.x} {calibrator.y})">
    <circle class="reticle" r="15"/>
    <path d="M0-10 2-2 10 0 2 2 0 10-2 2-10 0-2-2Z"/>
    <text x="24" y="4">"Calibrator"</text>
  </g>
}

view Antenna(dish: Dish, x: F64, degrees: Int) {
  <g
    class="antenna"
    class.excluded={not session.night.selection.has_dish(dish)}
    transform="translate({x} 166)"
  >
    <path class="mount" d="M-3 0H3L9 26H13V29H-13V26H-9Z"/>
    <g class="head" style.transform="rotate({degrees}deg)">
      <path class="beam" fill="url(#beam)" d="M-22-14V-170H22V-14Z"/>
      <path class="struts" d="M-17-13 0-32 17-13"/>
      <path class="bowl" d="M-24-14Q0 12 24-14Z"/>
      <ellipse class="rim" cy="-14" rx="24" ry="3.5"/>
      <circle class="feed" cy="-32" r="2.2"/>
    </g>
    <text x="22" y="30">{dish.letter}</text>
  </g>
}
