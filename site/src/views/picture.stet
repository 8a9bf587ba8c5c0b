// The picture of the target that a night's usable data makes.
import browser
import ../imaging/synthesis { side }
import ../imaging/targets
import ../rules/night { Night }
import ../session

// From empty sky to the brightest point.
const colors: [[F64; 3]] = [
  [4.0, 5.0, 16.0], [40.0, 16.0, 84.0], [130.0, 36.0, 118.0],
  [222.0, 76.0, 84.0], [252.0, 160.0, 70.0], [255.0, 250.0, 205.0],
]

fn color_of(brightness: F64) -> Text {
  // The faint parts are lifted, as astronomers do. A little of what's below zero shows too.
  along = ((brightness + 0.12) / 1.12).clamp(0.0, 1.0) * F64(colors.size - 1)
  stop = along.floor().to_int_clamped(0, colors.size - 2)
  share = along - F64(stop)
  mixed =
    List.filled_by(3, part => colors[stop][part] * (1.0 - share) + colors[stop + 1][part] * share)
  "rgb({mixed[0].round()} {mixed[1].round()} {mixed[2].round()})"
}

fn paint(canvas: HTMLCanvasElement, night: Night) {
  pen = canvas.get_context("2d") else return
  coverage = synthesis.coverage(night)
  if coverage.is_empty() { return }
  for index, brightness in synthesis.picture(targets.blobs(session.program), coverage) {
    pen.fill_style = color_of(brightness)
    pen.fill_rect(index % side, index / side, 1, 1)
  }
}

// What's usable changes only with the calibrations, or when a log is opened, so that's when the
// canvas is made afresh.
pub view Picture(night: Night, label: Str) {
  <canvas
    key={(session.logs_opened, night.calibrations.size)}
    width={side}
    height={side}
    role="img"
    aria-label={label}
    on.mount={paint(element, night)}
  ></canvas>
}

pub view TargetPanel() {
  <section class="panel" aria-label="The target">
    <div class="frame"><Picture night={session.night} label="Your picture of the target"/></div>
    <div class="caption">
      <header><h2>"The target"</h2></header>
      <p class="note">
        if session.usable > 0 {
          "Made from your usable data alone. More pairs and more hours clear the streaks."
        } else {
          "Nothing to see yet. A picture forms once two good calibrations have data between them."
        }
      </p>
    </div>
  </section>
}
