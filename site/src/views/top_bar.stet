// The title, the clock and the controls for its pace.
import icons { Icon }
import ../rules/programs { clock_time }
import ../session { Speed }
import ../wording

// The pointer rests on the switch's label, and the keyboard on the switch itself.
const autopilot_tip = "Watch the console take its own advice. The night won't set a record."

pub view TopBar() {
  <header>
    <h1><Icon name={icons.satellite_dish}/>"Keeping the Dishes in Step"</h1>
    if session.logged.standing == :practice {
      <span id="practice" class="badge warning">"Practice"</span>
    }
    <p class="clock">
      <time id="clock">{clock_time(session.night.now())}</time>
      <span id="activity" role="status">
        {wording.activity(session.night)}
        if session.is_under_way and not session.is_running { " · clock stopped" }
      </span>
    </p>
    <Pace/>
    <button
      aria-label="Choose a night"
      data-tip="Choose a night"
      on.click={session.show(:night_picker)}
    >
      <Icon name={icons.moon_star}/>
      <span id="night-name">"{session.program.title}, sky {session.seed}"</span>
    </button>
    <button
      class="icon ghost"
      aria-label="How it works"
      data-tip="How it works"
      on.click={session.show(:help)}
    >
      <Icon name={icons.circle_question_mark}/>
    </button>
  </header>
}

view Pace() {
  <div class="controls">
    <button
      class="icon ghost"
      aria-label={if session.is_paused { "Resume" } else { "Pause" }}
      disabled={not session.is_under_way}
      on.click={session.toggle_pause()}
    >
      <Icon name={if session.is_paused { icons.play } else { icons.pause }}/>
    </button>
    <div class="segmented" role="group" aria-label="Speed">
      for speed in Speed.all {
        <button aria-pressed={session.speed == speed} on.click={session.set_speed(speed)}>
          {speed.label}
        </button>
      }
    </div>
    <label>
      <input
        type="checkbox"
        role="switch"
        checked={session.waits_for_alarms}
        on.change={session.set_waits_for_alarms(checked)}
      />
      "Stop for alarms"
    </label>
    <label data-tip={autopilot_tip}>
      <input
        type="checkbox"
        role="switch"
        data-tip={autopilot_tip}
        checked={session.is_automatic}
        disabled={session.night.is_over()}
        on.change={session.toggle_autopilot()}
      />
      "Autopilot"
    </label>
  </div>
}
