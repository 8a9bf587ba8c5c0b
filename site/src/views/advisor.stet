// The card in which the console advises, and the trainee answers.
import ../rules/ledger
import ../rules/outcome
import ../session
import ../verdict
import ../wording { Message }

pub view Advisor() {
  live is_over = session.night.is_over()
  live message = if @is_over { farewell() } else { wording.message(session.night) }
  live suggestions = if @is_over { [] } else { wording.suggestions(session.night) }

  <section class="panel console" aria-label="The console's advice" data-tone={@message.tone.name}>
    <div class="message">
      <h2 id="headline">{@message.headline}</h2>
      if session.night.stage is :reviewing(_) { <Stakes/> }
      <p id="detail">{@message.detail}</p>
      if not @suggestions.is_empty() {
        <div class="suggestions">
          <ul>
            for line in @suggestions { <li>{line}</li> }
          </ul>
          <button class="small" on.click={session.take_advice()}>"Take the advice"</button>
        </div>
      }
      // These come and go as the clock runs, so they go where they can't move a button.
      for line in @message.cautions { <p class="caution">{line}</p> }
    </div>
    if @is_over { <Encore/> } else { <Orders/> }
  </section>
}

fn farewell() -> Message {
  lesson = verdict.lesson(session.logged, session.console_night)
  Message {
    tone: :good,
    headline: "Dawn, with {wording.minutes(session.usable)} min usable",
    detail: "{verdict.who_is_ahead(session.usable, session.console_usable)} {lesson}",
  }
}

// What accepting the scan would do for the data that has been waiting for it.
view Stakes() {
  live waiting = ledger.samples(session.rows, :waiting)
  live gain = outcome.banked_by_accepting(session.night)

  if @waiting > 0 {
    <p id="stakes">
      "Accepting it banks "
      <strong>"{wording.minutes(@gain)} of {wording.minutes(@waiting)} min"</strong> "."
    </p>
  }
}

view Orders() {
  <div class="orders">
    <button
      id="order"
      class="lead"
      class.primary={session.order != :accept_bad}
      disabled={session.order is none}
      on.click={session.give_order()}
    >
      {(session.order else session.Order.calibrate).label}
    </button>
    if session.night.can_call_off() {
      <button on.click={session.call_off()}>"Call it off"</button>
    } else if session.has_begun {
      // It stays when there's no alarm, or its neighbor would slide under a double click.
      <button disabled={not session.is_held} on.click={session.wave_off()}>"Keep going"</button>
    } else {
      <button on.click={session.show(:help)}>"Explain"</button>
    }
  </div>
}

// The first button takes the place of the one that ended the night, so it's the one that can be
// pressed by accident without throwing the results away.
view Encore() {
  <div class="orders">
    <button class="lead primary" on.click={session.show(:night_picker)}>"Another night"</button>
    <button on.click={session.start_over(session.program, session.seed)}>
      "Run this night again"
    </button>
  </div>
}
