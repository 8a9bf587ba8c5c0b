// Where the night's minutes have gone. It's the key to the timeline's colors too.
import ../rules/ledger { samples_a_minute }
import ../rules/programs { night_minutes }
import ../session
import ../wording

const night_samples = night_minutes * samples_a_minute

pub view Tally() {
  live totals = ledger.tally(session.rows)

  <section class="panel" aria-label="Tally">
    <header>
      <h2>"Tally"</h2>
      <p class="note">"in minutes of the whole array"</p>
    </header>
    <p class="score">
      <strong id="usable">{wording.minutes(session.usable)}</strong>
      " min usable, of {night_minutes}"
    </p>
    <div class="bar" aria-hidden="true">
      for (fate, samples) in @totals key fate {
        <span
          data-fate={fate.name}
          style.width="{100.0 * F64(samples) / F64(night_samples)}%"
        ></span>
      }
    </div>
    <dl>
      for (fate, samples) in @totals key fate {
        <div
          data-fate={fate.name}
          tabindex="0"
          data-tip={wording.reason(fate)}
          class.nothing={samples == 0}
        >
          <dt>{fate.title}</dt>
          <dd>{wording.minutes(samples)}</dd>
        </div>
      }
    </dl>
  </section>
}
