// What the page shows at dawn: the pictures, the comparison, and what really happened.
import ../rules/array { channel_name }
import ../rules/ledger { samples_a_minute }
import ../rules/night { Night }
import ../rules/observers { Observer }
import ../rules/programs { clock_time, night_minutes }
import ../session
import ../wording
import ./picture { Picture }

pub view Results() {
  <Print title="Your picture" night={session.night} note="It's {session.program.target}."/>
  <Print title="The console's picture" night={session.console_night}/>
  <section class="panel" aria-label="Usable minutes">
    <header>
      <h2>"Usable minutes"</h2>
      <p class="note">"under the same sky"</p>
    </header>
    <dl class="ranking">
      <Rank title="You" usable={session.usable} is_own={true}/>
      if session.logged.first_try is some(usable) {
        <Rank title="Your first try" usable={usable} is_own={false}/>
      }
      for observer in Observer.all {
        <Rank
          title={observer.title}
          usable={ledger.usable_in(observer.run(session.sky))}
          is_own={false}
        />
      }
    </dl>
  </section>
}

view Print(title: Str, night: Night, note: Str = "") {
  <section class="panel" aria-label={title}>
    <header><h2>{title}</h2><p class="note">{note}</p></header>
    <Picture night={night} label={title}/>
  </section>
}

view Rank(title: Str, usable: Int, is_own: Bool) {
  <div class.own={is_own} style.--share="{100 * usable / (night_minutes * samples_a_minute)}%">
    <dt>{title}</dt>
    <dd>{wording.minutes(usable)}</dd>
  </div>
}

data Trouble { start: Int, end: Int, text: Text }

fn troubles() -> List<Trouble> {
  faults = session.sky.faults.map(fault => Trouble {
    start: fault.start,
    end: fault.end,
    text: "Dish {fault.dish.letter} lost its lock",
  })

  bursts = session.sky.bursts.map(burst => Trouble {
    start: burst.start,
    end: burst.end,
    text: "{burst.transmitter.title} on channel {channel_name(burst.channel)}",
  })

  (faults + bursts).sorted_by(trouble => trouble.start)
}

pub view Truth() {
  <section class="panel" aria-label="What really happened">
    <header><h2>"What really happened"</h2></header>
    <ul class="troubles">
      for index, trouble in troubles() key index {
        <li>
          <time>"{clock_time(trouble.start)}–{clock_time(trouble.end)}"</time> " {trouble.text}"
        </li>
      }
    </ul>
  </section>
}
