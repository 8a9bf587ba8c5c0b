// The dialog for choosing another night, or opening the log of one.
import icons { Icon }
import uploads
import widgets/dialog
import ../log_file { max_megabytes }
import ../records
import ../rules/programs { Program, Seed, last_seed }
import ../session

pub view NightPicker(on.close) {
  var program = session.program
  var seed: Seed? = session.seed
  var chosen: File? = none
  var refusal: Text? = none

  fn start() {
    session.start_over(@program, @seed else return)
    on.close()
  }

  // A task stops when the dialog closes, so a slow file can't end the night after a Cancel.
  task open_log {
    run while @chosen is some(file)
    restart on @chosen

    @refusal = none
    if Files.size(file) > max_megabytes * 1_000_000 {
      @refusal = "It's larger than {max_megabytes} MB."
      return
    }

    bytes = await Files.read_bytes(file) else {
      @refusal = "The browser couldn't read it."
      return
    }

    // A byte that isn't UTF-8 spoils just its own line, which the refusal can then name.
    replayed = log_file.replay(bytes.utf8_lossy()) catch wrong {
      @refusal = "Line {wrong.line}: {wrong.reason}"
      return
    }

    session.open(replayed)
    on.close()
  }

  <dialog.Dialog aria-label="Choose a night" on.close={on.close()}>
    <form on.submit={start()}>
      <h2>"Choose a night"</h2>
      <div class="programs">
        for choice in Program.all {
          <Choice program={choice} is_chosen={choice == @program} on.choose={@program = choice}/>
        }
      </div>
      <div class="sky">
        <label>"Sky number" <input inputmode="numeric" value={edit @seed}/></label>
        <button type="button" on.click={@seed = Seed.of(1 + Random.below(last_seed))}>
          <Icon name={icons.dices}/>"Roll"
        </button>
        <p class="note">
          "From 1 to {last_seed}. A number always brings the same weather, so a friend can try yours."
        </p>
      </div>
      if session.is_under_way {
        <p class="alert warning">"This will end the night that you're running."</p>
      }
      if @refusal is some(reason) {
        <p class="alert danger" role="alert">"That log wasn't opened. {reason}"</p>
      }
      <footer>
        <uploads.FileButton class="open" multiple={false} on.files={@chosen = value.first()}>
          "Open a log"
        </uploads.FileButton>
        <button type="button" on.click={on.close()}>"Cancel"</button>
        <button class="primary" disabled={@seed is none}>"Go to this night"</button>
      </footer>
    </form>
  </dialog.Dialog>
}

view Choice(program: Program, is_chosen: Bool, on.choose) {
  <button
    type="button"
    class="plain program"
    data-program={program.name}
    aria-pressed={is_chosen}
    on.click={on.choose()}
  >
    <strong>{program.title}</strong>
    <span class="note">{programs.forecast(program)}</span>
    if records.best(program) is some(best) {
      <span class="best">"Best: {best}% of the console"</span>
    }
  </button>
}
