// The logbook's sheet of moves.
import fields
import extra/data_table { column }
import ../rules/logged_night { Entry }
import ../rules/outcome { Outcome }
import ../rules/programs { clock_time }
import ../session
import ../wording

// Only an acceptance has the last three.
data LogLine {
  index: Int,
  time: Text,
  move: Text,
  is_automatic: Bool,
  banked: Text = "",
  loss: Text = "",
  untaken: Text = "",
}

LogLine is fields.Fields

fn lines_of(entries: [Entry], outcomes: [Outcome]) -> List<LogLine> {
  var lines = List<LogLine>(), accepted = 0
  for index, entry in entries {
    var line = LogLine {
      index,
      time: clock_time(entry.at),
      move: wording.move(entry.move),
      is_automatic: entry.by == :autopilot,
    }

    if entry.move == :accept {
      Outcome { banked, largest_loss, untaken } = outcomes[accepted]
      line.banked = wording.minutes(banked)
      line.loss = largest_loss.map(it => "{it.fate.title}, {wording.minutes(it.samples)}") else ""
      line.untaken = untaken.map(wording.move).join(", ")
      accepted += 1
    }

    lines.push(line)
  }

  lines
}

pub view LogSheet() {
  live columns = [
    column("time", "Time", sortable: false, width: 64),
    column("move", "Move", sortable: false, cell_class: "wrap"),
    column("banked", "Minutes banked", sortable: false, width: 120, numeric: true),
    column("loss", "Largest loss", sortable: false, width: 170),
    column("untaken", "Advice not taken", sortable: false, cell_class: "wrap"),
    data_table.actions_column("Go back", width: 96),
  ]
  live lines = lines_of(session.logged.entries, session.logged.outcomes)
  live table = data_table.table(@lines, line => "{line.index}", @columns, is_paged: false)

  <data_table.Table table={@table} label="Log" empty="No move has been made yet." class="log">
    view cell(line, field) {
      match field {
        "move" => {
          "{line.move}"
          if line.is_automatic { " " <span class="badge">"Autopilot"</span> }
        }
        "actions" => <GoBack line={line}/>
        else => "{@table.cell_text(line, field)}"
      }
    }
  </data_table.Table>
}

view GoBack(line: LogLine) {
  <button
    class="small"
    aria-label="Go back to before {line.time} {line.move}"
    on.click={session.ask_to_go_back(line.index)}
  >
    "Go back"
  </button>
}
