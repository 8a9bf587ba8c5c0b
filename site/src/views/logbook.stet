// The record of the night so far, as a timeline and as three tables.
import fields
import icons { Icon }
import extra/data_table { column }
import widgets/tabs
import ../rules/array { Dish, Pair, channel_count, channel_name, channels, pairs }
import ../rules/calibration { Calibration }
import ../rules/ledger { Fate }
import ../rules/outcome { Outcome }
import ../rules/programs { clock_time }
import ../session
import ../wording
import ./log_sheet { LogSheet }
import ./timeline { Timeline }

table Sheet    | title: Str {
  timeline     | "Timeline"
  calibrations | "Calibrations"
  pairs        | "By pair"
  log          | "Log"
}

pub view Logbook() {
  var sheet = Sheet.timeline

  <section class="panel logbook" aria-label="The night so far">
    <header>
      <tabs.Tabs
        id="logbook"
        aria-label="Logbook"
        items={Sheet.all}
        selected={@sheet}
        on.select={@sheet = value}
      >
        view label(sheet) { {sheet.title} }
      </tabs.Tabs>
      <button class="small" disabled={not session.has_begun} on.click={session.save_log()}>
        <Icon name={icons.download}/>"Save the log"
      </button>
    </header>
    <tabs.Panel id="logbook">
      match @sheet {
        :timeline => <Timeline/>
        :calibrations => <CalibrationTable/>
        :pairs => <PairTable/>
        :log => <LogSheet/>
      }
    </tabs.Panel>
  </section>
}

data CalibrationLine { end: Int, good_dishes: Int, left_out: Text, banked: Int }
CalibrationLine is fields.Fields

// Each calibration has the outcome of the acceptance that made it.
fn calibration_lines(calibrations: [Calibration], outcomes: [Outcome]) -> List<CalibrationLine> {
  List.filled_by(calibrations.size, index => {
    made = calibrations[index]
    CalibrationLine {
      end: made.end,
      good_dishes: made.good_dishes().size,
      left_out: left_out(made),
      banked: outcomes[index].banked,
    }
  })
}

fn left_out(made: Calibration) -> Text {
  dishes = Dish.all.filter(dish => not made.selection.has_dish(dish))
  dropped = channels.filter(channel => not made.selection.has_channel(channel))
  names = dishes.map(dish => "dish {dish.letter}")
    + dropped.map(channel => "channel {channel_name(channel)}")
  if names.is_empty() { "nothing" } else { names.join(", ") }
}

view CalibrationTable() {
  live columns = [
    column("end", "Time"),
    column("good_dishes", "Good dishes"),
    column("banked", "Minutes banked"),
    column("left_out", "Left out", cell_class: "wrap"),
  ]
  live lines = calibration_lines(session.night.calibrations, session.logged.outcomes)
  live table =
    data_table.table(@lines, line => "{line.end}", @columns, default_sort: "-end", is_paged: false)

  <data_table.Table
    table={@table}
    label="Calibrations"
    empty="No calibration has been accepted yet."
    cards={false}
    class="sheet"
  >
    view cell(line, field) {
      match field {
        "end" => "{clock_time(line.end)}"
        "banked" => "{wording.minutes(line.banked)}"
        else => "{@table.cell_text(line, field)}"
      }
    }
  </data_table.Table>
}

// Here a minute is that of one pair, with all of its channels.
data PairLine {
  name: Text,
  meters: Int,
  usable: F64,
  drifted: F64,
  uncalibrated: F64,
  excluded: F64,
}

PairLine is fields.Fields

fn minutes_of(pair: Pair, fate: Fate) -> F64 {
  F64(ledger.samples_of_pair(session.rows, pair, fate)) / F64(channel_count)
}

view PairTable() {
  live columns = [
    column("name", "Pair"), column("meters", "Meters apart"), column("usable", "Minutes usable"),
    column("drifted", "Drifted"), column("uncalibrated", "Uncalibrated"),
    column("excluded", "Dish out"),
  ]
  live lines = pairs.map(pair => PairLine {
    name: pair.name(),
    meters: pair.meters().round().to_int_clamped(),
    usable: minutes_of(pair, :usable),
    drifted: minutes_of(pair, :drifted),
    uncalibrated: minutes_of(pair, :uncalibrated),
    excluded: minutes_of(pair, :excluded),
  })

  live table =
    data_table.table(@lines, line => line.name, @columns, default_sort: "name", is_paged: false)

  <data_table.Table table={@table} label="By pair" cards={false} class="sheet">
    view cell(line, field) {
      match field {
        "usable" => "{line.usable.to_fixed(1)}"
        "drifted" => "{line.drifted.to_fixed(1)}"
        "uncalibrated" => "{line.uncalibrated.to_fixed(1)}"
        "excluded" => "{line.excluded.to_fixed(1)}"
        else => "{@table.cell_text(line, field)}"
      }
    }
  </data_table.Table>
}
