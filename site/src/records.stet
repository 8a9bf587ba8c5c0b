// The trainee's best result in each program, which the browser keeps.
import json { Json }
import storage
import ./rules/logged_night { LoggedNight }
import ./rules/programs { Program }

// Each result is a percentage of what the console banked under the same sky.
data Records { best: Map<Text, Int> = Map() }
Records is Json

// A record means nothing against another console, so a change to its timing needs a new name here.
live records = storage.slot("records-2", Records {})

pub fn best(program: Program) -> Int? { @records.value.best.get(program.name) }

pub fn enter(logged: LoggedNight, percent: Int) {
  // A practice night or an opened one never sets or changes a record.
  proved require logged.standing == :fresh

  program = logged.program
  @records.change(it => it.best[program.name] = max(percent, it.best.get(program.name) else 0))
}
