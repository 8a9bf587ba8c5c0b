// The night that's being run, its clock, and the orders that the trainee can give.
import browser
import widgets/dialog as dialogs
import ./log_file
import ./records
import ./rules/advice { Alarm }
import ./rules/array { Channel, Dish }
import ./rules/ledger
import ./rules/logged_night { LoggedNight }
import ./rules/night { Night }
import ./rules/observers { Observer }
import ./rules/programs { Program, Seed, clock_time }
import ./rules/sky { Sky }
import ./verdict
import ./wording

pub table Speed | label: Str | minute: Duration {
  normal        | "1×"       | 500ms
  fast          | "4×"       | 125ms
}

// This sky has its two troubles early, and one at a time, which suits a first visit.
const opening_seed = 25

pub var logged = LoggedNight(:first_light, opening_seed)
pub live program = @logged.program
pub live seed = @logged.seed
pub live sky = Sky(@program, @seed)
pub live night = @logged.night
pub live rows = ledger.rows_of(@night)
pub live usable = ledger.usable(@rows)

// The sky never changes under a night that has begun.
tested claim every at, minute in @night.minutes { minute.reading == @sky.reading(at) }

// The night as it would stand if the scan under review, if there is one, were accepted.
pub live outlook = accepted(@night)
pub live latest_calibration = @outlook.calibrations.last()
pub live previous_calibration = @outlook.calibrations.get(@outlook.calibrations.size - 2)

// The same sky, as the console would have run it. Nothing reads this before dawn.
pub live console_night = Observer.console.run(@sky)
pub live console_usable = ledger.usable_in(@console_night)

fn accepted(take night: Night) -> Night {
  night.accept()
  night
}

// This is counted so that the picture is repainted. An opened log can give the night another past
// with the same number of calibrations, and nothing else can.
pub var logs_opened = 0

pub var has_begun = false
pub var is_paused = false
pub var speed = Speed.normal
pub var waits_for_alarms = true

// Whether Autopilot is switched on now.
pub var is_automatic = false

// A night in which the autopilot has had a turn sets no record, even if it made no move.
var was_flown = false

// The night waits while a dialog covers it.
pub type Dialog = night_picker | help

pub var dialog: Dialog? = none

// The alarms that the trainee has seen and chosen to go past.
var waved_off: List<Alarm> = []

pub live alarms = advice.alarms(@night)

pub live is_held =
  @waits_for_alarms and not @is_automatic and @alarms.any(alarm => not @waved_off.has(alarm))

pub live is_under_way = @has_begun and not @night.is_over()
live is_attended = @has_begun and not @is_paused and @dialog is none and not ask_to_go_back.running
pub live is_running = @is_attended and not @is_held and @night.can_advance()

task keep_time {
  run while @is_running

  loop {
    await sleep(@speed.minute)
    if @is_automatic { fly() }
    @logged.advance()

    // An alarm that has ended is news again if it comes back.
    raised = @alarms
    @waved_off = @waved_off.filter(alarm => raised.has(alarm))
  }
}

// The autopilot lingers over a review, so that someone who's watching can follow it.
task review_automatically {
  run while @is_automatic and @is_attended and @night.stage is :reviewing(_)

  await sleep(@speed.minute * 2)
  @was_flown = true
  @logged.take_advice(:autopilot)
  await sleep(@speed.minute)
  fly()
}

fn fly() {
  @was_flown = true
  @logged.fly()
}

task keep_records {
  run while @night.is_over() and not @was_flown

  finished = @logged
  if finished.standing == :fresh {
    records.enter(finished, verdict.percent_of_console(@usable, @console_usable))
  }
}

// The browser doesn't keep a night, so leaving the page would end it. The router could ask too, but
// with it the page jumps after a reload.
task guard_the_night {
  run while @is_under_way

  window.on_beforeunload(event => event.prevent_default())
}

pub fn start_over(program: Program, seed: Seed) {
  @logged = LoggedNight(program, seed)
  (@has_begun, @is_paused, @waved_off) = (false, false, [])
  (@is_automatic, @was_flown) = (false, false)
}

pub fn open(take replayed: LoggedNight) {
  (@logged, @has_begun) = (replayed, true)
  @logs_opened += 1
  stand_by()
}

pub action ask_to_go_back(index: Int) {
  skip if running

  entry = @logged.entries[index]
  is_sure = await dialogs.confirm(
    "Go back to {clock_time(entry.at)}?",
    detail: "“{wording.move(entry.move)}” and every later move will be gone. The night becomes"
      + " practice, which sets no record.",
    accept: "Go back",
    is_destructive: true,
  )

  if not is_sure { return }
  @logged.go_back(index)
  stand_by()
}

// Leaves a night that has just been replayed waiting for the trainee.
fn stand_by() {
  (@is_paused, @is_automatic, @waved_off) = (@is_under_way, false, [])
}

pub fn save_log() {
  Files.download(File([log_file.write(@logged)], log_file.name(@logged)))
}

// The one thing that moves the night along at each stage.
pub table Order | label: Str {
  begin         | "Begin the night"
  calibrate     | "Calibrate now"
  accept        | "Accept the calibration"
  accept_bad    | "Accept it anyway"
}

pub live order: Order? = if not @has_begun {
  :begin
} else if @night.draft() is some(draft) {
  if draft.is_good_for_all() { :accept } else { :accept_bad }
} else if @night.can_calibrate() {
  :calibrate
} else {
  none
}

pub fn give_order() {
  match @order else return {
    :begin => @has_begun = true
    :calibrate => @logged.make(:calibrate, :trainee)
    :accept | :accept_bad => @logged.make(:accept, :trainee)
  }

  @is_paused = false
}

pub fn call_off() {
  if not @night.can_call_off() { return }
  @logged.make(:call_off, :trainee)
  @is_paused = false
}

pub fn take_advice() { @logged.take_advice(:trainee) }

// The page's switches go through the night's own, which claim exactly what they change.
pub fn toggle_dish(dish: Dish) {
  claim LoggedNight.toggle_dish(dish: dish) called and LoggedNight.toggle_dish.calls.size == 1

  @logged.toggle_dish(dish)
}

pub fn toggle_channel(channel: Channel) {
  claim LoggedNight.toggle_channel(channel: channel) called
    and LoggedNight.toggle_channel.calls.size == 1

  @logged.toggle_channel(channel)
}

pub fn wave_off() { @waved_off = @alarms }

pub fn toggle_pause() {
  if @is_under_way { @is_paused = not @is_paused }
}

pub fn toggle_autopilot() {
  if @night.is_over() { return }
  @is_automatic = not @is_automatic
  if @is_automatic { (@has_begun, @is_paused) = (true, false) }
}

pub fn set_speed(chosen: Speed) { @speed = chosen }

pub fn set_waits_for_alarms(waits: Bool) { @waits_for_alarms = waits }

pub fn show(dialog: Dialog?) { @dialog = dialog }
