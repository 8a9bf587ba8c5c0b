// A radio telescope's console, on which a trainee runs a simulated night.
import widgets/dialog
import widgets/shortcuts
import widgets/tooltips
import ./commands
import ./rules/logged_night { LoggedNight }
import ./session
import ./views/advisor { Advisor }
import ./views/debrief { Results, Truth }
import ./views/dish_map { DishMap }
import ./views/help { Help }
import ./views/logbook { Logbook }
import ./views/night_picker { NightPicker }
import ./views/pair_grid { PairGrid }
import ./views/picture { TargetPanel }
import ./views/scene { Scene }
import ./views/scope { Scope }
import ./views/tally { Tally }
import ./views/top_bar { TopBar }
import ./views/waterfall { Waterfall }

// The page goes back only after asking.
claim before LoggedNight.go_back { dialog.confirm returned true }

view Page() {
  var listener = shortcuts.Listener()

  // A key that's held down would otherwise accept a scan the moment that it ended.
  fn press(event: KeyEvent) {
    if event.repeat { return }
    if @listener.press(event, commands.all) is some(action) { commands.run(action) }
  }

  <div class="page dark" on.keydown={press(event)}>
    <TopBar/>
    <main>
      <div class="workspace">
        <Scene/>
        <div class="instruments">
          if session.night.is_over() {
            <Results/>
          } else {
            <DishMap/>
            <PairGrid/>
            <Waterfall/>
          }
        </div>
        <Logbook/>
      </div>
      <div class="sidebar">
        <Advisor/>
        if not session.night.is_over() { <Scope/> }
        <Tally/>
        if session.night.is_over() { <Truth/> } else { <TargetPanel/> }
      </div>
    </main>
    if session.dialog == :night_picker { <NightPicker on.close={session.show(none)}/> }
    if session.dialog == :help { <Help on.close={session.show(none)}/> }
    <dialog.ConfirmDialog/>
    <tooltips.Tooltips/>
  </div>
}
