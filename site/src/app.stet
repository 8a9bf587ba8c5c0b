// A radio telescope's console, on which a trainee runs a simulated night.
import ./views/advisor { Advisor }
import ./views/scene { Scene }
import ./views/top_bar { TopBar }

view Page() {
  <div class="page dark">
    <TopBar/>
    <main>
      <div class="workspace">
        <Scene/>
      </div>
      <div class="sidebar">
        <Advisor/>
      </div>
    </main>
  </div>
}
