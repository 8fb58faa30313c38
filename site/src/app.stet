// Conveyor Room turns a filling line's layout into the seconds that each machine can stop for.
import ./views/floor_view { FloorView }
import ./views/top_bar { TopBar }
import ./views/trial_panel { TrialPanel }

view Page() {
  <div class="app">
    <TopBar/>
    <main>
      <section class="workbench" aria-label="Layout"><FloorView/></section>
      <TrialPanel/>
    </main>
  </div>
}
