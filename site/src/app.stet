// Conveyor Room turns a filling line's layout into the seconds that each machine can stop for.
import ./views/floor_view { FloorView }
import ./views/top_bar { TopBar }

view Page() {
  <div class="app">
    <TopBar/>
    <main>
      <section class="workbench" aria-label="Layout"><FloorView/></section>
    </main>
  </div>
}
