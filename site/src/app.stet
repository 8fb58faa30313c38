// Conveyor Room turns a filling line's layout into the seconds that each machine can stop for.
import widgets/toasts
import widgets/tooltips
import ./state/document
import ./views/floor_view { FloorView }
import ./views/top_bar { TopBar }
import ./views/trial_panel { TrialPanel }

view Page() {
  <div class="app">
    <TopBar/>
    if document.is_unreadable {
      <p class="alert warning" role="alert">
        "The plan that was saved here couldn't be read, so this is the example."
      </p>
    }
    <main>
      <section class="workbench" aria-label="Layout"><FloorView/></section>
      <TrialPanel/>
    </main>
    <toasts.ToastList/>
    <tooltips.Tooltips/>
  </div>
}
