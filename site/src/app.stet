// Conveyor Room turns a filling line's layout into the seconds that each machine can stop for.
import widgets/dialog
import widgets/shortcuts
import widgets/toasts
import widgets/tooltips
import ./state/commands
import ./state/document
import ./views/reports { Reports }
import ./views/top_bar { TopBar }
import ./views/trial_panel { TrialPanel }
import ./views/workbench { Workbench }

view Page() {
  var listener = shortcuts.Listener()

  <div
    class="app"
    on.keydown={commands.perform(@listener.press(event, commands.anywhere) else return)}
  >
    <TopBar/>
    if document.is_unreadable {
      <p class="alert warning" role="alert">
        "The plan that was saved here couldn't be read, so this is the example."
      </p>
    }
    <main>
      <Workbench/>
      <TrialPanel/>
      <Reports/>
    </main>
    <dialog.ConfirmDialog/>
    <toasts.ToastList/>
    <tooltips.Tooltips/>
  </div>
}
