// The plan that's open. It's saved in the browser at each change, and each change can be undone.
import storage
import extra/undo
import widgets/toasts
import ../rules/example
import ../rules/floor { Floor, Refusal, max_pieces }
import ../rules/plan { Plan }

var history = undo.History<Plan>.new(max_steps: 200)

// Undo mustn't erase what another tab has saved.
live store = storage.slot("plan", example.shampoo_line(), on.outside_change: @history.clear())

pub live plan = @store.value
pub live is_unreadable = @store.is_unreadable
pub live can_undo = @history.can_undo()
pub live can_redo = @history.can_redo()

pub fn commit(changed: Plan) {
  if changed == @plan { return }
  @history.record(@plan)
  @store.set(changed)
}

// Returns false, and says why, if the floor refuses the change.
pub fn rearrange(change: fn(Floor) -> Floor fails Refusal) -> ignorable Bool {
  floor = change(@plan.floor) catch refusal {
    report(refusal)
    return false
  }

  commit(Plan { ..@plan, floor })
  true
}

pub fn report(refusal: Refusal) { toasts.show(explain(refusal), kind: :warning) }

fn explain(refusal: Refusal) -> Text {
  match refusal {
    :too_many_pieces => "A floor can have up to {max_pieces} pieces."
    :out_of_reach => "That would go past the edge of the floor."
    :joint_taken => "Another piece already uses that joint. A line can't fork or merge."
  }
}

pub fn step_back() {
  var earlier = copy @plan
  if @history.undo(edit earlier) { @store.set(earlier) }
}

pub fn step_forward() {
  var later = copy @plan
  if @history.redo(edit later) { @store.set(later) }
}
