// Starting another plan, and keeping one in a file.
import browser
import json
import widgets/dialog
import widgets/toasts
import ../rules/example
import ../rules/floor { Floor }
import ../rules/plan { Plan }
import ./camera
import ./document
import ./selection
import ./trial

// A full floor takes a small share of this.
const max_file_bytes = 1_000_000

pub action clear_floor() {
  skip if running

  await switch_to(none, "Cleared the floor.")
}

pub action open_example() {
  skip if running

  await switch_to(example.shampoo_line(), "Opened the example.")
}

pub fn download() {
  Files.download(File([json.encode(document.plan)], "conveyor-plan.json"))
}

pub action open(file: File) {
  restart if running

  name = Files.name(file)
  text = if Files.size(file) <= max_file_bytes { await Files.read_text(file) } else { none }
  if text is some(contents) and json.try_decode<Plan>(contents) is some(plan) {
    await switch_to(plan, "Opened {name}.")
  } else {
    toasts.show("{name} isn't a plan that this page can open.", kind: :error)
  }
}

// With no plan to open, the floor is cleared, and the sizes and the shift stay as they are.
fn switch_to(opened: Plan?, news: Str) {
  if would_lose_work(opened else cleared()) {
    detail = "Undo can bring it back only until this page is reloaded or closed. To keep it, download it first."
    if not await dialog.confirm(
      "Replace your plan?",
      detail: detail,
      accept: "Replace it",
      is_destructive: true,
    ) {
      return
    }
  }

  plan = opened else cleared()
  toasts.show(if plan == document.plan { news } else { "{news} Undo brings back what you had." })
  document.commit(plan)
  selection.select(none)
  trial.reset()
  camera.fit()
}

fn cleared() -> Plan { Plan { ..document.plan, floor: Floor {} } }

// The example and an empty floor can always be had again.
fn would_lose_work(next: Plan) -> Bool {
  (current, given) = (document.plan, example.shampoo_line())
  keeps_floor =
    current.floor == next.floor or current.floor == given.floor or current.floor.pieces.is_empty()
  keeps_sizes = current.bottles == next.bottles or current.bottles == given.bottles
  keeps_shift =
    current.shift_minutes == next.shift_minutes or current.shift_minutes == given.shift_minutes
  not (keeps_floor and keeps_sizes and keeps_shift)
}
