// Starting another plan, and keeping one in a file.
import browser
import json
import widgets/toasts
import ../rules/example
import ../rules/floor { Floor }
import ../rules/plan { Plan }
import ./camera
import ./document
import ./selection
import ./trial

// A full floor takes a small share of this.
const max_file_bytes = 1_000_000

pub fn clear_floor() {
  switch_to(Plan { ..document.plan, floor: Floor {} }, "Cleared the floor.")
}

pub fn open_example() { switch_to(example.shampoo_line(), "Opened the example.") }

pub fn download() {
  Files.download(File([json.encode(document.plan)], "conveyor-plan.json"))
}

pub action open(file: File) {
  restart if running

  name = Files.name(file)
  text = if Files.size(file) <= max_file_bytes { await Files.read_text(file) } else { none }
  if text is some(contents) and json.try_decode<Plan>(contents) is some(plan) {
    switch_to(plan, "Opened {name}.")
  } else {
    toasts.show("{name} isn't a plan that this page can open.", kind: :error)
  }
}

fn switch_to(plan: Plan, news: Str) {
  toasts.show(if plan == document.plan { news } else { "{news} Undo brings back what you had." })
  document.commit(plan)
  selection.select(none)
  trial.reset()
  camera.fit()
}
