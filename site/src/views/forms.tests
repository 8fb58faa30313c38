// What the forms of a stop and of a size save, when another tab has changed the plan meanwhile.
import json
import test_tabs { BrowserTab, css, open_tab }
import ../rules/bottle { Bottle }
import ../rules/piece { Machine, Name, Stop }
import ../rules/plan { Plan }
import ../rules/samples { belt, line, machine, oval }
import ./steps { bottles_made, enter, open_plan, rows, select }

with test_tabs

// Each letter is a stop of the first machine, or a size. A capital is its small letter, changed.
fn plan_of(report: Str, letters: Str) -> Plan {
  var stops = List<Stop>(), bottles = List<Bottle>()
  for letter in letters.words() {
    name: Name = letter.lower_ascii()
    figure = if letter == name { 50 } else { 60 }
    stops.push(Stop { cause: name, seconds: figure, times_a_shift: 1 })
    bottles.push(Bottle { ..oval, name, width: figure })
  }

  if report == "Bottle sizes" { return Plan { floor: line([machine("M")]), bottles } }
  first = Machine { name: "M", length: 2000, stops }
  Plan { floor: line([:machine(first), belt(2000), machine("N")]), bottles: [oval] }
}

fn saved(tab: BrowserTab) -> Plan? { json.try_decode<Plan>(try tab.stored(:local, "plan")) }

fn type_z_over(tab: BrowserTab, report: Str, row: Int) -> Str {
  field = if report == "Bottle sizes" { "Name of the size" } else { "What happens" }
  tab.click(report)
  tab.click(css("tbody tr:nth-child({row}) [aria-label^=Change]"))
  tab.type(field, "z")
  field
}

// The form renames the one in `row` to z. `after` is none if that has to be refused.
fn check_save(report: Str, before: Str, row: Int, meanwhile: Str, after: Str?) {
  tab = open_plan(plan_of(report, before))
  field = type_z_over(tab, report, row)
  tab.store(:local, "plan", json.encode(plan_of(report, meanwhile)))
  tab.click("Save")
  if after is none {
    tab.click("Save")
    expect tab.has_text(css("dialog [role=alert]"), "changed or removed")
      and tab.value(field) == "z"
  }

  expect saved(tab) == plan_of(report, after else meanwhile)
  expect tab.count(css("dialog")) == (if after is none { 1 } else { 0 })
}

test "Save changes just its own stop or size, and only if that's as it was when the form opened" {
  set_time_limit(120s)
  (meanwhile, after) = each<(Str, Str?)>(
    ("a b c", "a z c"),
    ("A b C", "A z C"),
    ("b c", "z c"),
    ("d a c b", "d a c z"),
    ("a B c", none),
    ("a d c", none),
    ("a c", none),
    ("a c B", none),
  )
  check_save(each("Typical stops", "Bottle sizes"), "a b c", 2, meanwhile, after)
}

test "a stop isn't mistaken for its twin" {
  set_time_limit(120s)
  (row, meanwhile, after) = each<(Int, Str, Str?)>(
    (3, "a b a", "a b z"),
    (3, "a a", "a z"),
    (3, "A b a", "A b z"),
    (1, "a b A c", "z b A c"),
    (1, "A b a", none),
    (1, "b a", none),
    (3, "a b", none),
  )
  check_save("Typical stops", "a b a", row, meanwhile, after)
}

test "Remove takes the twin that was pressed" {
  tab = open_plan(plan_of("Typical stops", "a b a"))
  tab.click(css("tbody tr:last-child [aria-label^=Remove]"))
  expect saved(tab) == plan_of("Typical stops", "a b")
}

// Returns the tab with the form, and the other one, which has the stop's machine selected.
fn open_stop_beside_its_machine() -> (BrowserTab, BrowserTab) {
  tab = open_plan(plan_of("Typical stops", "a"))
  other = open_tab("/")
  _ = type_z_over(tab, "Typical stops", 1)
  select(other, "M")
  (tab, other)
}

test "a machine's new name doesn't block Save, or let a stop that has changed be added again" {
  (tab, other) = open_stop_beside_its_machine()
  enter(other, "Name", "Renamed")
  is_changed = each(false, true)
  if is_changed {
    other.click("Change a")
    other.type("How long (seconds)", "60")
    other.click("Save")
    tab.click("Save")
  }

  tab.click("Save")
  expect rows(other).size == 1
  expect rows(other)[0].starts_with(if is_changed { "a Renamed 60 s" } else { "z Renamed 50 s" })
}

test "if a stop's machine has gone, another can be chosen, and the stop is never there twice" {
  (tab, other) = open_stop_beside_its_machine()
  tab.hide()
  other.click("Remove")

  // A new machine takes the old one's number.
  sequel = each("nothing", "Add machine", "Undo")
  if sequel == "Add machine" { other.click("Add machine") }
  tab.show()
  tab.click("Save")
  expect tab.is_visible("That machine is no longer on the floor. Choose another.")
  tab.type("Which machine", "N")
  if sequel == "Undo" {
    other.click("Undo")
    expect tab.is_disabled("Which machine") and tab.count(css("dialog [role=alert]")) == 0
  }

  tab.click("Save")
  expect rows(tab).size == 1
  expect rows(tab)[0].starts_with(if sequel == "Undo" { "z M 50 s" } else { "z N 50 s" })
}

test "whatever another tab has removed, Save either keeps an entry or leaves it in its form" {
  set_time_limit(120s)
  (tab, other) = (open_tab("/"), open_tab("/"))
  (report, opener, field) = each(
    ("Typical stops", "Add a stop", "What happens"),
    ("Typical stops", "Change New label roll", "What happens"),
    ("Bottle sizes", "Change 400 ml", "Name of the size"),
  )
  tab.click(report)
  tab.click(opener)
  tab.type(field, "Typed")
  if field == "What happens" { tab.type("How long (seconds)", "100") }

  // A new piece takes the labeler's number.
  (is_removed, added) =
    each<(Bool, Text?)>((false, none), (true, none), (true, some("belt")), (true, some("machine")))
  other.click("Remove New label roll")
  other.click("Bottle sizes")
  other.click("Remove 400 ml")
  if is_removed {
    select(other, "Labeler")
    other.click("Remove")
  }

  if added is some(kind) { other.click("Add {kind}") }

  tab.click("Save")
  is_refused = opener != "Add a stop" or (is_removed and added != "machine")
  expect rows(tab).count(row => row.starts_with("Typed")) == (if is_refused { 0 } else { 1 })
  expect tab.count(css("dialog [role=alert]")) == (if is_refused { 1 } else { 0 })
  if is_refused { expect tab.value(field) == "Typed" }
}

test "a stop that's been typed isn't lost when another tab has removed its machine" {
  (tab, other) = (open_tab("/"), open_tab("/"))
  tab.click("Add a stop")
  tab.type("What happens", "Glue")
  tab.type("How long (seconds)", "100")
  select(other, "Labeler")
  other.click("Remove")
  tab.click("Save")
  expect tab.is_visible("That machine is no longer on the floor. Choose another.")
  tab.type("Which machine", "Filler")
  tab.click("Save")
  expect rows(tab)[2].starts_with("Glue Filler 100 s")
}

fn change_roll(tab: BrowserTab, field: Str, text: Str) {
  tab.click("Change New label roll")
  tab.type(field, text)
}

const how_long = "How long (seconds)"
const how_often = "How often (times a shift)"

test "a stop that another tab has changed isn't saved, until its form is opened again" {
  (tab, other) = (open_tab("/"), open_tab("/"))
  change_roll(tab, how_often, "12")
  change_roll(other, how_long, "100")
  other.click("Save")
  tab.click("Save")
  expect bottles_made(other) == "56116"
  expect tab.texts(css("dialog [role=alert]")) == [
    "This stop has been changed or removed since you opened this form, so nothing was saved. Cancel to see the plan as it is now.",
  ]
  tab.click("Cancel")
  expect rows(tab).size == 5 and rows(tab)[2].starts_with("New label roll Labeler 100 s 10×")
  change_roll(tab, how_often, "12")
  expect tab.value(how_long) == "100"
  tab.click("Save")
  expect bottles_made(tab) == "55908"
}

test "a stop is saved though another tab has removed some other one" {
  (tab, other) = (open_tab("/"), open_tab("/"))
  change_roll(tab, how_often, "12")
  other.click("Remove Cap jam")
  tab.click("Save")
  expect bottles_made(tab) == "56388"
}

test "a size that another tab has changed isn't put back, or added again" {
  (tab, other) = (open_tab("/"), open_tab("/"))
  tab.click("Bottle sizes")
  other.click("Bottle sizes")
  (field, text, row) = each(
    ("Across the lane (mm)", "90", "200 ml 90 mm 58 mm 120 a minute 14 m/min Too wide for 1 route"),
    ("Name of the size", "Small", "Small 38 mm 58 mm 120 a minute 14 m/min Fits every route"),
  )
  tab.click("Change 200 ml")
  other.click("Change 200 ml")
  other.type(field, text)
  other.click("Save")
  tab.type("Bottles a minute", "110")
  tab.click("Save")
  expect rows(other).size == 3 and rows(other)[0] == row
  expect tab.texts(css("dialog [role=alert]")) == [
    "This size has been changed or removed since you opened this form, so nothing was saved. Cancel to see the plan as it is now.",
  ]
  tab.click("Cancel")
  tab.click(css("tbody tr:first-child [aria-label^=Change]"))
  expect tab.value(field) == text and tab.value("Bottles a minute") == "120"
}
