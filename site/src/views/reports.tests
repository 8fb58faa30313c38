import random
import test_tabs { css, open_tab }
import ../rules/plan { Plan }
import ../rules/samples { drawn_line, oval }
import ./steps { open_plan, rows, select }

with test_tabs

test "whatever another tab has removed, Save either keeps an entry or leaves it in its form" {
  set_time_limit(120s)
  (tab, other) = (open_tab("/"), open_tab("/"))
  (report, opener, field) = each(
    ("Typical stops", "Add a stop", "What happens"),
    ("Typical stops", "Change New label roll", "What happens"),
    ("Bottle sizes", "Change 400 ml", "Name of the size"),
  )
  tab.click(report)
  tab.click(opener)
  tab.type(field, "Typed")
  if field == "What happens" { tab.type("How long (seconds)", "100") }

  // A new piece takes the labeler's number.
  (is_removed, added) =
    each<(Bool, Text?)>((false, none), (true, none), (true, some("belt")), (true, some("machine")))
  other.click("Remove New label roll")
  other.click("Bottle sizes")
  other.click("Remove 400 ml")
  if is_removed {
    select(other, "Labeler")
    other.click("Remove")
  }

  if added is some(kind) { other.click("Add {kind}") }

  tab.click("Save")
  is_refused = is_removed and added != "machine" and report == "Typical stops"
  expect rows(tab).count(row => row.starts_with("Typed")) == (if is_refused { 0 } else { 1 })
  expect tab.count(css("dialog [role=alert]")) == (if is_refused { 1 } else { 0 })
  if is_refused { expect tab.value(field) == "Typed" }
}

// "1.5 m × 0.6 m" has two, and "2 min 5 s" is 125.
fn figures_in(cell: Str) -> List<F64> {
  numbers = cell.replace(",", "").split(' ').list().filter_map(word => word.to_float())
  if cell.contains("min") { [60.0 * numbers[0] + (numbers.get(1) else 0.0)] } else { numbers }
}

test "on drawn lines, each column of sizes or times sorts by the figures that it shows" {
  set_time_limit(120s)
  var rng = random.new(each(1..=3))
  tab = open_plan(Plan { floor: drawn_line(edit rng, machines: 9), bottles: [oval] })
  for (report, heading, column) in [
    ("Pieces to order", "Size", 2),
    ("Spare room", "Lane", 3),
    ("Spare room", "Backs up in", 8),
    ("Spare room", "Runs dry in", 9),
  ] {
    tab.click(report)
    tab.click(css("th button", text: heading))
    shown = tab.texts(css("tbody tr > :nth-child({column})")).map(cell => figures_in(cell))
    expect shown.size >= 8 and shown == shown.sorted()
  }
}
