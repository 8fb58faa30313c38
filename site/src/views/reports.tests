import random
import test_tabs { css, wait }
import ../rules/bottle { Bottle }
import ../rules/piece { Machine, Stop }
import ../rules/plan { Plan }
import ../rules/samples { belt, drawn_line, line, oval }
import ./steps { figures_in, open_plan, rows, select }

with test_tabs

// The rows are alike, so that each moves to just where the one above it was. Some stops are twins.
fn plan_with_like_rows() -> Plan {
  stops = [1, 2, 2].map(number => Stop { cause: "Jam {number}", seconds: 1, times_a_shift: 0 })
  floor = line([
    :machine(Machine { name: "A", length: 2000, stops }),
    belt(2000),
    :machine(Machine { name: "B", length: 2000, stops }),
  ])
  Plan { floor, bottles: [1, 2, 3].map(number => Bottle { ..oval, name: "Size {number}" }) }
}

test "a double click on any Remove leaves the plan as one click does" {
  set_time_limit(120s)
  tab = open_plan(plan_with_like_rows())
  (width, height) = each((1440, 1600), (1280, 800), (390, 800))
  tab.resize(width, height)
  for report in ["Typical stops", "Bottle sizes"] {
    tab.click(report)
    in_rows = List.filled_by(
      rows(tab).size,
      row => css("tbody tr:nth-child({row + 1}) [aria-label^=Remove]"),
    )
    for button in in_rows + ["Remove"] {
      var outcomes = List<Text?>()
      for is_double in [false, true] {
        if button == "Remove" { select(tab, "Belt 2") }
        if is_double { tab.double_click(button) } else { tab.click(button) }
        outcomes.push(tab.stored(:local, "plan"))
        wait(1s)
        tab.click("Undo")
        expect tab.is_disabled("Undo")
      }

      expect outcomes[0] == outcomes[1]
    }
  }
}

test "on drawn lines, each column of sizes or times sorts by the figures that it shows" {
  set_time_limit(120s)
  var rng = random.new(each(1..=3))
  tab = open_plan(Plan { floor: drawn_line(edit rng, machines: 9), bottles: [oval] })
  for (report, heading, column) in [
    ("Pieces to order", "Size", 2),
    ("Spare room", "Lane", 3),
    ("Spare room", "Backs up in", 8),
    ("Spare room", "Runs dry in", 9),
  ] {
    tab.click(report)
    tab.click(css("th button", text: heading))
    shown = tab.texts(css("tbody tr > :nth-child({column})")).map(cell => figures_in(cell))
    expect shown.size >= 8 and shown == shown.sorted()
  }
}
