import json
import test_tabs { BrowserTab, css, open_tab, wait }
import ../rules/example { shampoo_line }
import ../rules/piece { Machine, Stop }
import ../rules/plan { Plan }
import ../rules/samples { example_without, line, older_plan, oval, rated, two_fast_machines }
import ./steps { bottles_made, open_plan, rows }

with test_tabs

test "each typical stop is compared with the room on both sides" {
  tab = open_tab("/")
  expect rows(tab) == [
    "Fallen bottle Unscrambler 20 s 12× No machine Filler keeps running 55 s to spare Nothing",
    "Cap jam Filler 30 s 4× Unscrambler keeps running 64 s to spare Labeler stands for 30 s 30 s each, 2 min a shift Filler holds the line back",
    "New label roll Labeler 90 s 10× Filler stands for 42 s Case packer stands for 90 s 42 s each, 7 min a shift Filler holds the line back",
    "Torn label web Labeler 2 min 30 s 1× Filler stands for 102 s Case packer stands for 2 min 30 s 102 s each, 102 s a shift Filler holds the line back",
    "Load cartons Case packer 60 s 8× Labeler keeps running 1 s to spare No machine Nothing",
  ]
  tab.click("1 L salon")
  expect rows(tab)[2]
    == "New label roll Labeler 90 s 10× Filler keeps running 6 s to spare No figure for Case packer The route is flagged No figure A route is flagged"
}

fn costs(tab: BrowserTab) -> List<Text> { tab.texts(css("tbody tr > :nth-child(7)")) }

// The case packer stands as long as the labeler.
test "with no top speeds, each stop costs its whole length, and a tie goes upstream" {
  expect costs(open_plan(json.decode<Plan>(older_plan))) == [
    "20 s each, 4 min a shift Unscrambler holds the line back",
    "30 s each, 2 min a shift Filler holds the line back",
    "90 s each, 15 min a shift Labeler holds the line back",
    "2 min 30 s each, 2 min 30 s a shift Labeler holds the line back",
    "60 s each, 8 min a shift Case packer holds the line back",
  ]
}

test "a stop has no cost to show if its machine is on no route, or its line has no figures" {
  expect costs(open_plan(example_without(17)))[4] == "No figure The machine is on no route"
  expect costs(open_plan(two_fast_machines(12, 36))) == ["No figure The stops take the whole shift"]
}

test "a stop's cost follows a rated speed, and there's none if that's below the rate" {
  (speed, shown) = each(
    (122, "78 s each, 13 min a shift Labeler holds the line back"),
    (119, "No figure Labeler is rated below this size's rate"),
  )
  expect costs(open_plan(rated(shampoo_line(), "Labeler", speed)))[2] == shown
}

test "each stop's cost comes from its own line" {
  tab = open_plan(example_without(10))
  expect costs(tab) == [
    "Nothing",
    "30 s each, 2 min a shift Filler holds the line back",
    "Nothing",
    "7 s each, 7 s a shift Case packer holds the line back",
    "Nothing",
  ]
  tab.click("1 L salon")
  expect costs(tab)[1..3]
    == ["30 s each, 2 min a shift Filler holds the line back", "No figure A route is flagged"]
}

test "a stop is added only once its form is complete, and can then be played and removed" {
  tab = open_tab("/")
  tab.click("Add a stop")
  tab.type("Which machine", "Filler")
  tab.type("What happens", "Tank change")
  tab.click("Save")
  tab.type("How long (seconds)", "100")
  tab.click("Save")
  expect rows(tab).size == 6
  expect rows(tab)[2].starts_with("Tank change Filler 100 s 1× Unscrambler stands for 6 s")
  tab.click("Play Tank change")
  expect tab.is_visible("Unscrambler backs up after 94 s") and tab.is_visible("Pause")
  tab.click("Remove Tank change")
  expect rows(tab).size == 5
}

// In a window this tall the page doesn't scroll, so the next row's Remove comes under the pointer.
test "a double click on Remove takes one stop, and a later click takes the next" {
  (tab, other) = (open_tab("/"), open_tab("/"))
  tab.resize(1440, 1600)
  tab.double_click("Remove New label roll")
  expect tab.is_visible("Remove Torn label web") and bottles_made(other) == "57156"
  wait(1s)
  tab.click("Remove Torn label web")
  expect bottles_made(other) == "57360"
}

test "the trial follows a change to its stop, unless that's canceled" {
  tab = open_tab("/")
  tab.click("Change New label roll")
  tab.type("How long (seconds)", "10")
  tab.click("Cancel")
  tab.click("Change New label roll")
  expect tab.value("How long (seconds)") == "90"
  tab.type("How long (seconds)", "45")
  tab.click("Save")
  expect rows(tab).size == 5
  expect tab.texts(css(".verdict"))[0] == "Filler keeps running It has 3 s to spare."
}

test "the trial keeps its stop when the one above it is removed" {
  tab = open_tab("/")
  tab.click("Torn label web, 150 s")
  tab.click("Remove New label roll")
  expect tab.value("For (seconds)") == "150"
}

fn tried(tab: BrowserTab) -> List<Text> { tab.texts(css(".typical-stops [aria-pressed=true]")) }

test "when its stop is removed, the trial stays with the machine only if someone chose that stop" {
  tab = open_tab("/")
  is_chosen = each(false, true)
  if is_chosen { tab.click("New label roll, 90 s") }
  tab.click("Remove New label roll")
  if is_chosen {
    expect tried(tab) == ["Torn label web, 150 s"] and tab.is_visible("This stop costs 102 s")
  } else {
    expect tried(tab) == ["Load cartons, 60 s"]
  }

  tab.click("Undo")
  expect tried(tab) == ["New label roll, 90 s"]
}

test "the trial keeps its stop whichever other one goes or comes back, here or in another tab" {
  set_time_limit(120s)
  stops = List.filled_by(3, i => Stop { cause: "Jam {i}", seconds: 10 + i, times_a_shift: 1 })
  tab = open_plan(Plan {
    floor: line([:machine(Machine { name: "A", length: 2000, stops })]),
    bottles: [oval],
  })

  editor = if each(true, false) { open_tab("/") } else { tab }
  chosen = each(0..3)
  tab.click("Jam {chosen}, {10 + chosen} s")
  editor.click("Change Jam {chosen}")
  editor.type("How long (seconds)", "99")
  editor.click("Save")
  for removed in 0..3 {
    if removed == chosen { continue }
    for step in ["Remove Jam {removed}", "Undo", "Redo"] {
      editor.click(step)
      expect tried(tab) == ["Jam {chosen}, 99 s"]
      expect tab.value("For (seconds)") == "99"
    }
  }
}

test "the trial follows its stop to a new name, though another still has the old one" {
  stops = List.filled_by(2, i => Stop { cause: "Jam", seconds: 10 + i, times_a_shift: 1 })
  tab = open_plan(Plan {
    floor: line([:machine(Machine { name: "A", length: 2000, stops })]),
    bottles: [oval],
  })

  tab.click("Jam, 11 s")
  tab.click(css("tbody tr:last-child [aria-label='Change Jam']"))
  tab.type("What happens", "Long jam")
  tab.click("Save")
  expect tried(tab) == ["Long jam, 11 s"]
}
