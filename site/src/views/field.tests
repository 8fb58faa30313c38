import test_tabs { css, open_blank_tab, open_tab }
import ./steps { bottles_made, enter, figures_in, messages, select }

with test_tabs

test "a belt's length that's refused changes nothing, and its limits can be read" {
  tab = open_tab("/")
  select(tab, "Belt 10")
  enter(tab, "Length (mm)", "50")
  expect tab.is_disabled("Undo") and tab.screen().contains("100 to 30000 mm")
}

test "a second refusal gives the limits once, and a good entry is then taken" {
  tab = open_tab("/")
  for entry in ["0", "3601"] {
    tab.type("For (seconds)", entry)
    tab.press("enter")
    expect tab.texts(css("#notices"))
      == ["For (seconds): This isn't valid. Use 1 to 3600 seconds. Dismiss"]
  }

  enter(tab, "For (seconds)", "40")
  expect tab.is_visible("Filler keeps running")
}

test "two fields' refusals show together, and a good entry ends only its own" {
  lane_refused = "Lane (mm): This isn't valid. Use 20 to 300 mm."
  tab = open_tab("/")
  select(tab, "Belt 6")
  enter(tab, "Length (mm)", "50")
  enter(tab, "Lane (mm)", "5")
  expect messages(tab) == ["Length (mm): This isn't valid. Use 100 to 30000 mm. {lane_refused}"]
  enter(tab, "Length (mm)", "3100")
  expect messages(tab) == [lane_refused]
  expect tab.value("Lane (mm)") == "100" and bottles_made(tab) == "56338"
}

test "in a Brazilian browser, a number with a thousands point is refused with both readings" {
  tab = open_blank_tab()
  tab.set_language("pt-BR")
  tab.visit("/")
  select(tab, "Belt 6")
  enter(tab, "Length (mm)", "2.500")
  expect messages(tab) == ["Length (mm): That could be two numbers. Write 2500 or 2.5."]
  expect tab.value("Length (mm)") == "3000" and tab.is_disabled("Undo")
}

test "in an English browser, a number with a thousands comma is taken, and stays as it was typed" {
  tab = open_tab("/")
  select(tab, "Belt 6")
  enter(tab, "Length (mm)", "2,500")
  expect messages(tab).is_empty() and tab.value("Length (mm)") == "2,500"
  select(tab, "Filler")
  select(tab, "Belt 6")
  expect tab.value("Length (mm)") == "2500"
}

test "a size or a stop that's refused isn't saved, and the limits can be read" {
  tab = open_tab("/")
  (report, opener, label, entry, allowed) = each(
    ("Bottle sizes", "Change 200 ml", "Bottles a minute", "0", "1 to 1500"),
    ("Typical stops", "Change Cap jam", "How long (seconds)", "4000", "1 to 3600"),
  )
  tab.click(report)
  tab.click(opener)
  tab.type(label, entry)
  tab.click("Save")
  expect tab.has_text(css("dialog"), allowed) and tab.stored(:local, "plan") is none
}

// It finds the fields on the page, so it covers any that are added to these places.
test "every field that's typed in shows its limits, and takes just what they say" {
  set_time_limit(120s)
  tab = open_tab("/")
  (piece, presses, place) = each<(Str, List<Text>, Str)>(
    ("Filler", [], "main"),
    ("Filler", ["Shift"], "main"),
    ("Belt 6", [], ".inspector"),
    ("Bend 7", [], ".inspector"),
    ("Table 3", [], ".inspector"),
    ("Filler", ["Change Cap jam"], "dialog"),
    ("Filler", ["Bottle sizes", "Change 200 ml"], "dialog"),
  )
  select(tab, piece)
  for button in presses { tab.click(button) }

  // Enter would send a form, and outside one, Tab would take a refused entry back.
  finish = if place == "dialog" { "tab" } else { "enter" }
  typed_in = "{place} label:has(input:not([type]))"
  (labels, hints) = (tab.texts(css(typed_in)), tab.texts(css("{typed_in} + small")))
  expect labels.size >= 2 and hints.size == labels.size
  for index, label in labels {
    hint = hints[index]
    [least, most] =
      figures_in(hint).filter_map(it => it.to_int()) else panic("limits have two ends")
    for (figure, refusals) in [(least - 1, 1), (least, 0), (most + 1, 1), (most, 0)] {
      tab.type(label, if hint.contains("characters") { "x".repeat(figure) } else { "{figure}" })
      tab.press(finish)
      expect tab.count(css("input:invalid")) == refusals
    }
  }
}
