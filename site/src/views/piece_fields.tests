import json
import test_tabs { css, open_blank_tab, open_tab, wait }
import ../rules/example { shampoo_line }
import ../rules/samples { rated, unrated_plan }
import ./steps {
  download_plan, enter, example_labels, open_file, open_plan, rated_field, route_labels, rows,
  select,
}

with test_tabs

test "a longer belt moves the labeler along, and the line stays joined" {
  tab = open_tab("/")
  select(tab, "Belt 10")
  enter(tab, "Length (mm)", "5000")
  expect route_labels(tab) == ["188 spare · 94 s", "113 spare · 56 s", "123 spare · 61 s"]
}

// A row is 25 bottles long. There are 22 rows at a width of 1000 mm, and 10 at 500 mm.
test "a belt is swapped for a table, which is then narrowed and kept partly full" {
  tab = open_tab("/")
  select(tab, "Belt 11")
  tab.click("Swap for a table")
  expect route_labels(tab)[1] == "646 spare · 5 min 23 s"
  enter(tab, "Width (mm)", "500")
  enter(tab, "Kept full (%)", "50")
  expect route_labels(tab)[1] == "221 spare · 110 s" and tab.is_visible("It has 20 s to spare.")
  tab.click("Swap for a belt")
  expect route_labels(tab) == example_labels
}

test "widening the narrow bend clears the flag" {
  tab = open_tab("/")
  tab.click("1 L salon")
  select(tab, "Bend 16")
  enter(tab, "Lane (mm)", "89")
  expect route_labels(tab)[2] == "Bottle too wide"
  enter(tab, "Lane (mm)", "90")
  expect route_labels(tab)[2] == "101 spare · 2 min 1 s"
}

test "an entry that makes no sense changes nothing" {
  tab = open_tab("/")
  select(tab, "Filler")
  for text in ["", "99", "30001", "long"] { enter(tab, "Length (mm)", text) }
  enter(tab, "Name", "  ")
  expect tab.is_disabled("Undo")
}

test "a field's tip shows when the keyboard comes to it" {
  tab = open_tab("/")
  select(tab, "Table 3")
  tab.focus("Width (mm)")
  tab.press("tab")
  wait(1s)
  expect tab.is_visible("A reserve feeds the next machine during a stop, but takes up spare room")
}

test "each machine has its own top speed, which is saved and undone, and a new one gets 100%" {
  tab = open_tab("/")
  for (name, percent) in [
    ("Unscrambler", 120), ("Filler", 100), ("Labeler", 125), ("Case packer", 110),
  ] {
    select(tab, name)
    expect tab.value("Top speed (%)") == "{percent}"
  }

  enter(tab, "Top speed (%)", "150")
  tab.click("Undo")
  expect tab.value("Top speed (%)") == "110"
  tab.click("Redo")
  tab.reload()
  select(tab, "Case packer")
  expect tab.value("Top speed (%)") == "150" and route_labels(tab) == example_labels
  tab.click("Add machine")
  expect tab.value("Top speed (%)") == "100"
}

test "a top speed that's out of range is refused with the limits" {
  tab = open_tab("/")
  select(tab, "Labeler")
  tab.type("Top speed (%)", each("99", "201"))
  tab.press("enter")
  expect tab.has_text(css("#notices"), "Use 100 to 200%.") and tab.is_disabled("Undo")
}

test "a rated speed is kept through a reload, a new length and a file, by its own machine alone" {
  set_time_limit(120s)
  tab = open_tab("/")
  select(tab, "Labeler")
  expect tab.value(rated_field) == ""
  enter(tab, rated_field, "122")
  tab.reload()
  select(tab, "Labeler")
  expect tab.value(rated_field) == "122"
  enter(tab, "Length (mm)", "2500")
  expect tab.value(rated_field) == "122"

  other = open_tab("/", browser: "laptop")
  open_file(other, "plan.json", download_plan(tab))
  for (name, shown) in [
    ("Unscrambler", ""), ("Filler", ""), ("Case packer", ""), ("Labeler", "122"),
  ] {
    select(other, name)
    expect other.value(rated_field) == shown
  }

  other.click("Add machine")
  expect other.value(rated_field) == ""
}

test "a rated speed that isn't a whole number in range is refused, and the machine keeps its own" {
  set_time_limit(120s)
  (speed, shown) = each((none, ""), (some(122), "122"))
  tab = open_plan(rated(shampoo_line(), "Labeler", speed))
  select(tab, "Labeler")
  for entry in ["0", "3001", "122.5", "fast"] {
    tab.type(rated_field, entry)
    tab.press("enter")
    expect tab.has_text(css("#notices"), "Use 1 to 3000 bottles a minute.")
    tab.press("tab")
    expect tab.value(rated_field) == shown and tab.is_disabled("Undo")
    tab.click("Dismiss")
    expect not tab.has_text(css("#notices"), "Use 1 to 3000")
  }
}

test "a file with a rated speed that's out of range isn't opened" {
  tab = open_tab("/")
  good = json.encode(rated(shampoo_line(), "Labeler", 122))
  for bad in ["0", "3001", "122.5"] {
    text = good.replace("\"rated_speed\":122", "\"rated_speed\":{bad}")
    open_file(tab, "{bad}.json", text)
    expect tab.is_visible("{bad}.json isn't a plan that this page can open.")
  }

  expect tab.is_disabled("Undo")
}

test "a plan that was saved or downloaded before there were rated speeds opens as it was" {
  set_time_limit(120s)
  tab = open_blank_tab()
  is_file = each(false, true)
  if not is_file { tab.store(:local, "plan", unrated_plan) }
  tab.visit("/")
  if is_file { open_file(tab, "unrated.json", unrated_plan) }

  for (name, percent) in [
    ("Unscrambler", 120), ("Filler", 100), ("Labeler", 125), ("Case packer", 110),
  ] {
    select(tab, name)
    expect tab.value("Top speed (%)") == "{percent}" and tab.value(rated_field) == ""
  }

  tab.click("Shift")
  expect tab.value("Shift length (minutes)") == "240" and rows(tab)[0].ends_with("26830 93.1%")
}
