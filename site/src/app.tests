import test_tabs { css, open_blank_tab, open_tab }
import ./rules/plan { Plan }
import ./rules/samples { belt, line, machine, oval }
import ./views/steps { drop_at, grab_at, open_plan, route_labels, rows, select }

with test_tabs

// From the filler to the labeler is 11,212 mm. That holds 193 bottles of 58 mm. At 120 a minute and
// 14 m a minute, 96.1 are traveling, which takes 97 places and leaves 96.
test "each route is labeled with its spare room for the chosen bottle" {
  tab = open_tab("/")
  expect tab.texts(css(".route-label"))
    == ["188 spare · 94 s", "96 spare · 48 s", "123 spare · 61 s"]
  tab.click("400 ml")
  expect tab.texts(css(".route-label"))
    == ["131 spare · 78 s", "80 spare · 48 s", "103 spare · 61 s"]
  expect tab.count(css(".too-narrow")) == 0
}

test "the walk through the example in README.md runs as it's written" {
  tab = open_tab("/")
  expect tab.attribute("New label roll, 90 s", "aria-pressed") == "true"
  expect tab.is_visible("Filler backs up after 48 s") and route_labels(tab)[1] == "96 spare · 48 s"
  tab.click("Play")
  tab.click("Shift")
  expect rows(tab)[0].ends_with(" 56316 97.7%")
  tab.click("Pieces to order")
  tab.click("Mark all as on site")
  expect tab.is_visible("There's nothing to order.")

  expect tab.is_visible("With it, a shift makes 616 more bottles of 200 ml.")
  tab.click("Swap Belt 8 for a table 0.4 m wide")
  expect tab.texts(css(".verdict"))[0] == "Filler keeps running It has 18 s to spare."
  tab.click("Shift")
  expect rows(tab)[0].ends_with(" 56932 98.8%")
  tab.click("Pieces to order")
  expect rows(tab) == ["Holding table 1.2 m × 0.4 m 100 mm 1"]
  tab.click("Download CSV")
  expect tab.downloads()[0].text().lines()[1..] == ["Holding table;1.2 m × 0.4 m;100;1;"]
}

test "a bottle that's too wide is flagged on its route alone, and the narrow piece is marked" {
  tab = open_tab("/")
  tab.click("1 L salon")
  expect tab.texts(css(".route-label")) == ["66 spare · 79 s", "80 spare · 96 s", "Bottle too wide"]
  expect tab.attribute(css(".too-narrow"), "aria-label") == "Bend 16"
}

test "a saved plan that can't be read gives way to the example, and the page says so" {
  tab = open_blank_tab()
  tab.store(:local, "plan", `{"floor":{"pieces":[]},"bottles":[]}`)
  tab.visit("/")
  expect tab.is_visible("The plan that was saved here couldn't be read, so this is the example.")
  expect tab.count(css(".piece")) == 20
}

test "the page fits a phone" {
  tab = open_tab("/")
  tab.resize(390, 800)
  tab.click("1 L salon")
  for report in ["Typical stops", "Shift", "Spare room", "Bottle sizes", "Pieces to order"] {
    tab.click(report)
    expect not tab.overflows_horizontally(css("html"))
  }
}

// Nine belts make 9000 mm, which hold 128 bottles with 60 traveling.
test "a full floor is counted and rearranged, and takes no more" {
  set_time_limit(120s)
  shapes = List.filled_by(200, index => if index % 10 == 0 { machine("M") } else { belt(1000) })
  tab = open_plan(Plan { floor: line(shapes), bottles: [oval] })
  expect tab.count(css(".route-label", text: "68 spare · 34 s")) == 19
  tab.click("Add belt")
  expect tab.is_visible("A floor can have up to 200 pieces.")
  grab_at(tab, 111_000, 0)
  drop_at(tab, 111_000, 30_000)
  expect route_labels(tab).size == 17
}

test "with the browser's storage full, the page says that a change wasn't saved" {
  tab = open_tab("/")
  tab.set_storage_full(true)
  select(tab, "Belt 6")
  tab.click("Remove")
  expect tab.is_visible("Your changes couldn't be saved on this device.")
  expect route_labels(tab).size == 2
}

test "the page survives someone pressing things at random" {
  set_time_limit(180s)
  open_tab("/").run_random_steps(80)
}

test "every tip is on something that the keyboard can reach" {
  tab = open_tab("/")
  for (piece, report) in [
    ("Filler", "Typical stops"),
    ("Belt 6", "Spare room"),
    ("Bend 7", "Bottle sizes"),
    ("Table 3", "Pieces to order"),
  ] {
    select(tab, piece)
    tab.click(report)
    expect tab.count(css("[data-tip]")) > 0
    expect tab.count(css("[data-tip]:not(button, input, select, [tabindex='0'])")) == 0
  }
}
