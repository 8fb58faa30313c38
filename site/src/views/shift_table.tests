import json
import test_tabs { BrowserTab, css, open_blank_tab, open_tab }
import ../rules/bottle { Bottle }
import ../rules/example { shampoo_line }
import ../rules/floor { Floor }
import ../rules/piece { Machine, RatedSpeed, Stop }
import ../rules/plan { Plan }
import ../rules/samples {
  belt, example_without, line, machine, older_plan, oval, rated, ring, two_fast_machines,
}
import ./steps {
  bottles_by_size, download_plan, enter, open_file, open_plan, rated_field, route_labels, rows,
  select,
}

with test_tabs

const length_field = "Shift length (minutes)"

fn shift_rows(tab: BrowserTab) -> List<Text> {
  tab.click("Shift")
  rows(tab)
}

// Its 35 stops take 1890 s, which leaves 768 s between them. They cost 642 s in all.
test "the example has a row for each size, and a flagged one has no figures" {
  expect shift_rows(open_tab("/")) == [
    "Unscrambler → Case packer 200 ml 12 min 48 s 10 min 42 s 56316 97.7%",
    "Unscrambler → Case packer 400 ml 12 min 48 s 10 min 42 s 46930 97.7%",
    "Unscrambler → Case packer 1 L salon A route is flagged",
  ]
}

test "a slower labeler makes fewer bottles, until that's undone" {
  tab = open_tab("/")
  select(tab, "Labeler")
  enter(tab, "Top speed (%)", "102")
  expect shift_rows(tab)[0].ends_with("55524 96.3%")
  tab.click("Undo")
  expect tab.value("Top speed (%)") == "125" and rows(tab)[0].ends_with("56316 97.7%")
}

test "one rated speed is right for each size, and can be emptied and brought back" {
  set_time_limit(120s)
  tab = open_tab("/")
  select(tab, "Labeler")
  enter(tab, rated_field, "122")
  expect shift_rows(tab) == [
    "Unscrambler → Case packer 200 ml 12 min 48 s 17 min 18 s 55524 96.3%",
    "Unscrambler → Case packer 400 ml 12 min 48 s 10 min 42 s 46930 97.7%",
    "Unscrambler → Case packer 1 L salon A route is flagged",
  ]
  enter(tab, rated_field, "")
  expect not tab.screen().contains("Use 1 to 3000") and bottles_by_size(tab) == ["56316", "46930"]
  tab.click("Undo")
  expect tab.value(rated_field) == "122" and bottles_by_size(tab) == ["55524", "46930"]
  tab.click("Undo")
  expect tab.value(rated_field) == "" and bottles_by_size(tab) == ["56316", "46930"]
}

test "a labeler that's rated at the rate makes up nothing, and a high rating changes nothing" {
  tab = open_tab("/")
  tab.click("Shift")
  select(tab, "Labeler")
  for (speed, figures) in [(120, "55260 95.9%"), (150, "56316 97.7%"), (3000, "56316 97.7%")] {
    enter(tab, rated_field, "{speed}")
    expect rows(tab)[0].ends_with(figures)
  }
}

test "a filler's rated speed counts only once its top speed is over it" {
  set_time_limit(120s)
  tab = open_tab("/")
  (stops, shifts) = (rows(tab), shift_rows(tab))
  select(tab, "Filler")
  enter(tab, rated_field, "122")
  expect rows(tab) == shifts
  tab.click("Typical stops")
  expect rows(tab) == stops

  enter(tab, "Top speed (%)", "200")
  expect rows(tab)[1].ends_with("18 s each, 72 s a shift Filler holds the line back")
  tab.click("400 ml")
  expect rows(tab)[1].starts_with("Cap jam") and rows(tab)[1].ends_with(" Nothing")
  shown = shift_rows(tab)
  expect shown[0].ends_with("56676 98.3%") and shown[1].ends_with("47643 99.2%")
}

test "the belts or a rated speed limit a fast machine, whichever is less" {
  (speed, figures) = each((150, "80 s 11 min 3185 81.6%"), (100, "80 s 19 min 2665 68.3%"))
  plan = rated(two_fast_machines(12, 20), "B", speed)
  expect shift_rows(open_plan(plan)) == ["A → B Long {figures}"]
}

// At 100 a minute, the labeler just keeps up with the 400 ml, and loses all 1170 s that it stands.
test "a size that's too fast for a machine's rating has no figures, and the others keep theirs" {
  tab = open_tab("/")
  select(tab, "Labeler")
  enter(tab, rated_field, "100")
  expect shift_rows(tab) == [
    "Unscrambler → Case packer 200 ml Labeler is rated below this size's rate",
    "Unscrambler → Case packer 400 ml 12 min 48 s 19 min 30 s 46050 95.9%",
    "Unscrambler → Case packer 1 L salon A route is flagged",
  ]
}

test "a machine that's rated too low leaves another line's figures alone" {
  shown = shift_rows(open_plan(rated(example_without(10), "Labeler", 119)))
  expect shown[0] == "Unscrambler → Filler 200 ml 29 min 37 s 2 min 57360 99.5%"
  expect shown[3] == "Labeler → Case packer 200 ml Labeler is rated below this size's rate"
}

test "a plan that was saved or downloaded before there were top speeds loses every stop in full" {
  tab = open_blank_tab()
  is_file = each(false, true)
  if not is_file { tab.store(:local, "plan", older_plan) }
  tab.visit("/")
  if is_file { open_file(tab, "older.json", older_plan) }

  expect shift_rows(tab)[0]
    == "Unscrambler → Case packer 200 ml 12 min 48 s 31 min 30 s 53820 93.4%"
  expect tab.value(length_field) == "480"
}

test "two fast machines are limited by their belts, and by the time between stops" {
  (belt_speed, times, figures) = each(
    (12, 20, "80 s 11 min 3185 81.6%"),
    (7, 20, "80 s 31 min 20 s 1863 47.7%"),
    (6, 20, "A route is flagged"),
    (12, 35, "2 s 57 min 45 s 146 3.7%"),
    (12, 36, "The stops take the whole shift"),
    (12, 0, "60 min 0 s 3900 100.0%"),
  )
  expect shift_rows(open_plan(two_fast_machines(belt_speed, times))) == ["A → B Long {figures}"]
}

test "a ring has no figures" {
  floor = ring([machine("A")], [machine("B")])
  expect shift_rows(open_plan(Plan { floor, bottles: [oval] })) == ["A → A Oval The line is a ring"]
}

test "a floor with no line says so" {
  tab = open_plan(Plan { floor: each(Floor {}, line([machine("A")])), bottles: [oval] })
  expect shift_rows(tab).is_empty() and tab.is_visible("No machine is joined to another yet.")
}

// The times between stops are 1777 s and 1435 s.
test "a gap makes two lines, which are figured separately" {
  shown = shift_rows(open_plan(example_without(10)))
  expect shown.size == 6
  expect shown[0] == "Unscrambler → Filler 200 ml 29 min 37 s 2 min 57360 99.5%"
  expect shown[2] == "Unscrambler → Filler 1 L salon 29 min 37 s 2 min 23900 99.5%"
  expect shown[3] == "Labeler → Case packer 200 ml 23 min 55 s 7 s 57586 99.9%"
  expect shown[5] == "Labeler → Case packer 1 L salon A route is flagged"
}

// That's 1014 s.
test "the stops of a machine that's on no route don't count" {
  shown = shift_rows(open_plan(example_without(17)))
  expect shown.size == 3 and shown[0].starts_with("Unscrambler → Labeler 200 ml 16 min 54 s ")
}

// That's 357 s between stops, and 985 s lost.
test "a shorter shift is undone, saved and downloaded like everything else" {
  set_time_limit(120s)
  shorter = "Unscrambler → Case packer 200 ml 5 min 57 s 16 min 25 s 26830 93.1%"
  tab = open_tab("/")
  tab.click("Shift")
  enter(tab, length_field, "240")
  expect rows(tab)[0] == shorter
  tab.click("Undo")
  expect tab.value(length_field) == "480" and rows(tab)[0].ends_with("56316 97.7%")
  tab.click("Redo")
  tab.reload()
  expect shift_rows(tab)[0] == shorter

  other = open_tab("/", browser: "laptop")
  open_file(other, "plan.json", download_plan(tab))
  expect shift_rows(other)[0] == shorter and other.value(length_field) == "240"
}

test "a shift of an hour still has all of its stops" {
  tab = open_tab("/")
  tab.click("Shift")
  enter(tab, length_field, "60")
  expect rows(tab)[0].ends_with(" 3788 52.6%") and rows(tab)[1].ends_with(" 3156 52.6%")
}

// The places are rounded down, and the traveling bottles up.
test "a slightly longer belt can have one spare bottle fewer, and so make fewer bottles" {
  tab = open_tab("/")
  select(tab, "Belt 6")
  for (length, label, figures) in [
    (2871, "96 spare · 48 s", " 56316 97.7%"),
    (2900, "95 spare · 47 s", " 56294 97.7%"),
  ] {
    enter(tab, "Length (mm)", "{length}")
    expect route_labels(tab)[1] == label and shift_rows(tab)[0].ends_with(figures)
  }
}

test "a shift length that's out of range is refused with the limits" {
  tab = open_tab("/")
  tab.click("Shift")
  tab.type(length_field, each("59", "721"))
  tab.press("enter")
  expect tab.has_text(css("#notices"), "Use 60 to 720 minutes.") and tab.is_disabled("Undo")
}

test "a file with a top speed or a shift length that's out of range isn't opened" {
  tab = open_tab("/")
  for (field, good, bad) in [
    ("top_speed", 125, 99),
    ("top_speed", 125, 201),
    ("shift_minutes", 480, 59),
    ("shift_minutes", 480, 721),
  ] {
    text = json.encode(shampoo_line()).replace("\"{field}\":{good}", "\"{field}\":{bad}")
    open_file(tab, "{bad}.json", text)
    expect tab.is_visible("{bad}.json isn't a plan that this page can open.")
  }

  expect tab.is_disabled("Undo")
}

// There are 200 stops, 186 s apart, so each machine makes up 18 s of a stop of 30. Rated at 126,
// it makes up 9 s.
test "a full floor is figured for the most sizes and the longest shift" {
  set_time_limit(120s)
  (rated_speed, figures) =
    each<(RatedSpeed?, Str)>((none, "40 min 81600 94.4%"), (126, "70 min 78000 90.2%"))
  stops: List<Stop> = [Stop { cause: "Jam", seconds: 30, times_a_shift: 1 }]
  floor = line(List.filled_by(200, i => :machine(Machine {
    name: "M{i}",
    length: 1000,
    stops,
    top_speed: 110,
    rated_speed,
  })))

  bottles = List.filled_by(12, i => Bottle { ..oval, name: "Size {i}" })
  expect shift_rows(open_plan(Plan { floor, bottles, shift_minutes: 720 }))
    == List.filled_by(12, i => "M0 → M199 Size {i} 3 min 6 s {figures}")
}
