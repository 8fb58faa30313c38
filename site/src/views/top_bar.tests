import json
import test_tabs { BrowserTab, css, open_tab }
import ../rules/example { shampoo_line }
import ../rules/plan { Plan }
import ../rules/samples { line, machine, oval }
import ./steps { download_plan, enter, example_labels, open_file, open_plan, route_labels, select }

with test_tabs

// The lane is 2000 + 1256 + 2000 mm, which holds 90 with 46 traveling. The table adds 22 rows
// of 34.
test "a line is built on an empty floor, one piece after another" {
  tab = open_tab("/")
  tab.click("Plan")
  tab.click("Start on an empty floor")
  expect tab.is_visible("An empty floor") and tab.is_disabled("Add a stop")
  for kind in ["machine", "belt", "right bend", "holding table", "machine"] {
    tab.click("Add {kind}")
  }

  expect route_labels(tab) == ["792 spare · 6 min 36 s"]
  tab.click("Plan")
  tab.click("Open the shampoo example")
  tab.click("Replace it")
  expect route_labels(tab) == example_labels
  tab.click("Undo")
  expect route_labels(tab) == ["792 spare · 6 min 36 s"]
}

test "a downloaded plan opens in another browser, and a damaged one changes nothing" {
  set_time_limit(120s)
  tab = open_tab("/")
  select(tab, "Belt 10")
  enter(tab, "Length (mm)", "5000")
  saved = download_plan(tab)

  other = open_tab("/", browser: "laptop")
  open_file(other, "bad.json", saved.replace(`"x":0`, `"x":9223372036854775807`))
  expect other.is_visible("bad.json isn't a plan that this page can open.")
  expect route_labels(other) == example_labels
  open_file(other, "good.json", saved)
  expect route_labels(other)[1] == "113 spare · 56 s"
}

test "the help opens and closes" {
  tab = open_tab("/")
  tab.click("How it works")
  expect tab.is_visible("Join it to the nearest open end")
  expect tab.has_text(css("dialog"), "a round or oval bottle may need a little less lane")
  expect tab.has_text(
    css("dialog"),
    "A rated speed is the bottles a minute on a machine's nameplate",
  )
  expect tab.has_text(
    css("dialog"),
    "evenly spread and never overlapping, so bunched stops may cost more",
  )
  tab.click("Close")
  expect not tab.is_visible("Join it to the nearest open end")
}

test "a look at the example doesn't replace someone's plan without asking" {
  tab = open_tab("/")
  select(tab, "Belt 10")
  enter(tab, "Length (mm)", "5000")
  tab.click("Plan")
  tab.click("Open the shampoo example")
  tab.reload()
  expect route_labels(tab)[1] == "113 spare · 56 s"
}

type Way = example | empty_floor | file

test "each way to replace a plan asks first, just when that would lose something" {
  set_time_limit(120s)
  tab = open_tab("/")
  (edited, way) = (each("nothing", "floor", "sizes"), each(Way.example, Way.empty_floor, Way.file))
  if edited == "floor" {
    select(tab, "Belt 6")
    tab.click("Remove")
  } else if edited == "sizes" {
    tab.click("Bottle sizes")
    tab.click("Remove 400 ml")
  }

  // An empty floor keeps the sizes.
  before = tab.stored(:local, "plan")
  would_lose = edited == "floor" or (edited == "sizes" and way != :empty_floor)
  if would_lose {
    replace_plan(tab, way)
    tab.click("Cancel")
    tab.reload()
    expect tab.stored(:local, "plan") == before
  }

  replace_plan(tab, way)
  if would_lose { tab.click("Replace it") }
  expect tab.count(css("dialog")) == 0
  expect tab.count(css(".piece")) == match way {
    :example => 20
    :empty_floor => 0
    :file => 1
  }
}

test "an empty floor keeps the shift length, and another plan asks before it brings its own" {
  tab = open_plan(Plan { ..shampoo_line(), shift_minutes: 240 })
  way = each(Way.example, Way.empty_floor, Way.file)
  replace_plan(tab, way)
  if way != :empty_floor { tab.click("Replace it") }
  saved = json.decode<Plan>(tab.stored(:local, "plan") else panic("a change is saved"))
  expect saved.shift_minutes == (if way == :empty_floor { 240 } else { 480 })
  expect saved.floor.pieces.is_empty() == (way == :empty_floor)
}

fn replace_plan(tab: BrowserTab, way: Way) {
  if way == :file {
    plan = Plan { floor: line([machine("A")]), bottles: [oval] }
    open_file(tab, "other.json", json.encode(plan))
  } else {
    tab.click("Plan")
    tab.click(if way == :example { "Open the shampoo example" } else { "Start on an empty floor" })
  }
}
