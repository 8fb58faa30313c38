import test_tabs { css, open_tab }
import ./steps { enter, example_labels, route_labels, select }

with test_tabs

// The lane is 2000 + 1256 + 2000 mm, which holds 90 with 46 traveling. The table adds 22 rows
// of 34.
test "a line is built on an empty floor, one piece after another" {
  tab = open_tab("/")
  tab.click("Plan")
  tab.click("Start on an empty floor")
  expect tab.is_visible("An empty floor") and tab.is_disabled("Add a stop")
  for kind in ["machine", "belt", "right bend", "holding table", "machine"] {
    tab.click("Add {kind}")
  }

  expect route_labels(tab) == ["792 spare · 6 min 36 s"]
  tab.click("Plan")
  tab.click("Open the shampoo example")
  expect route_labels(tab) == example_labels
  tab.click("Undo")
  expect route_labels(tab) == ["792 spare · 6 min 36 s"]
}

test "a downloaded plan opens in another browser, and a damaged one changes nothing" {
  set_time_limit(120s)
  tab = open_tab("/")
  select(tab, "Belt 10")
  enter(tab, "Length (mm)", "5000")
  tab.click("Plan")
  tab.click("Download this plan")
  saved = tab.downloads()[0].text()

  other = open_tab("/", browser: "laptop")
  other.add_file("bad.json", "application/json", saved.replace(`"x":0`, `"x":9223372036854775807`))
  other.drop_files(css("#floor"), ["bad.json"])
  expect other.is_visible("bad.json isn't a plan that this page can open.")
  expect route_labels(other) == example_labels
  other.add_file("good.json", "application/json", saved.bytes)
  other.drop_files(css("#floor"), ["good.json"])
  expect route_labels(other)[1] == "113 spare · 56 s"
}

test "the help opens and closes" {
  tab = open_tab("/")
  tab.click("How it works")
  expect tab.is_visible("Join it to the nearest open end")
  tab.click("Close")
  expect not tab.is_visible("Join it to the nearest open end")
}

test "a look at the example doesn't replace someone's plan without asking" {
  tab = open_tab("/")
  select(tab, "Belt 10")
  enter(tab, "Length (mm)", "5000")
  tab.click("Plan")
  tab.click("Open the shampoo example")
  tab.reload()
  expect route_labels(tab)[1] == "113 spare · 56 s"
}
