import test_tabs { BrowserTab, css, open_tab }
import ./steps { enter, route_labels, rows, select }

with test_tabs

fn open_sizes() -> BrowserTab {
  tab = open_tab("/")
  tab.click("Bottle sizes")
  tab
}

test "the sizes are listed with whether they fit" {
  expect rows(open_sizes()) == [
    "200 ml 38 mm 58 mm 120 a minute 14 m/min Fits every route",
    "400 ml 48 mm 74 mm 100 a minute 16 m/min Fits every route",
    "1 L salon 88 mm 88 mm 50 a minute 12 m/min Too wide for 1 route",
  ]
}

// The filler's 11,212 mm hold 280 of these, and 112.1 are traveling.
test "a new size needs a name of its own, and is then counted" {
  tab = open_sizes()
  tab.click("Add a size")
  tab.type("Name of the size", "400 ml ")
  tab.type("Across the lane (mm)", "30")
  tab.type("Along the lane (mm)", "40")
  tab.type("Bottles a minute", "150")
  tab.type("Belt speed (m/min)", "15")
  tab.click("Save")
  expect tab.is_visible("Another size already has this name.")
  tab.type("Name of the size", "Hotel")
  tab.click("Save")
  expect rows(tab)[3] == "Hotel 30 mm 40 mm 150 a minute 15 m/min Fits every route"
  expect route_labels(tab)[1] == "167 spare · 66 s"
}

test "belts that can't carry the rate are flagged" {
  tab = open_sizes()
  tab.click("Change 200 ml")
  tab.type("Belt speed (m/min)", "6")
  tab.click("Save")
  expect rows(tab)[0].ends_with("Belts need 7 m/min") and route_labels(tab)[0] == "Belts too slow"
}

fn flags_in(tab: BrowserTab, report: Str) -> List<Text> {
  tab.click(report)
  tab.texts(css("tbody .badge.danger"))
}

test "a bottle that's too wide is flagged as that first, and then for its slow belts" {
  too_slow = "Belts need 5 m/min"
  tab = open_sizes()
  tab.click("Change 1 L salon")
  tab.type("Belt speed (m/min)", "4")
  tab.click("Save")
  expect flags_in(tab, "Spare room") == [too_slow, too_slow, "Too wide for Bend 16"]
  expect flags_in(tab, "Bottle sizes") == ["Too wide for 1 route"]
  select(tab, "Bend 16")
  enter(tab, "Lane (mm)", "90")
  expect flags_in(tab, "Spare room") == [too_slow, too_slow, too_slow]
  expect flags_in(tab, "Bottle sizes") == [too_slow]
}

test "removing the chosen size chooses another, and the last one stays" {
  tab = open_sizes()
  tab.click("400 ml")
  tab.click("Remove 400 ml")
  tab.click("Remove 200 ml")
  expect route_labels(tab)[2] == "Bottle too wide" and tab.is_disabled("Remove 1 L salon")
}
