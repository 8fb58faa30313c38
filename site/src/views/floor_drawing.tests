import test_tabs { BrowserTab, css, open_tab }
import ./steps { enter, grab_at, select }

with test_tabs

fn line_end(tab: BrowserTab) -> Text? { tab.attribute(css(".open-end.outlet"), "transform") }

test "each bend is drawn along its own arc" {
  tab = open_tab("/")
  for (x, y, name) in [(12_466, 234, "Bend 7"), (1634, 3034, "Bend 14")] {
    grab_at(tab, x, y)
    tab.pointer_up()
    expect tab.is_visible("Adds after {name}")
  }
}

test "the line's open outlet is marked, and follows a bend that's added, flipped and widened" {
  tab = open_tab("/")
  expect line_end(tab) == "translate(12100 5600) rotate(0)"
  select(tab, "Case packer")
  enter(tab, "Lane (mm)", "120")
  tab.click("Add left bend")
  expect line_end(tab) == "translate(12900 4800) rotate(270)" and tab.value("Lane (mm)") == "120"
  tab.click("Bend right instead")
  enter(tab, "Radius (mm)", "1000")
  expect line_end(tab) == "translate(13100 6600) rotate(90)"
}

fn bottles_on_table(tab: BrowserTab, status: Str) -> Int {
  path = tab.attribute(css(".bottles g .{status}"), "d") else panic("it has a path")
  path.bytes.count(byte => byte == 'M')
}

// The filler backs up at 48 s, so by 100 s the unscrambler has sent it 104 bottles more. Just over
// 13 of those close up the belt after the table.
test "the table before the filler starts to fill only once the filler has backed up" {
  tab = open_tab("/")
  tab.click("Torn label web, 150 s")
  tab.type("Seconds into the stop", "48")
  expect bottles_on_table(tab, "running") == 150 and bottles_on_table(tab, "blocked") == 0
  tab.type("Seconds into the stop", "100")
  expect bottles_on_table(tab, "running") == 150 and bottles_on_table(tab, "blocked") == 90
}
