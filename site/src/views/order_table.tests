import csv
import test_tabs { BrowserTab, css, open_tab }
import ../rules/plan { Plan }
import ../rules/samples { belt, line, machine, oval }
import ./steps { enter, open_plan, rows, select }

with test_tabs

fn open_order() -> BrowserTab {
  tab = open_tab("/")
  tab.click("Pieces to order")
  tab
}

fn downloaded(tab: BrowserTab) -> Text {
  tab.click("Download CSV")
  (tab.downloads().last() else panic("there's a file")).text()
}

test "like pieces are listed together, and the file has the same lines" {
  tab = open_order()
  expect tab.is_visible("16 pieces to order, and 0 already on site.")
  expect rows(tab) == [
    "Holding table 1.5 m × 0.6 m 100 mm 1",
    "Straight belt 3.0 m 100 mm 5",
    "Straight belt 1.5 m 100 mm 4",
    "Straight belt 1.2 m 100 mm 2",
    "90° bend, right 0.8 m radius 100 mm 2",
    "90° bend, left 0.8 m radius 100 mm 1",
    "90° bend, left 0.8 m radius 80 mm 1",
  ]
  file = downloaded(tab)
  expect file.lines()[0] == "Piece;Size;Lane (mm);Quantity"
  expect csv.rows(file, ';')[1..].map(cells => cells.join("|")) == [
    "Holding table|1.5 m × 0.6 m|100|1",
    "Straight belt|3.0 m|100|5",
    "Straight belt|1.5 m|100|4",
    "Straight belt|1.2 m|100|2",
    "90° bend, right|0.8 m radius|100|2",
    "90° bend, left|0.8 m radius|100|1",
    "90° bend, left|0.8 m radius|80|1",
  ]
  expect tab.downloads()[0].body.starts_with("\u{feff}")
}

test "pieces that are on no route aren't ordered" {
  tab = open_order()
  select(tab, "Belt 6")
  tab.click("Remove")
  expect tab.is_visible("10 pieces to order, and 0 already on site. That leaves out 5 on no route.")
}

test "a piece that's on site is ordered only if its size changes" {
  tab = open_order()
  tab.click("Mark all as on site")
  select(tab, "Table 3")
  enter(tab, "Kept full (%)", "10")
  expect tab.is_visible("There's nothing to order.") and tab.is_checked("On site")
  enter(tab, "Length (mm)", "1750")
  expect rows(tab) == ["Holding table 1.75 m × 0.6 m 100 mm 1"]
  tab.click("On site")
  expect tab.is_visible("0 pieces to order, and 16 already on site.")
}

test "the order sorts by size as a length, and not as its words" {
  floor = line([machine("A"), belt(1500), belt(1050), belt(1250), machine("B")])
  tab = open_plan(Plan { floor, bottles: [oval] })
  tab.click("Pieces to order")
  tab.click("Size")
  expect tab.texts(css("tbody tr > :nth-child(2)")) == ["1.05 m", "1.25 m", "1.5 m"]
}
