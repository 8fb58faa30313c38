import test_tabs { BrowserTab, css, open_tab }
import ../rules/floor { max_pieces }
import ../rules/plan { Plan }
import ../rules/samples { belt, line, oval }
import ./steps { drop_at, open_plan, point_at, route_labels, select }

with test_tabs

test "a bend that's dragged from the catalog snaps into a gap, and is added just once" {
  tab = open_tab("/")
  select(tab, "Bend 9")
  tab.click("Remove")
  tab.hover("Add right bend")
  tab.pointer_down()
  point_at(tab, 9000, 1400)
  drop_at(tab, 12_600, 2100)
  expect route_labels(tab)[1] == "96 spare · 48 s" and tab.count(css(".piece")) == 20
  tab.press_in("Add right bend", "enter")
  expect tab.count(css(".piece")) == 21
}

test "a piece that's dragged back off the floor, or let go with Escape, isn't added" {
  tab = open_tab("/")
  tab.hover("Add belt")
  tab.pointer_down()
  point_at(tab, 9000, 1400)
  expect tab.count(css(".piece")) == 21
  if each(true, false) { tab.point_at("Add belt", 10.0, 10.0) } else { tab.press("escape") }
  tab.pointer_up()
  expect tab.count(css(".piece")) == 20 and tab.is_disabled("Undo")
}

fn open_full_floor() -> BrowserTab {
  open_plan(Plan { floor: line(List.filled(max_pieces, belt(100))), bottles: [oval] })
}

fn toasts(tab: BrowserTab) -> List<Text> {
  tab.texts(css(".toast")).map(it => "{it.replace("×", "").trim()}")
}

test "a belt that's dragged onto a full floor is refused once, at the drop, unless it's given up" {
  set_time_limit(120s)
  tab = open_full_floor()
  saved = tab.stored(:local, "plan")
  tab.hover("Add belt")
  tab.pointer_down()
  point_at(tab, 5000, 2000)
  point_at(tab, 9000, 2000)
  expect toasts(tab).is_empty()

  ending = each("drop", "escape", "off the floor")
  if ending == "escape" { tab.press("escape") }
  if ending == "off the floor" { tab.point_at("Add belt", 10.0, 10.0) }
  tab.pointer_up()
  expect toasts(tab) == (if ending == "drop" { ["A floor can have up to 200 pieces."] } else { [] })
  expect tab.stored(:local, "plan") == saved and tab.is_disabled("Undo")
}
