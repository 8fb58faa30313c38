import test_tabs { css, open_tab }
import ./steps { drop_at, point_at, route_labels, select }

with test_tabs

test "a bend that's dragged from the catalog snaps into a gap, and is added just once" {
  tab = open_tab("/")
  select(tab, "Bend 9")
  tab.click("Remove")
  tab.hover("Add right bend")
  tab.pointer_down()
  point_at(tab, 9000, 1400)
  drop_at(tab, 12_600, 2100)
  expect route_labels(tab)[1] == "96 spare · 48 s" and tab.count(css(".piece")) == 20
  tab.press_in("Add right bend", "enter")
  expect tab.count(css(".piece")) == 21
}

test "a piece that's dragged back off the floor, or let go with Escape, isn't added" {
  tab = open_tab("/")
  tab.hover("Add belt")
  tab.pointer_down()
  point_at(tab, 9000, 1400)
  expect tab.count(css(".piece")) == 21
  if each(true, false) { tab.point_at("Add belt", 10.0, 10.0) } else { tab.press("escape") }
  tab.pointer_up()
  expect tab.count(css(".piece")) == 20 and tab.is_disabled("Undo")
}
