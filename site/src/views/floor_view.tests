import test_tabs { css, open_tab }
import ./steps { drop_at, example_labels, grab_at, pixel, point_at, route_labels }

with test_tabs

test "a belt that's dragged out breaks its route, and snaps back when it's dropped near the gap" {
  tab = open_tab("/")
  grab_at(tab, 10_400, 0)
  drop_at(tab, 9400, 1400)
  expect route_labels(tab) == ["188 spare · 94 s", "123 spare · 61 s"]
  expect tab.count(css(".piece.loose")) == 6 and tab.is_visible("Nothing upstream")
  grab_at(tab, 9400, 1400)
  drop_at(tab, 10_200, 200)
  expect route_labels(tab) == example_labels and tab.count(css(".piece.loose")) == 0
}

test "with Shift, everything downstream comes along" {
  tab = open_tab("/")
  tab.key_down("shift")
  grab_at(tab, 6300, 2800)
  drop_at(tab, 6300, 1800)
  expect route_labels(tab) == ["188 spare · 94 s", "123 spare · 61 s"]
}

test "a drag is one step to undo, is saved, and a click is no step" {
  tab = open_tab("/")
  grab_at(tab, 10_400, 0)
  tab.pointer_up()
  expect tab.is_disabled("Undo")
  grab_at(tab, 10_400, 0)
  point_at(tab, 10_000, 900)
  drop_at(tab, 9400, 1400)
  tab.click("Undo")
  expect route_labels(tab) == example_labels and tab.is_disabled("Undo")
  tab.click("Redo")
  tab.reload()
  expect route_labels(tab).size == 2
}

test "a touch that's interrupted, or becomes a pinch, puts the piece back" {
  tab = open_tab("/")
  (x, y) = pixel(tab, 10_400, 0)
  tab.finger_down(css("#floor"), x, y)
  tab.finger_move(css("#floor"), x, y + 70.0)
  expect route_labels(tab).size == 2
  if each(true, false) {
    tab.cancel_touch()
  } else {
    tab.finger_down(css("#floor"), x - 200.0, y + 70.0, finger: 2)
    tab.finger_up(2)
    tab.finger_up()
  }

  expect route_labels(tab) == example_labels and tab.is_disabled("Undo")
}

test "neither a drop nor Undo erases what another tab has saved meanwhile" {
  (tab, other) = (open_tab("/"), open_tab("/"))
  grab_at(tab, 2700, 0)
  drop_at(tab, 2700, 1400)
  grab_at(tab, 10_400, 0)
  point_at(tab, 9400, 1400)
  grab_at(other, 6700, 5600)
  drop_at(other, 6700, 4400)
  tab.pointer_up()
  expect route_labels(tab) == ["96 spare · 48 s"] and tab.is_disabled("Undo")
}

test "dragging the bare floor pans it, and Show all brings the line back" {
  tab = open_tab("/")
  before = pixel(tab, 0, 0)
  grab_at(tab, 5000, 1400)
  drop_at(tab, 7000, 1400)
  expect pixel(tab, 0, 0).0 > before.0 + 50.0 and tab.is_disabled("Undo")
  tab.click("Show all")
  expect pixel(tab, 0, 0) == before
}

test "the floor says what's wrong with the layout" {
  tab = open_tab("/")
  expect tab.texts(css(".notices p")).is_empty()
  tab.click("1 L salon")
  grab_at(tab, 10_400, 0)
  drop_at(tab, 6300, 2300)
  expect tab.texts(css(".notices p")) == [
    "Too narrow for this 88 mm bottle: Bend 16 (needs a 90 mm lane)",
    "Overlapping: Belt 6, Labeler",
    "Not counted: 6 conveyors on no route between machines",
  ]
}

test "the keyboard can pan and zoom the floor" {
  tab = open_tab("/")
  before = pixel(tab, 0, 0)
  tab.focus("Add holding table")
  tab.press("tab")
  tab.press("left")
  expect pixel(tab, 0, 0).0 > before.0 + 50.0
  tab.press("up")
  expect pixel(tab, 0, 0).1 > before.1 + 20.0
  meter = pixel(tab, 1000, 0).0 - pixel(tab, 0, 0).0
  tab.press("+")
  expect pixel(tab, 1000, 0).0 - pixel(tab, 0, 0).0 > meter
  tab.press("0")
  expect pixel(tab, 0, 0) == before and tab.is_disabled("Undo")
}
