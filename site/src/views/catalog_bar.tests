import test_tabs { BrowserTab, css, open_tab }
import ../rules/floor { Refusal, max_pieces, reach }
import ../rules/plan { Plan }
import ../rules/samples { belt, changed, line, oval }
import ./steps { bottles_made, drop_at, open_plan, point_at, route_labels, select }

with test_tabs

test "a bend that's dragged from the catalog snaps into a gap, and is added just once" {
  tab = open_tab("/")
  select(tab, "Bend 9")
  tab.click("Remove")
  tab.hover("Add right bend")
  tab.pointer_down()
  point_at(tab, 9000, 1400)
  drop_at(tab, 12_600, 2100)
  expect route_labels(tab)[1] == "96 spare · 48 s" and tab.count(css(".piece")) == 20
  tab.press_in("Add right bend", "enter")
  expect tab.count(css(".piece")) == 21
}

test "a piece that's dragged back off the floor, or let go with Escape, isn't added" {
  tab = open_tab("/")
  tab.hover("Add belt")
  tab.pointer_down()
  point_at(tab, 9000, 1400)
  expect tab.count(css(".piece")) == 21
  if each(true, false) { tab.point_at("Add belt", 10.0, 10.0) } else { tab.press("escape") }
  tab.pointer_up()
  expect tab.count(css(".piece")) == 20 and tab.is_disabled("Undo")
}

test "a drag that's given up before it reaches the floor adds nothing, and a click then adds one" {
  tab = open_tab("/")
  select(tab, "Belt 6")
  for (over, is_escaped) in [(css("h1"), false), (css(".catalog > span"), true)] {
    tab.hover("Add holding table")
    tab.pointer_down()
    tab.point_at(over, 10.0, 10.0)
    if is_escaped { tab.press("escape") }
    tab.pointer_up()
    expect tab.count(css(".piece")) == 20 and tab.is_disabled("Undo")
    expect bottles_made(tab) == "56316"
  }

  expect tab.is_visible("Adds after Belt 6")
  tab.click("Add holding table")
  expect tab.count(css(".piece")) == 21 and bottles_made(tab) == "56932"
}

fn open_full_floor() -> BrowserTab {
  open_plan(Plan { floor: line(List.filled(max_pieces, belt(100))), bottles: [oval] })
}

fn toasts(tab: BrowserTab) -> List<Text> {
  tab.texts(css(".toast")).map(it => "{it.replace("×", "").trim()}")
}

test "a belt that's dragged onto a full floor is refused once, at the drop, unless it's given up" {
  set_time_limit(120s)
  tab = open_full_floor()
  saved = tab.stored(:local, "plan")
  tab.hover("Add belt")
  tab.pointer_down()
  point_at(tab, 5000, 2000)
  point_at(tab, 9000, 2000)
  expect toasts(tab).is_empty()

  ending = each("drop", "escape", "off the floor")
  if ending == "escape" { tab.press("escape") }
  if ending == "off the floor" { tab.point_at("Add belt", 10.0, 10.0) }
  tab.pointer_up()
  expect toasts(tab) == (if ending == "drop" { ["A floor can have up to 200 pieces."] } else { [] })
  expect tab.stored(:local, "plan") == saved and tab.is_disabled("Undo")
}

// The match has to cover any refusal that's added.
test "a new piece that's dropped on the floor is either added, or refused with the reason" {
  set_time_limit(120s)
  refusal = each<Refusal?>(none, :too_many_pieces, :out_of_reach, :joint_taken)
  short_line = line([belt(2000), belt(1000)])
  (floor, x, y, reason) = match refusal {
    none => (short_line, 0, 2000, "")
    some(:too_many_pieces) =>
      (line(List.filled(max_pieces, belt(100))), 0, 2000, "A floor can have up to 200 pieces.")
    some(:out_of_reach) => (
      changed(line([belt(2000)]), 1, it => it.inlet.x = reach),
      reach + 1000,
      2000,
      "That would go past the edge of the floor.",
    )
    some(:joint_taken) =>
      (short_line, 2000, 0, "Another piece already uses that joint. A line can't fork or merge.")
  }

  tab = open_plan(Plan { floor, bottles: [oval] })
  tab.hover("Add left bend")
  tab.pointer_down()
  drop_at(tab, x, y)
  expect toasts(tab) == (if refusal is none { [] } else { [Text(reason)] })
  expect tab.count(css(".piece")) == floor.pieces.size + (if refusal is none { 1 } else { 0 })
}
