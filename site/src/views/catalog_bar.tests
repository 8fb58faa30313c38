import test_tabs { BrowserTab, css, open_tab }
import ../rules/floor { Refusal, max_pieces, reach }
import ../rules/plan { Plan }
import ../rules/samples { belt, changed, line, oval }
import ./steps { bottles_made, drop_at, messages, open_plan, point_at, route_labels, select }

with test_tabs

test "a bend that's dragged from the catalog snaps into a gap, and is added just once" {
  tab = open_tab("/")
  select(tab, "Bend 9")
  tab.click("Remove")
  tab.hover("Add right bend")
  tab.pointer_down()
  point_at(tab, 9000, 1400)
  drop_at(tab, 12_600, 2100)
  expect route_labels(tab)[1] == "96 spare · 48 s" and tab.count(css(".piece")) == 20
  tab.press_in("Add right bend", "enter")
  expect tab.count(css(".piece")) == 21
}

test "a piece that's dragged back off the floor, or let go with Escape, isn't added" {
  tab = open_tab("/")
  tab.hover("Add belt")
  tab.pointer_down()
  point_at(tab, 9000, 1400)
  expect tab.count(css(".piece")) == 21
  if each(true, false) { tab.point_at("Add belt", 10.0, 10.0) } else { tab.press("escape") }
  tab.pointer_up()
  expect tab.count(css(".piece")) == 20 and tab.is_disabled("Undo")
}

test "a drag that's given up before it reaches the floor adds nothing, and a click then adds one" {
  tab = open_tab("/")
  select(tab, "Belt 6")
  for (over, is_escaped) in [(css("h1"), false), (css(".catalog > span"), true)] {
    tab.hover("Add holding table")
    tab.pointer_down()
    tab.point_at(over, 10.0, 10.0)
    if is_escaped { tab.press("escape") }
    tab.pointer_up()
    expect tab.count(css(".piece")) == 20 and tab.is_disabled("Undo")
    expect bottles_made(tab) == "56316"
  }

  expect tab.is_visible("Adds after Belt 6")
  tab.click("Add holding table")
  expect tab.count(css(".piece")) == 21 and bottles_made(tab) == "56932"
}

table Place    | target: Str {
  own_button   | ".catalog > button:nth-child(2)"
  other_button | ".catalog > button:nth-child(4)"
  title        | "h1"
  trial        | "#trial"
  floor        | "#floor"
}

type Escape = not_pressed | on_the_way | at_the_end

// A drag from "Belt" that goes by way of one place, and is let go at another.
fn drag_belt(tab: BrowserTab, by_finger: Bool, way: Place, end: Place, escape: Escape) {
  if by_finger {
    tab.finger_down("Add belt", 40.0, 15.0)
  } else {
    tab.hover("Add belt")
    tab.pointer_down()
  }

  for (place, moment) in [(way, Escape.on_the_way), (end, Escape.at_the_end)] {
    if by_finger {
      tab.finger_move(css(place.target), 12.0, 12.0)
    } else {
      tab.point_at(css(place.target), 12.0, 12.0)
    }

    if escape == moment { tab.press("escape") }
  }

  if by_finger { tab.finger_up() } else { tab.pointer_up() }
}

test "wherever a drag goes, it adds a piece only on the floor or its button, and never after Escape" {
  set_time_limit(120s)
  tab = open_plan(Plan { floor: line([belt(2000)]), bottles: [oval] })
  (by_finger, way) = (each(false, true), each(Place.other_button, Place.floor))
  for end in Place.all {
    for escape in Escape.all {
      drag_belt(tab, by_finger, way, end, escape)

      // To the browser, a mouse that comes back to its button has clicked it, and a finger hasn't.
      is_click = end == :own_button and way != :floor and not by_finger
      adds = escape == :not_pressed and (end == :floor or is_click)
      expect (end, escape, tab.count(css(".piece"))) == (end, escape, if adds { 2 } else { 1 })
      if adds { tab.click("Undo") }
    }
  }
}

test "after a drag that's given up, a click, a tap or a key adds one piece" {
  set_time_limit(120s)
  tab = open_plan(Plan { floor: line([belt(2000)]), bottles: [oval] })
  by_finger = each(false, true)
  for count, press in ["click", "tap", "enter", "space"] {
    drag_belt(tab, by_finger, :other_button, :title, :at_the_end)
    match press {
      "click" => tab.click("Add belt")
      "tap" => tab.tap("Add belt")
      else => tab.press_in("Add belt", press)
    }

    expect tab.count(css(".piece")) == count + 2
  }
}

fn open_full_floor() -> BrowserTab {
  open_plan(Plan { floor: line(List.filled(max_pieces, belt(100))), bottles: [oval] })
}

test "a belt that's dragged onto a full floor is refused once, at the drop, unless it's given up" {
  set_time_limit(120s)
  tab = open_full_floor()
  saved = tab.stored(:local, "plan")
  tab.hover("Add belt")
  tab.pointer_down()
  point_at(tab, 5000, 2000)
  point_at(tab, 9000, 2000)
  expect messages(tab).is_empty()

  ending = each("drop", "escape", "off the floor")
  if ending == "escape" { tab.press("escape") }
  if ending == "off the floor" { tab.point_at("Add belt", 10.0, 10.0) }
  tab.pointer_up()
  expect messages(tab)
    == (if ending == "drop" { ["A floor can have up to 200 pieces."] } else { [] })
  expect tab.stored(:local, "plan") == saved and tab.is_disabled("Undo")
}

// The match has to cover any refusal that's added.
test "a new piece that's dropped on the floor is either added, or refused with the reason" {
  set_time_limit(120s)
  refusal = each<Refusal?>(none, :too_many_pieces, :out_of_reach, :joint_taken)
  short_line = line([belt(2000), belt(1000)])
  (floor, x, y, reason) = match refusal {
    none => (short_line, 0, 2000, "")
    some(:too_many_pieces) =>
      (line(List.filled(max_pieces, belt(100))), 0, 2000, "A floor can have up to 200 pieces.")
    some(:out_of_reach) => (
      changed(line([belt(2000)]), 1, it => it.inlet.x = reach),
      reach + 1000,
      2000,
      "That would go past the edge of the floor.",
    )
    some(:joint_taken) =>
      (short_line, 2000, 0, "Another piece already uses that joint. A line can't fork or merge.")
  }

  tab = open_plan(Plan { floor, bottles: [oval] })
  tab.hover("Add left bend")
  tab.pointer_down()
  drop_at(tab, x, y)
  expect messages(tab) == (if refusal is none { [] } else { [Text(reason)] })
  expect tab.count(css(".piece")) == floor.pieces.size + (if refusal is none { 1 } else { 0 })
}
