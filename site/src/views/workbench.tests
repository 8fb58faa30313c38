import test_tabs { css, open_tab }
import ../state/commands
import ./steps { drop_at, example_labels, grab_at, messages, point_at, route_labels, select }

with test_tabs

// The lane becomes 13,212 mm, which holds 227 and has 114 traveling.
test "a belt that's added in the middle of a route lengthens it" {
  tab = open_tab("/")
  select(tab, "Belt 10")
  tab.click("Add belt")
  expect route_labels(tab) == ["188 spare · 94 s", "113 spare · 56 s", "123 spare · 61 s"]
  expect tab.is_visible("Adds after Belt 21")
}

test "a table that's added by itself adds nothing" {
  tab = open_tab("/")
  tab.click("Add holding table")
  expect route_labels(tab) == example_labels
  expect tab.attribute(css(".piece.loose"), "aria-label") == "Table 21"
}

test "belts fill a gap, and the last one is cut to fit" {
  tab = open_tab("/")
  select(tab, "Belt 6")
  tab.press("delete")
  select(tab, "Filler")
  tab.click("Add belt")
  expect route_labels(tab).size == 2
  tab.click("Add belt")
  expect route_labels(tab) == example_labels
}

// Without belt 6, the lane is 8212 mm, which holds 141 and has 71 traveling.
test "Join pulls the rest of the line across a gap" {
  tab = open_tab("/")
  select(tab, "Belt 6")
  tab.click("Remove")
  select(tab, "Bend 7")
  tab.click("Join")
  expect route_labels(tab) == ["188 spare · 94 s", "70 spare · 35 s", "123 spare · 61 s"]
}

test "Join says so if there's no open end" {
  tab = open_tab("/")
  select(tab, "Unscrambler")
  tab.click("Join")
  expect messages(tab) == ["There's no open end to join it to."] and tab.is_disabled("Undo")
}

test "the keys nudge and turn a piece out of its route, and back" {
  tab = open_tab("/")
  select(tab, "Belt 6")
  (away, back) = each(("up", "down"), ("left", "right"), ("r", "j"), ("r", "ctrl+z"))
  tab.press(away)
  expect route_labels(tab).size == 2
  tab.press(back)
  expect route_labels(tab) == example_labels
}

test "Escape cancels a drag" {
  tab = open_tab("/")
  grab_at(tab, 10_400, 0)
  point_at(tab, 9400, 1400)
  tab.press("escape")
  drop_at(tab, 9000, 1400)
  expect route_labels(tab) == example_labels and tab.is_disabled("Undo")
}

test "a piece that's removed in the middle of a drag doesn't come back at the drop" {
  tab = open_tab("/")
  grab_at(tab, 10_400, 0)
  point_at(tab, 9400, 1400)
  tab.press("delete")
  drop_at(tab, 9000, 1400)
  expect tab.count(css(".piece")) == 19
}

test "Delete on a piece that was tabbed to doesn't remove another one" {
  tab = open_tab("/")
  select(tab, "Filler")
  tab.press("tab")
  expect tab.is_focused(css(".piece[aria-label='Belt 6']"))
  tab.press("delete")
  expect tab.count(css(".piece[aria-label='Filler']")) == 1
}

test "no key on a piece that isn't selected changes the plan, and Undo and Escape still work there" {
  tab = open_tab("/")
  select(tab, "Belt 6")
  tab.press("up")
  saved = tab.stored(:local, "plan")
  for command in commands.on_the_floor {
    if command.id == :let_go { continue }
    tab.press_in(css(".piece[aria-label='Labeler']"), command.keys)
    expect tab.stored(:local, "plan") == saved
  }

  tab.press("ctrl+z")
  tab.press("escape")
  expect route_labels(tab) == example_labels and tab.is_visible("Press or drag to add")
}
