import test_tabs { BrowserTab, css, open_tab }
import ../rules/bottle { Bottle, BottleSize }
import ../rules/piece { Bend }
import ../rules/plan { Plan }
import ../rules/samples { belt, line, machine }
import ./steps { enter, open_plan, route_labels, select }

with test_tabs

fn open_tight_bend(width: BottleSize, length: BottleSize) -> BrowserTab {
  turn = Bend { side: :right, radius: 300 }
  open_plan(Plan {
    floor: line([machine("A"), belt(3000), :bend(turn), belt(3000), machine("B")]),
    bottles: [Bottle { name: "Long", width, length, per_minute: 60, belt_speed: 12 }],
  })
}

fn set_lane(tab: BrowserTab, piece: Str, lane_width: Int) {
  select(tab, piece)
  enter(tab, "Lane (mm)", "{lane_width}")
}

fn notices(tab: BrowserTab) -> List<Text> { tab.texts(css(".notices p")) }

test "a long bottle is flagged in a bend that its corners would jam in, and not on the belts" {
  tab = open_tight_bend(60, 120)
  set_lane(tab, "Bend 3", 65)
  expect route_labels(tab) == ["Bottle too wide"]
  expect tab.attribute(css(".too-narrow"), "aria-label") == "Bend 3"
  expect notices(tab) == ["Too narrow for this 60 mm bottle: Bend 3 (needs a 66 mm lane)"]

  for (piece, lane_width) in [("Bend 3", 66), ("Belt 2", 60), ("Belt 4", 60)] {
    set_lane(tab, piece, lane_width)
    expect route_labels(tab) == ["20 spare · 20 s"]
    expect tab.count(css(".too-narrow")) == 0 and notices(tab).is_empty()
  }
}

// The rails are at 275 and 325 mm, and 315² + 80² = 325².
test "a bottle whose corners just touch the outer rail passes" {
  tab = open_tight_bend(40, 160)
  set_lane(tab, "Bend 3", 50)
  expect route_labels(tab) == ["7 spare · 7 s"]
  set_lane(tab, "Bend 3", 49)
  expect route_labels(tab) == ["Bottle too wide"]
}

test "the example's narrow bend needs the lane that the notice gives" {
  tab = open_tab("/")
  tab.click("1 L salon")
  for lane_width in [80, 88, 89] {
    set_lane(tab, "Bend 16", lane_width)
    expect route_labels(tab)[2] == "Bottle too wide"
    expect notices(tab) == ["Too narrow for this 88 mm bottle: Bend 16 (needs a 90 mm lane)"]
  }

  set_lane(tab, "Bend 16", 90)
  expect route_labels(tab)[2] == "101 spare · 2 min 1 s" and notices(tab).is_empty()
}
