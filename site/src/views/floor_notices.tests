import json
import random
import test_tabs { BrowserTab, css, open_tab }
import ../rules/bottle { Bottle, BottleSize }
import ../rules/floor { Floor }
import ../rules/piece { Bend, Piece }
import ../rules/plan { Plan }
import ../rules/route { routes_on }
import ../rules/samples {
  belt, drawn_bottle, drawn_line, gets_through, least_lane, line, machine, with_snug_lanes,
}
import ./steps { enter, open_plan, route_labels, rows, select }

with test_tabs

fn open_tight_bend(width: BottleSize, length: BottleSize) -> BrowserTab {
  turn = Bend { side: :right, radius: 300 }
  open_plan(Plan {
    floor: line([machine("A"), belt(3000), :bend(turn), belt(3000), machine("B")]),
    bottles: [Bottle { name: "Long", width, length, per_minute: 60, belt_speed: 12 }],
  })
}

fn set_lane(tab: BrowserTab, piece: Str, lane_width: Int) {
  select(tab, piece)
  enter(tab, "Lane (mm)", "{lane_width}")
}

fn notices(tab: BrowserTab) -> List<Text> { tab.texts(css(".notices p")) }

test "a long bottle is flagged in a bend that its corners would jam in, and not on the belts" {
  tab = open_tight_bend(60, 120)
  set_lane(tab, "Bend 3", 65)
  expect route_labels(tab) == ["Bottle too wide"]
  expect tab.attribute(css(".too-narrow"), "aria-label") == "Bend 3"
  expect notices(tab) == ["Too narrow for this 60 mm bottle: Bend 3 (needs a 66 mm lane)"]
  tab.click("Pieces to order")
  expect rows(tab)
    == ["Straight belt 3.0 m 100 mm 2", "90° bend, right 0.3 m radius 65 mm 1 Too narrow for Long"]

  for (piece, lane_width) in [("Bend 3", 66), ("Belt 2", 60), ("Belt 4", 60)] {
    set_lane(tab, piece, lane_width)
    expect route_labels(tab) == ["20 spare · 20 s"]
    expect tab.count(css(".too-narrow")) == 0 and notices(tab).is_empty()
  }
}

// The rails are at 275 and 325 mm, and 315² + 80² = 325².
test "a bottle whose corners just touch the outer rail passes" {
  tab = open_tight_bend(40, 160)
  set_lane(tab, "Bend 3", 50)
  expect route_labels(tab) == ["7 spare · 7 s"]
  set_lane(tab, "Bend 3", 49)
  expect route_labels(tab) == ["Bottle too wide"]
}

test "the example's narrow bend needs the lane that the notice gives" {
  tab = open_tab("/")
  tab.click("1 L salon")
  for lane_width in [80, 88, 89] {
    set_lane(tab, "Bend 16", lane_width)
    expect route_labels(tab)[2] == "Bottle too wide"
    expect notices(tab) == ["Too narrow for this 88 mm bottle: Bend 16 (needs a 90 mm lane)"]
  }

  set_lane(tab, "Bend 16", 90)
  expect route_labels(tab)[2] == "101 spare · 2 min 1 s" and notices(tab).is_empty()
  tab.click("Pieces to order")
  expect tab.is_visible("16 pieces to order, and 0 already on site.")
  expect rows(tab)[6] == "90° bend, left 0.8 m radius 90 mm 1"
}

test "a table that holds too many bottles to draw is still counted" {
  tab = open_tab("/")
  select(tab, "Table 3")
  enter(tab, "Length (mm)", "30000")
  enter(tab, "Width (mm)", "1200")
  expect route_labels(tab)[0] == "7,523 spare · 62 min 41 s"
  expect notices(tab) == ["Too many bottles to draw"] and tab.count(css(".bottles")) == 0
}

fn as_noticed(piece: Piece, bottle: Bottle) -> Text {
  if piece.shape is not :bend(_) { return piece.name() }
  "{piece.name()} (needs a {least_lane(bottle, piece)} mm lane)"
}

fn expect_agreement(tab: BrowserTab, floor: Floor, bottle: Bottle) {
  narrow = floor.pieces.filter(piece => not gets_through(bottle, piece))
  expect tab.texts(css(".too-narrow :is(.conveyor-name, .machine-name)"))
    == narrow.map(it => it.name())

  var listed = narrow[..min(3, narrow.size)].map(piece => as_noticed(piece, bottle)).join(", ")
  if narrow.size > 3 { listed.add(" and {narrow.size - 3} more") }
  expect notices(tab).filter(it => it.starts_with("Too narrow"))
    == (if narrow.is_empty() {
      []
    } else {
      ["Too narrow for this {bottle.width} mm bottle: {listed}"]
    })

  jams = routes_on(floor)
    .map(route => ([route.from] + route.conveyors + [route.to]).filter(it => narrow.has(it)))
  expect route_labels(tab).map(it => it == "Bottle too wide") == jams.map(it => not it.is_empty())
  tab.click("Spare room")
  expect tab.texts(css("tbody .badge")) == jams
    .filter(it => not it.is_empty())
    .map(pieces => "Too wide for {pieces.map(it => it.name()).join(", ")}")

  flagged = jams.count(it => not it.is_empty())
  tab.click("Bottle sizes")
  expect rows(tab)[0].ends_with(
    if flagged == 0 {
      "Fits every route"
    } else {
      "Too wide for {flagged.with_noun("route", "routes")}"
    }
  )
}

test "on drawn lines, every part of the page agrees about which pieces a bottle passes" {
  set_time_limit(120s)
  var rng = random.new(1), bends = List<Bool>()
  tab = open_tab("/")
  for _ in 0..10 {
    (bottle, laid) = (drawn_bottle(edit rng), drawn_line(edit rng, machines: 4))
    floor = with_snug_lanes(edit rng, laid, bottle)
    tab.store(:local, "plan", json.encode(Plan { floor, bottles: [bottle] }))
    expect_agreement(tab, floor, bottle)
    bends += floor.pieces.filter(it => it.shape is :bend(_)).map(it => gets_through(bottle, it))
  }

  expect bends.count(it => it) >= 3 and bends.count(it => not it) >= 3
}
