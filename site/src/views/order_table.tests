import csv
import random { Rng }
import test_tabs { BrowserTab, css, open_tab }
import ../rules/arranging { with_pieces }
import ../rules/bottle { Bottle }
import ../rules/example { shampoo_line }
import ../rules/floor { Floor }
import ../rules/footprint { collide }
import ../rules/piece { Piece, Shape }
import ../rules/plan { Plan }
import ../rules/pose { Pose }
import ../rules/route { conveyors_on, routes_on }
import ../rules/samples { belt, bend, gets_through, holding, line, machine, oval }
import ./steps { enter, open_plan, route_labels, rows, select }

with test_tabs

fn open_order() -> BrowserTab {
  tab = open_tab("/")
  tab.click("Pieces to order")
  tab
}

fn downloaded(tab: BrowserTab) -> Text {
  earlier = tab.downloads().size
  tab.click("Download CSV")
  tab.downloads()[earlier].text()
}

fn checks(tab: BrowserTab) -> List<Text> { tab.texts(css("tbody tr > :nth-child(5)")) }

test "like pieces are listed together and checked, whichever size is chosen, and so is the file" {
  tab = open_order()
  tab.click(each("200 ml", "400 ml", "1 L salon"))
  expect tab.is_visible("16 pieces to order, and 0 already on site. 1 piece needs checking.")
  expect rows(tab) == [
    "Holding table 1.5 m × 0.6 m 100 mm 1",
    "Straight belt 3.0 m 100 mm 5",
    "Straight belt 1.5 m 100 mm 4",
    "Straight belt 1.2 m 100 mm 2",
    "90° bend, right 0.8 m radius 100 mm 2",
    "90° bend, left 0.8 m radius 100 mm 1",
    "90° bend, left 0.8 m radius 80 mm 1 Too narrow for 1 L salon",
  ]
  file = downloaded(tab)
  expect file.lines()[0] == "Piece;Size;Lane (mm);Quantity;Check"
  expect csv.rows(file, ';')[1..].map(cells => cells.join("|")) == [
    "Holding table|1.5 m × 0.6 m|100|1|",
    "Straight belt|3.0 m|100|5|",
    "Straight belt|1.5 m|100|4|",
    "Straight belt|1.2 m|100|2|",
    "90° bend, right|0.8 m radius|100|2|",
    "90° bend, left|0.8 m radius|100|1|",
    "90° bend, left|0.8 m radius|80|1|Too narrow for 1 L salon",
  ]
  expect tab.downloads()[0].body.starts_with("\u{feff}")
}

test "pieces that are on no route aren't ordered" {
  tab = open_order()
  select(tab, "Belt 6")
  tab.click("Remove")
  expect tab.is_visible(
    "10 pieces to order, and 0 already on site. That leaves out 5 on no route. 1 piece needs checking."
  )
}

test "a piece that's on site is ordered only if its size changes" {
  tab = open_order()
  tab.click("Mark all as on site")
  select(tab, "Table 3")
  enter(tab, "Kept full (%)", "10")
  expect tab.is_visible("There's nothing to order.") and tab.is_checked("On site")
  enter(tab, "Length (mm)", "1750")
  expect rows(tab) == ["Holding table 1.75 m × 0.6 m 100 mm 1"]
  tab.click("On site")
  expect tab.is_visible("0 pieces to order, and 16 already on site.")
}

test "the order sorts by size as a length, and not as its words" {
  floor = line([machine("A"), belt(1500), belt(1050), belt(1250), machine("B")])
  tab = open_plan(Plan { floor, bottles: [oval] })
  tab.click("Pieces to order")
  tab.click("Size")
  expect tab.texts(css("tbody tr > :nth-child(2)")) == ["1.05 m", "1.25 m", "1.5 m"]
}

test "a row names every size that it's too narrow for, until its piece is on site" {
  tab = open_order()
  select(tab, "Bend 16")
  enter(tab, "Lane (mm)", "45")
  expect checks(tab) == ["", "", "", "", "", "", "Too narrow for 400 ml, 1 L salon"]

  awkward = `1 L; "salon"`
  tab.click("Bottle sizes")
  tab.click("Change 1 L salon")
  tab.type("Name of the size", awkward)
  tab.click("Save")
  tab.click("Pieces to order")
  file = csv.rows(downloaded(tab), ';')
  expect file.size == 8 and file.all(cells => cells.size == 5)
  expect file[7][4] == "Too narrow for 400 ml, {awkward}"

  tab.click("On site")
  expect checks(tab) == ["", "", "", "", "", ""]
  expect tab.is_visible("15 pieces to order, and 1 already on site.")
  for size in ["400 ml", awkward] {
    tab.click(size)
    expect route_labels(tab)[2] == "Bottle too wide"
  }
}

test "a row names its piece that a loose belt lies across" {
  plan = shampoo_line()
  inlet = Pose { x: 3700, y: 4600, heading: :south }
  floor = with_pieces(plan.floor, [Piece { id: 21, inlet, shape: belt(2000), lane_width: 100 }])
  tab = open_plan(Plan { ..plan, floor })
  tab.click("Pieces to order")
  expect rows(tab)[1] == "Straight belt 3.0 m 100 mm 5 Overlapping: Belt 17"
  expect checks(tab) == ["", "Overlapping: Belt 17", "", "", "", "", "Too narrow for 1 L salon"]
  expect tab.is_visible(
    "16 pieces to order, and 0 already on site. That leaves out 1 on no route. 2 pieces need checking."
  )
}

// There are few shapes and lanes, so that pieces share rows. Some are on site, and a loose belt
// lies on some. It fails if the line comes back to one of its own joints.
fn drawn_plan(edit rng: Rng) -> Plan {
  choices: List<Shape> = [belt(1000), holding(1000, 600), bend(:left), bend(:right)]
  var shapes: List<Shape> = [machine("A")]
  for _ in 0..14 { shapes.push(choices[rng.below(4)]) }
  var pieces = List<Piece>()
  for piece in line(shapes + [machine("B")]).pieces {
    pieces.push(Piece { ..piece, lane_width: [60, 100][rng.below(2)], is_on_site: rng.chance(0.2) })
    if rng.chance(0.3) {
      inlet = piece.inlet.stepped(piece.id)
      pieces.push(Piece { id: 100 + piece.id, inlet, shape: belt(100), lane_width: 20 })
    }
  }

  var bottles = List<Bottle>()
  for name in ["C", "A", "B"] {
    bottles.push(Bottle { ..oval, name, width: rng.between(58, 61) })
  }

  Plan { floor: Floor.from_pieces(pieces), bottles }
}

// A plain model, which judges each piece by itself. It gives the quantity and the check of each
// row, and how many pieces need checking.
fn checked_by_hand(plan: Plan) -> (List<Text>, Int) {
  var groups = Map<(Shape, Int), List<Piece>>()
  for piece in conveyors_on(routes_on(plan.floor)) {
    if piece.is_on_site { continue }
    groups.get_or_insert((piece.shape, piece.lane_width), []).push(piece)
  }

  var endings = List<Text>(), flagged = 0
  for _, pieces in groups {
    var sizes = List<Text>(), crossed = List<Text>()
    for piece in pieces {
      sizes = plan.bottles.filter(it => not gets_through(it, piece)).map(it => Text(it.name))
      overlaps = plan.floor.pieces.any(other => collide(piece, other))
      if overlaps { crossed.push(piece.name()) }
      if overlaps or not sizes.is_empty() { flagged += 1 }
    }

    endings.push(
      "{pieces.size}|" + match (sizes.join(", "), crossed.join(", ")) {
        ("", "") => ""
        (narrow, "") => "Too narrow for {narrow}"
        ("", overlapping) => "Overlapping: {overlapping}"
        (narrow, overlapping) => "Too narrow for {narrow}. Overlapping: {overlapping}"
      }
    )
  }

  (endings, flagged)
}

test "on drawn plans, the list and the file mark every bad piece and no sound row" {
  set_time_limit(120s)
  var rng = random.new(1), seen = Set<(Bool, Bool)>()
  for _ in 0..12 {
    plan = drawn_plan(edit rng) catch _ { continue }

    // Chromium drops a tab's eleventh download in quick succession.
    tab = open_plan(plan)
    tab.click("Pieces to order")
    (endings, flagged) = checked_by_hand(plan)
    file = csv.rows(downloaded(tab), ';')
    expect file[1..].map(cells => cells[3..].join("|")).sorted() == endings.sorted()
    expect rows(tab) == file[1..].map(it => "{"{it[0]} {it[1]} {it[2]} mm {it[3]} {it[4]}".trim()}")
    expect tab.texts(css(".lead p"))[0].ends_with(" {flagged} pieces need checking.")
      == (flagged > 1)
    tab.close()
    for ending in endings {
      seen.add((ending.contains("narrow"), ending.contains("Overlapping")))
    }
  }

  expect seen.size == 4
}
