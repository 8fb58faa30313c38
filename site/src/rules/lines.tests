import random
import ./floor { Floor }
import ./route { routes_on }
import ./samples { belt, example_without, line, machine, ring }

fn names_on(floor: Floor) -> List<Text> {
  lines_of(routes_on(floor)).map(
    it => ([it.ends().0] + it.routes.map(route => route.to)).map(piece => piece.name()).join(", ")
  )
}

test "a gap makes two lines, and a machine on no route is on none" {
  expect names_on(example_without(10).floor) == ["Unscrambler, Filler", "Labeler, Case packer"]
  expect names_on(example_without(17).floor) == ["Unscrambler, Filler, Labeler"]
  expect names_on(line([machine("A"), belt(2000)])).is_empty()
  expect names_on(Floor {}).is_empty()
}

test "a line follows the flow, whichever order its pieces were added in" (seed: u32) {
  var rng = random.new(seed)
  var pieces = line([machine("A"), belt(500), machine("B"), machine("C"), machine("D")]).pieces
  rng.shuffle(edit pieces)
  expect names_on(Floor.from_pieces(pieces)) == ["A, B, C, D"]
  expect not lines_of(routes_on(Floor.from_pieces(pieces)))[0].is_ring()
}

test "a ring is one line that ends where it starts, even if it has only one machine" {
  (opposite, names) = each((machine("B"), "A, B, A"), (belt(2000), "A, A"))
  floor = ring([machine("A")], [opposite])
  expect names_on(floor) == [names] and lines_of(routes_on(floor))[0].is_ring()
}
