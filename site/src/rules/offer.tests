import random
import ./samples { drawn_bottle, drawn_line, line, with_drawn_ratings, with_drawn_stops }

test "on drawn lines, a table never costs a bottle, and gains just what it promised" (seed: u32) {
  var rng = random.new(seed), has_gained = false

  // A run goes on until a table has gained something.
  for _ in 0..1000 {
    unrated = with_drawn_stops(edit rng, drawn_line(edit rng, machines: rng.between(2, 4)))
    (bottle, minutes) = (drawn_bottle(edit rng), rng.between(60, 720))
    floor = with_drawn_ratings(edit rng, unrated, bottle)
    routes = routes_on(floor)
    (route, direction) = (routes[rng.below(routes.size)], Direction.all[rng.below(2)])
    remedy = remedy_for(route, direction, rng.between(1, 300), bottle, floor) else continue
    promised = gain_from(remedy, route.to.id, floor, bottle, minutes)
    before = bottles_made(1, floor, bottle, minutes)
    expect (promised is none) == (before is none)
    gain = promised else continue

    // The line is laid afresh, with the table in its place.
    shapes =
      floor.pieces.map(it => if it == remedy.original { remedy.piece().shape } else { it.shape })
    expect gain >= 0
      and bottles_made(1, line(shapes), bottle, minutes) == before.map(it => it + gain)
    has_gained = gain > 0
    if has_gained { break }
  }

  expect has_gained
}
