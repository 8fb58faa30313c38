import ./example { shampoo_line }
import ./samples { older_plan, rated, unrated_plan }

test "a plan reads back as it was saved" {
  expect json.try_decode<Plan>(json.encode(shampoo_line())) == shampoo_line()
}

test "a file that breaks a rule isn't read" {
  (good, bad) = each(
    (`"length":3000`, `"length":0`),
    (`"id":2,`, `"id":1,`),
    (`"x":0`, `"x":9223372036854775807`),
    (`"400 ml"`, `"200 ml"`),
    (`"per_minute":50`, `"per_minute":0`),
    (`"top_speed":125`, `"top_speed":99`),
    (`"top_speed":125`, `"top_speed":201`),
    (`"shift_minutes":480`, `"shift_minutes":59`),
    (`"shift_minutes":480`, `"shift_minutes":721`),
  )
  expect json.try_decode<Plan>(json.encode(shampoo_line()).replace(good, bad)) is none
}

test "an older plan opens with every machine at 100% and a shift of 480 minutes" {
  var pieces = shampoo_line().floor.pieces
  for edit piece in pieces {
    if edit piece.shape is :machine(machine) { machine.top_speed = 100 }
  }

  expect json.try_decode<Plan>(older_plan) == Plan {
    floor: Floor.from_pieces(pieces),
    bottles: shampoo_line().bottles,
    shift_minutes: 480,
  }
}

test "a rated speed reads back as it was saved" {
  plan = rated(shampoo_line(), "Labeler", each(1, 122, 3000))
  expect plan != shampoo_line() and json.try_decode<Plan>(json.encode(plan)) == plan
}

test "a plan from before there were rated speeds has none, and keeps all else" {
  expect json.try_decode<Plan>(unrated_plan) == Plan { ..shampoo_line(), shift_minutes: 240 }
}
