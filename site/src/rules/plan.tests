import ./example { shampoo_line }

test "a plan reads back as it was saved" {
  expect json.try_decode<Plan>(json.encode(shampoo_line())) == shampoo_line()
}

test "a file that breaks a rule isn't read" {
  (good, bad) = each(
    (`"length":3000`, `"length":0`),
    (`"id":2,`, `"id":1,`),
    (`"x":0`, `"x":9223372036854775807`),
    (`"400 ml"`, `"200 ml"`),
    (`"per_minute":50`, `"per_minute":0`),
  )
  expect json.try_decode<Plan>(json.encode(shampoo_line()).replace(good, bad)) is none
}
