import ./piece { Name }

// Each word is a stop. Its letter is the cause, and its digit is the seconds.
fn stops_of(words: Str) -> List<Stop> {
  words.split(' ').list().filter_map(word => {
    seconds = try word.bytes.last()?.to_digit(10)
    Stop { cause: try Name.of(word.first_bytes(1)), seconds, times_a_shift: 1 }
  })
}

test "a stop that has changed or gone isn't found for sure, and the trial guesses by its clues" {
  shown = ShownStop { place: StopPlace { machine_id: 1, index: 1 }, stops: stops_of("a1 b1 b2 c1") }
  (current, sure, guess) = each<(Str, Size?, Size?)>(
    ("a1 b1 b2 c1", 1, 1),
    ("a1 b3 b1 c1", 2, 2),
    ("a1 b2 d1 c1", none, 2),
    ("a1 d1 b3 c1", none, 2),
    ("a1 c1 b2", none, 2),
    ("a1 c1", none, 1),
    ("c1", none, 0),
    ("", none, none),
  )
  expect shown.sure_index(stops_of(current)) == sure
  expect shown.guessed_index(stops_of(current)) == guess
}
