import ./helpers { face_of, run_of }

test "a splice's ending depends on which cards were added, and not just on the whole run" {
  dance = Dance.of(run_of("first_corners/1 first_corners/3"))
  rest = run_of("first_corners/3 cross_over/3")
  expect of_splice(dance, run_of("first_corners/1 cross_over/1 first_corners/1'") + rest)
    == face_of("first_corners/3")
  expect of_splice(dance, run_of("first_corners/1' cross_over/1 first_corners/1") + rest) is none
}

test "a splice has no ending if every copy of it is in the run" {
  dance = Dance.of(run_of("circle_left/2 cross_over/1 circle_left/2' cross_over/3"))
  (before, after) = (dance.cards[..3], dance.cards[3..])
  expect of_splice(dance, before + run_of("circle_left/1") + after) == face_of("circle_left/3")
  expect of_splice(dance, before + run_of("circle_left/2''") + after) is none
}
