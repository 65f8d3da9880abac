import ./helpers { run_of }

test "a figure and its undoing make a dance if they fill the bar" {
  expect Dance.of(run_of("cross_over/1 cross_over/3")).bars() == 1
  expect Dance.of(run_of("circle_left/2 circle_right/2")).bars() == 1
  expect Dance.of(run_of("cross_over/1 cross_over/2")) fails NotADance { .. }
}

test "three or four different figures can make a dance of several bars" {
  expect Dance.of(run_of("cross_over/3 half_hey/2 half_rounds/3")).bars() == 2
  expect Dance.of(run_of("first_corners/3 second_corners/3 middles/3 half_rounds/3")).bars() == 3
}

test "the order of the figures matters" {
  expect is_dance(run_of("circle_left/1 cross_over/1 circle_left/3 cross_over/3"))
  expect not is_dance(run_of("circle_left/1 circle_left/3 cross_over/1 cross_over/3"))
}

test "standing still isn't a dance" { expect not is_dance([]) }

test "the strays are those who aren't home" {
  expect strays(run_of("half_rounds/1 first_corners/1 middles/2"))
    == [Stray { dancer: 2, place: 5 }, Stray { dancer: 5, place: 2 }]
  expect strays(run_of("circle_left/1"))[0] == Stray { dancer: 1, place: 3 }
  expect strays(run_of("middles/1 middles/2")).is_empty()
}
