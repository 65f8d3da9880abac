import ./dances { NotADance }
import ./helpers { run_of }

fn into_crosses(woven: Str) -> Dance {
  splice(Dance.of(run_of("cross_over/1 cross_over/3")), run_of(woven))
}

test "figures that undo each other across part of a dance make a splice" {
  expect into_crosses("first_corners/2 cross_over/1 second_corners/2 cross_over/3").bars() == 2
  expect into_crosses("cross_over/1 circle_left/1 cross_over/3 circle_left/3").bars() == 2
}

test "a splice has to come home on the bar" {
  expect into_crosses(
    "first_corners/2 second_corners/2 cross_over/1 cross_over/3"
  ) fails NotADance { .. }
  expect into_crosses(
    "first_corners/2 cross_over/1 second_corners/1 cross_over/3"
  ) fails NotADance { .. }
}

test "a splice keeps the old figures in order, and adds to them" {
  expect into_crosses(
    "cross_over/3 circle_left/1 cross_over/1 circle_left/3"
  ) fails :figures_changed
  expect into_crosses("cross_over/1 half_hey/1 half_rounds/2") fails :figures_changed
  expect into_crosses("cross_over/1 cross_over/3") fails :nothing_added
}

test "the extra figures can't be a dance of their own" {
  expect into_crosses("cross_over/1 middles/1 middles/3 cross_over/3") fails :dance_of_its_own
  expect into_crosses("middles/1 cross_over/1 cross_over/3 middles/3") fails :dance_of_its_own
}

test "a dance of three bars can be stolen, and one of four can't" {
  three = Dance.of(run_of("cross_over/3 cross_over/3' middles/3 middles/3'"))
  four = splice(three, run_of("circle_left/1 cross_over/3 circle_left/3") + three.cards[1..])
  expect splice(
    four,
    run_of("circle_left/2 circle_left/1 circle_left/2'") + four.cards[1..],
  ) fails :finished
}
