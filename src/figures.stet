// The set of six dancers, and the figures that rearrange it. The places are numbered like this,
// and each dancer has the number of the place that they start in:
//
//     1 3 5
//     2 4 6

pub type Place = Int where 1 <= it <= 6
pub type Dancer = Int where 1 <= it <= 6

// Who stands in each place, from place 1 to place 6.
pub type Formation = [Dancer; 6]

pub const home: Formation = [1, 2, 3, 4, 5, 6]

pub table Figure | title: Str       | call: Str {
  first_corners  | "First Corners"  | "places 1 and 6 change"
  second_corners | "Second Corners" | "places 2 and 5 change"
  middles        | "Middles"        | "places 3 and 4 change"
  cross_over     | "Cross Over"     | "the two rows change"
  half_hey       | "Half Hey"       | "the two ends change"
  half_rounds    | "Half Rounds"    | "all go halfway round the ring"
  circle_left    | "Circle Left"    | "all go one place clockwise"
  circle_right   | "Circle Right"   | "all go one place anticlockwise"
}

// Where a figure takes whoever stands in a place. This follows one dancer by the figure's call,
// apart from the code that moves the whole set, so that each checks the other.
pub spec fn destination(figure: Figure, place: Place) -> Place {
  match figure {
    :first_corners => if place is 1 | 6 { 7 - place } else { place }
    :second_corners => if place is 2 | 5 { 7 - place } else { place }
    :middles => if place is 3 | 4 { 7 - place } else { place }
    :cross_over => if place % 2 == 1 { place + 1 } else { place - 1 }
    :half_hey => if place <= 2 { place + 4 } else if place >= 5 { place - 4 } else { place }
    :half_rounds => clockwise(clockwise(clockwise(place)))
    :circle_left => clockwise(place)
    :circle_right => clockwise(clockwise(clockwise(clockwise(clockwise(place)))))
  }
}

spec fn clockwise(place: Place) -> Place {
  match place {
    1 => 3
    3 => 5
    5 => 6
    6 => 4
    4 => 2
    else => 1
  }
}

pub fn Figure.rearrange(self, before: Formation) -> Formation {
  claim every place: Place { result[destination(self, place) - 1] == before[place - 1] }

  [a, b, c, d, e, f] = before
  match self {
    :first_corners => [f, b, c, d, e, a]
    :second_corners => [a, e, c, d, b, f]
    :middles => [a, b, d, c, e, f]
    :cross_over => [b, a, d, c, f, e]
    :half_hey => [e, f, c, d, a, b]
    :half_rounds => [f, e, d, c, b, a]
    :circle_left => [b, d, a, f, c, e]
    :circle_right => [c, a, e, b, f, d]
  }
}

test "every figure moves somebody" { expect each(Figure.all).rearrange(home) != home }

test "every figure is undone by exactly one figure" {
  moved = each(Figure.all).rearrange(home)
  expect Figure.all.count(figure => figure.rearrange(moved) == home) == 1
}
