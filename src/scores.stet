// The score sheet of a match. `rival` is the computer's name.
import ./game { View }

// The whole deck has 144 hops.
type Bars = Int where 0 <= it <= 36

// How a finished deal came out.
pub data Score { human: Bars, computer: Bars }

pub fn Score.of(view: View) -> Score {
  Score { human: view.score(:human), computer: view.score(:computer) }
}

// The human's bars in all, and the computer's.
fn totals(finished: [Score]) -> (Int, Int) {
  (finished.sum(score => score.human), finished.sum(score => score.computer))
}

pub fn sheet(finished: [Score], deals: Int, rival: Str) -> List<Text> {
  var lines = List<Text>()
  for at, score in finished {
    lines.push("Deal {at + 1}: you {score.human}, the {rival} {score.computer}.")
  }

  (yours, theirs) = totals(finished)
  lines + ["Match: you {yours}, the {rival} {theirs}, after {finished.size} of {deals} deals."]
}

pub fn verdict(finished: [Score], rival: Str) -> Text {
  (yours, theirs) = totals(finished)
  if yours == theirs { return "The match is a tie." }

  margin = (yours - theirs).abs().with_noun("bar")
  if yours > theirs { return "You win the match by {margin}!" }
  "The {rival} wins the match by {margin}."
}

test "the most bars in all win, and not the most deals" {
  lost = Score { human: 10, computer: 11 }
  expect verdict([lost, lost, Score { human: 9, computer: 4 }], "Fool")
    == "You win the match by 3 bars!"
  expect verdict([lost, Score { human: 0, computer: 0 }], "Fool")
    == "The Fool wins the match by 1 bar."
  expect verdict([lost, Score { human: 5, computer: 4 }], "Fool") == "The match is a tie."
}
