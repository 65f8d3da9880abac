// Which cards the rival holds back, as the player sees it.
import server/scenarios
import ./transcripts { holds_back, transcript }

// The last two things that the Fool does.
fn fools_last_lines(seed: Int, typed: [Str]) -> List<Text> {
  printed = transcript("--seed {seed}", typed.join("\n"))
  printed.lines().filter(line => line.starts_with("The Fool")).last_items(2).map(line => "{line}")
}

test "a figure that you take and keep is withheld" with scenarios {
  // Card h is the Circle Right/2 that was taken.
  expect fools_last_lines(31, ["take", "discard h"])
    == ["The Fool draws from the stock.", "The Fool discards Circle Right/1."]
  expect fools_last_lines(31, ["take", "discard a"])
    == [holds_back, "The Fool discards Second Corners/2."]
}

test "a card that pairs with one from a rejected lay is withheld" with scenarios {
  // Card a is First Corners/3.
  expect fools_last_lines(30, ["draw", "try a b", "discard h"])[1]
    == "The Fool discards First Corners/1."
  expect fools_last_lines(30, ["draw", "lay a b", "discard h"])
    == [holds_back, "The Fool discards Half Hey/1."]
}

test "the card that a long rejected lay lacks is withheld" with scenarios {
  expect transcript("--seed 645", "draw\nlay a b c d e\n").contains("Ending with Second Corners/1")
  expect fools_last_lines(645, ["draw", "try a b c d e", "discard h"])[1]
    == "The Fool discards Second Corners/1."
  expect fools_last_lines(645, ["draw", "lay a b c d e", "discard h"])
    == [holds_back, "The Fool discards Half Hey/1."]
}

test "a card for a pair is withheld before one for a longer play" with scenarios {
  // Middles/3 would pair with card b, and Circle Right/3 would make a play of four cards.
  expect not transcript("--seed 198", "draw\nlay a b f\n").contains("Ending with")
  expect fools_last_lines(198, ["draw", "lay a b f", "x h"])[1]
    == "The Fool discards Circle Right/3."
}

test "the ending that was named for a lay is withheld, but not for a rehearsal" with scenarios {
  expect transcript("--seed 23", "draw\nlay b c d e g\n").contains("Ending with Circle Right/1")
  expect fools_last_lines(23, ["draw", "try b c d e g", "x h"]) == [
    "The Fool dances them home in 1 bar: Circle Left/3, Circle Right/1",
    "The Fool discards Circle Right/1.",
  ]
  expect fools_last_lines(23, ["draw", "lay b c d e g", "x h"])
    == [holds_back, "The Fool discards Half Rounds/1."]
}

test "the ending that was named is withheld before a card for a smaller play" with scenarios {
  // Half Hey/1 makes a play of six cards, and Circle Left/1 a splice of two.
  expect transcript("--seed 242", "draw\nlay a b c e g\n").contains("Ending with Half Hey/1")
  expect fools_last_lines(242, ["draw", "lay a b c e g", "x h"])[1]
    == "The Fool discards Circle Left/1."
}

test "an ending lapses with the next rejected meld, or when a card of its own leaves"
    with scenarios {
  expect fools_last_lines(242, ["draw", "lay a b c e g", "lay a c", "x h"])[1]
    == "The Fool discards Half Hey/1."
  expect fools_last_lines(242, ["draw", "lay a b c e g", "x a"])[1]
    == "The Fool discards Half Hey/1."
}

// With seed 1236, `lay a e h` names Circle Right/2, and `lay e f` uses one of that meld's cards.
fn fools_discard_after(typed: [Str]) -> Text {
  fools_last_lines(1236, ["draw", "lay a e h"] + typed + ["x c"])[1]
}

test "a lay that's taken back doesn't make the rival give up the ending" with scenarios {
  printed = transcript("--seed 1236", "draw\nlay a e h\n{each("", "lay e f\nundo\n")}x c\n")
  expect printed.contains("Ending with Circle Right/2")
  expect printed.lines().filter(line => line.starts_with("The Fool")) == [
    "The Fool takes Cross Over/2.",
    "The Fool dances them home in 1 bar: Cross Over/2, Cross Over/2",
    "The Fool dances them home in 1 bar: Circle Left/1, Circle Right/3",
    "The Fool discards Second Corners/2.",
  ]
}

test "the ending only comes back with the lay that cost it its place" with scenarios {
  expect fools_discard_after(["lay e f", "lay a b", "undo"]) == "The Fool discards Circle Right/2."
  expect fools_discard_after(["lay e f", "lay a b", "undo", "undo"])
    == "The Fool discards Second Corners/2."
}

test "undo never brings back an ending from before the latest rejected meld" with scenarios {
  expect fools_discard_after(["lay e f", "lay a", "undo"]) == "The Fool discards Circle Right/2."
}

test "a card that would mend a rejected splice is withheld" with scenarios {
  // Card a is a First Corners, so Second Corners/1 makes no lay with it.
  expect fools_last_lines(30, ["d", "x h", "d", "try 1 a1", "x h"])[1]
    == "The Fool discards Second Corners/1."
  expect fools_last_lines(30, ["d", "x h", "d", "splice 1 a1", "x h"])
    == [holds_back, "The Fool discards Cross Over/2."]
}

test "a card that pairs with one from a rejected splice is withheld" with scenarios {
  // Card a is First Corners/2.
  expect fools_last_lines(223, ["d", "x h", "d", "try 1 a0", "x h"])
    == ["The Fool draws from the stock.", "The Fool discards First Corners/2."]
  expect fools_last_lines(223, ["d", "x h", "d", "splice 1 a0", "x h"])
    == [holds_back, "The Fool discards Half Hey/1."]
}
