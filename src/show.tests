import random
import ./cards { deck }
import ./dances { Dance, is_dance }
import ./endings
import ./figures { Figure }
import ./helpers { finished_rounds, is_accepted, run_of }
import ./search { Reach }

test "a hand shows who each card moves" {
  expect hand(run_of("first_corners/1 circle_left/3")) == [
    "Your hand:",
    "  a First Corners/1   b Circle Left/3",
    "    6 . .               2 1 3",
    "    . . 1               4 6 5",
  ]
}

test "a rehearsal shows each step, and who ends up in the wrong place" {
  run = run_of("half_rounds/1 first_corners/1 middles/3")
  expect rehearsal(run, endings.of_lay(run)) == [
    "  From home           > Half Rounds/1     > First Corners/1   > Middles/3",
    "    1 3 5               6 4 2               1 4 2               1 3 2",
    "    2 4 6               5 3 1               5 3 6               5 4 6",
    "Dancer 2 is stranded in place 5.",
    "Dancer 5 is stranded in place 2.",
    "It takes 5 hops, and stops 3 short of a whole bar.",
    "Ending with Second Corners/3 would bring them home on the bar.",
  ]
  expect rehearsal(run_of("circle_left/1")).has("Dancer 1 is stranded in place 3.")
}

test "a rehearsal tells coming home from ending on the bar" {
  expect rehearsal(run_of("middles/1 middles/2"))[3..]
    == ["All six are home.", "It takes 3 hops, and stops 1 short of a whole bar."]
  expect rehearsal(run_of("middles/1 middles/3"))[3..]
    == ["All six are home.", "It takes 4 hops, which fill 1 bar."]
}

test "the table numbers the gaps of the dances that you could steal" {
  long = run_of("first_corners/3 second_corners/3 middles/3 half_rounds/3")
  pair = run_of("half_hey/1 half_hey/3")
  laid = [
    Meld { owner: :human, dance: Dance.of(pair) },
    Meld { owner: :computer, dance: Dance.of(long) },
    Meld { owner: :computer, dance: Dance.of(long + pair) },
  ]
  expect melds(laid, "Fool") == [
    "Dances:",
    "  1 You  1 bar   Half Hey/1, Half Hey/3",
    "  2 Fool 3 bars  (0) First Corners/3 (1) Second Corners/3 (2) Middles/3 (3)",
    "                 Half Rounds/3 (4)",
    "  3 Fool 4 bars  finished",
  ]
}

test "an unfinished dance of only Half Rounds is safe, whoever owns it" {
  rounds = run_of(finished_rounds)
  laid = [
    Meld { owner: :human, dance: Dance.of(rounds[3..5]) },
    Meld { owner: :computer, dance: Dance.of(rounds[2..6]) },
    Meld { owner: :computer, dance: Dance.of(rounds) },
  ]
  expect melds(laid, "Fool") == [
    "Dances:",
    "  1 You  1 bar   Half Rounds/2, Half Rounds/2 (safe)",
    "  2 Fool 2 bars  Half Rounds/1, Half Rounds/2, Half Rounds/2, Half Rounds/3",
    "                 (safe)",
    "  3 Fool 4 bars  finished",
  ]
}

// Tries many hands from the rest of the deck, and asks the rules about each splice that's found.
fn finds_steal(meld: Meld, edit rng: random.Rng) -> Bool {
  var others = deck().filter(card => not meld.dance.cards.has(card))
  for _ in 0..100 {
    rng.shuffle(edit others)
    for play in search.plays(others[..5], :human, [meld], Reach { lay: 0, splice: 4 }) {
      if play.move is :splice(_, woven) and is_accepted(meld.dance, woven) { return true }
    }
  }

  false
}

test "a dance's gaps are numbered just when some cards could steal it" {
  set_time_limit(120s)

  // Dances of few figures are the hardest to steal, so each figure and pair of them gets a turn.
  first = each(Figure.all)
  var rng = random.new(1), tried = 0
  for second in Figure.all {
    var pool = deck().filter(card => card.figure == first or card.figure == second)
    for round in 0..300 {
      rng.shuffle(edit pool)
      run = pool[..2 + round % 7]
      if not is_dance(run) { continue }

      meld = Meld { owner: :computer, dance: Dance.of(run) }
      expect melds([meld], "Fool")[1].contains("(0)") == finds_steal(meld, edit rng)
      tried += 1
    }
  }

  expect tried >= 20
}
