import ./dances { Dance }
import ./endings
import ./helpers { run_of }

test "a hand shows who each card moves" {
  expect hand(run_of("first_corners/1 circle_left/3")) == [
    "Your hand:",
    "  a First Corners/1   b Circle Left/3",
    "    6 . .               2 1 3",
    "    . . 1               4 6 5",
  ]
}

test "a rehearsal shows each step, and who ends up in the wrong place" {
  run = run_of("half_rounds/1 first_corners/1 middles/3")
  expect rehearsal(run, endings.of_lay(run)) == [
    "  From home           > Half Rounds/1     > First Corners/1   > Middles/3",
    "    1 3 5               6 4 2               1 4 2               1 3 2",
    "    2 4 6               5 3 1               5 3 6               5 4 6",
    "Dancer 2 is stranded in place 5.",
    "Dancer 5 is stranded in place 2.",
    "It takes 5 hops, and stops 3 short of a whole bar.",
    "Ending with Second Corners/3 would bring them home on the bar.",
  ]
  expect rehearsal(run_of("circle_left/1")).has("Dancer 1 is stranded in place 3.")
}

test "a rehearsal tells coming home from ending on the bar" {
  expect rehearsal(run_of("middles/1 middles/2"))[3..]
    == ["All six are home.", "It takes 3 hops, and stops 1 short of a whole bar."]
  expect rehearsal(run_of("middles/1 middles/3"))[3..]
    == ["All six are home.", "It takes 4 hops, which fill 1 bar."]
}

test "the table numbers the gaps of the dances that you could steal" {
  long = run_of("first_corners/3 second_corners/3 middles/3 half_rounds/3")
  pair = run_of("half_hey/1 half_hey/3")
  laid = [
    Meld { owner: :human, dance: Dance.of(pair) },
    Meld { owner: :computer, dance: Dance.of(long) },
    Meld { owner: :computer, dance: Dance.of(long + pair) },
  ]
  expect melds(laid, "Fool") == [
    "Dances:",
    "  1 You  1 bar   Half Hey/1, Half Hey/3",
    "  2 Fool 3 bars  (0) First Corners/3 (1) Second Corners/3 (2) Middles/3 (3)",
    "                 Half Rounds/3 (4)",
    "  3 Fool 4 bars  finished",
  ]
}
