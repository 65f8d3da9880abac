// What the program prints in reply to a move or a rehearsal.
import server/scenarios
import ./transcripts { last_reply, transcript }

// Seed 1 deals a: First Corners/2, b: Second Corners/1, c: Cross Over/1, d: Half Hey/1,
// e: Half Hey/2, f: Half Rounds/1 and g: Half Rounds/2.
test "a dance is laid and scored" with scenarios {
  printed = transcript("--seed 1", "draw\nlay c e f\nquit\nlook\n")
  expect printed.contains("You dance them home in 1 bar: Cross Over/1, Half Hey/2, Half Rounds/1\n")
  expect printed.ends_with("You hang up your bells. You have 1 bar and the Fool has 0.\n")
}

test "a hinted splice steals the dance, with its bars" with scenarios {
  expect last_reply("--seed 22", ["draw", "x a", "draw", "hint"]) == ["Hint: splice 1 c1 e2"]

  typed: List<Str> = ["draw", "x a", "draw", "hint", "splice 1 c1 e2"]
  expect last_reply("--seed 22", typed)[..2] == [
    "You steal dance 1! It's now 2 bars: Circle Left/2, First Corners/3,",
    "    Circle Right/2, Second Corners/1",
  ]
  expect transcript("--seed 22", (typed + ["quit"]).join("\n")).lines().last()
    == "You hang up your bells. You have 2 bars and the Fool has 0."
}

test "a hint says so when there's no small play" with scenarios {
  expect last_reply("--seed 6", ["draw", "hint"])
    == ["There's no lay of up to 3 cards or splice of 2. Try more cards, or discard."]
}

test "meld means lay, an empty line means look, and ? means help" with scenarios {
  (line, usual) = each(("meld c f e", "lay c f e"), ("", "look"), ("?", "help"))
  expect last_reply("--seed 1", ["draw", line]) == last_reply("--seed 1", ["draw", usual])
}

test "a rival who lays all eight cards leaves no discard to take or try" with scenarios {
  options = "--seed 33 --rival squire"
  reply = last_reply(options, ["take", "x h"])
  expect reply[1..6] == [
    "The Squire takes Circle Left/2.",
    "The Squire dances them home in 5 bars: First Corners/2, Half Hey/1,",
    "    Half Rounds/3, Circle Right/3, Middles/3, Circle Right/3, Half Hey/3,",
    "    Circle Left/2",
    "",
  ]
  expect reply.last() == "draw (50 in the stock)?"

  expect last_reply(options, ["take", "x h", "take"]) == ["There's no discard to take."]
  expect last_reply(options, ["take", "x h", "take", "try h"])
    == ["Name each card by its letter in your hand."]
  expect last_reply(options, ["take", "x h", "take", "try h", "hint"]) == ["Hint: draw"]
}

test "drawing the last card of the stock makes it the game's last turn" with scenarios {
  twelve_turns = "draw\nx a\n".repeat(12).lines()
  expect last_reply("--seed 3", twelve_turns).last()
    == "draw (1 in the stock) or take (Circle Left/3)?"
  expect last_reply("--seed 3", twelve_turns + ["draw"]).last_items(2)
    == ["The stock is empty, so this is the last turn.", "lay, splice, try, hint or discard?"]

  reply = last_reply("--seed 3", twelve_turns + ["draw", "x a"])
  expect reply.filter(said => said.starts_with("The Fool")) == ["The Fool wins by 16 bars."]
  expect reply.last() == "The Fool wins by 16 bars."
}

test "a rejected meld shows who is in the wrong place" with scenarios {
  expect transcript("--seed 1", "draw\nlay c f\n").lines().last_items(11) == [
    "That's not a dance. You take your cards back, but the Fool saw them.",
    "  From home           > Cross Over/1      > Half Rounds/1",
    "    1 3 5               2 4 6               5 3 1",
    "    2 4 6               1 3 5               6 4 2",
    "Dancer 1 is stranded in place 5.",
    "Dancer 2 is stranded in place 6.",
    "Dancer 5 is stranded in place 1.",
    "Dancer 6 is stranded in place 2.",
    "It takes 2 hops, and stops 2 short of a whole bar.",
    "Ending with Half Hey/2 would bring them home on the bar.",
    "You hang up your bells. You have 0 bars and the Fool has 0.",
  ]
}

// The reply to a splice with seed 194, once the Fool has laid its second dance, of Cross Over/1 and
// Cross Over/3. The hand has b: Half Hey/3, d: Circle Left/2, e: Circle Left/3 and
// f: Circle Right/2.
fn reply_to_splice(gaps: Str) -> List<Text> {
  last_reply("--seed 194", ["take", "discard h", "draw", "splice 2 {gaps}"])
}

test "a rejected splice shows the whole run, and who is in the wrong place" with scenarios {
  expect reply_to_splice("d0 b1") == [
    "That's not a dance. You take your cards back, but the Fool saw them.",
    "  From home           > Circle Left/2     > Cross Over/1      > Half Hey/3",
    "    1 3 5               2 1 3               4 6 5               5 6 4",
    "    2 4 6               4 6 5               2 1 3               3 1 2",
    "  > Cross Over/3",
    "    3 1 2",
    "    5 6 4",
    "Dancer 1 is stranded in place 3.",
    "Dancer 2 is stranded in place 5.",
    "Dancer 3 is stranded in place 1.",
    "Dancer 4 is stranded in place 6.",
    "Dancer 5 is stranded in place 2.",
    "Dancer 6 is stranded in place 4.",
    "It takes 9 hops, and stops 3 short of a whole bar.",
  ]
}

test "a rejected splice that brings everyone home says what else is wrong" with scenarios {
  expect reply_to_splice("d0 e1")[7..]
    == ["All six are home.", "It takes 9 hops, and stops 3 short of a whole bar."]
  expect reply_to_splice("d0 f0")
    == ["Those cards are a dance by themselves, so they can't steal. You can lay them."]
}

test "a rejected splice only suggests an ending that would steal the dance" with scenarios {
  expect reply_to_splice("d1").last()
    == "Ending with Circle Left/2 would bring them home on the bar."

  // Half Hey/1 would bring them home, but it and Half Hey/3 are a dance by themselves.
  expect reply_to_splice("b0").last() == "It takes 7 hops, and stops 1 short of a whole bar."
}

test "a lay of eight cards names no ending, but one of seven does" with scenarios {
  verb = each("try", "lay")
  expect last_reply("--seed 24", ["draw", "{verb} a b c d e f g h"]).last_items(7) == [
    "Dancer 1 is stranded in place 2.",
    "Dancer 2 is stranded in place 1.",
    "Dancer 3 is stranded in place 4.",
    "Dancer 4 is stranded in place 3.",
    "Dancer 5 is stranded in place 6.",
    "Dancer 6 is stranded in place 5.",
    "It takes 17 hops, and stops 3 short of a whole bar.",
  ]
  expect last_reply("--seed 24", ["draw", "{verb} a b d c f g h"]).last()
    == "Ending with Half Hey/2 would bring them home on the bar."
}

test "a splice of eight cards names no ending, and the dance's own don't count" with scenarios {
  verb = each("try", "splice")
  expect last_reply("--seed 41", ["draw", "x a", "draw", "{verb} 1 a0 b0 c0 d0 e0 f0 g0 h1"]).last()
    == "It takes 21 hops, and stops 3 short of a whole bar."
  expect last_reply("--seed 41", ["draw", "x a", "draw", "{verb} 1 b0 e0 f0 g0 h0 c0 a1"]).last()
    == "Ending with Cross Over/2 would bring them home on the bar."
}

test "a lay names no ending if all three copies of it are in the run" with scenarios {
  verb = each("try", "lay")
  expect last_reply("--seed 147", ["draw", "{verb} d e h"]).last()
    == "It takes 6 hops, and stops 2 short of a whole bar."
  expect last_reply("--seed 147", ["draw", "{verb} d"]).last()
    == "Ending with Cross Over/2 would bring them home on the bar."
  expect last_reply("--seed 7", ["draw", "{verb} c e f"]).last()
    == "Ending with Circle Right/2 would bring them home on the bar."
}

test "a dance of only Half Rounds is shown as safe, with no gaps" with scenarios {
  lines = transcript("--seed 6", "draw\nx h\n").lines()
  expect lines.has("  1 Fool 1 bar   (0) Second Corners/3 (1) Second Corners/1 (2)")
  expect lines.has("  2 Fool 1 bar   Half Rounds/1, Half Rounds/3 (safe)")
}

const cant_be_stolen = "A dance of only Half Rounds can't be stolen."

// The reply to the last line typed, after one turn each. With seeds 32 and 39, the Fool's first
// dance is then a pair of Half Rounds.
fn reply_on_second_turn(seed: Int, typed: [Str]) -> List<Text> {
  last_reply("--seed {seed}", ["draw", "x h"] + typed)
}

test "a splice or rehearsal into a safe dance says that it can't be stolen" with scenarios {
  typed: List<Str> = each(["draw", "splice 1 d0 e1"], ["draw", "try 1 d0 e1"], ["try 1 d0 e1"])
  expect reply_on_second_turn(32, typed).last_items(3)
    == ["All six are home.", "It takes 9 hops, and stops 3 short of a whole bar.", cant_be_stolen]
}

test "a safe dance is said to be safe even if the cards spliced in are a dance by themselves"
    with scenarios {
  own_dance = "Those cards are a dance by themselves, so they can't steal. You can lay them."
  expect reply_on_second_turn(39, ["draw", "splice 1 a0 b1"]) == [own_dance, cant_be_stolen]
  expect reply_on_second_turn(39, ["draw", "try 1 a0 b1"]).last_items(2)
    == [own_dance, cant_be_stolen]
}

test "the rules say that a dance of only Half Rounds can't be stolen" with scenarios {
  expect transcript("--seed 1", "rules\n").contains(cant_be_stolen)
}

test "a slip beside a safe dance only gets its own reply" with scenarios {
  expect reply_on_second_turn(32, ["splice 1 d0 e1"]) == ["First draw, or take the discard."]
  expect reply_on_second_turn(32, ["draw", each("splice 1 d0 d1", "try 1 d0 d1")])
    == ["A card can only be danced once."]
}
