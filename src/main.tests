// These tests run the real main on a simulated machine.
import server/scenarios { run_command }

fn transcript(arguments: Str, input: Str) -> Text {
  var printed = ""
  scenarios.run(main, autostart: false, () => {
    ran = run_command(arguments, input: input)
    expect ran.exit_code == 0 and ran.stderr == ""
    printed = ran.stdout
  })

  printed
}

// Seed 1 deals a: First Corners/2, b: Second Corners/1, c: Cross Over/1, d: Half Hey/1,
// e: Half Hey/2, f: Half Rounds/1 and g: Half Rounds/2.
test "a dance is laid and scored" with scenarios {
  printed = transcript("--seed 1", "draw\nlay c e f\nquit\nlook\n")
  expect printed.contains("You dance them home in 1 bar: Cross Over/1, Half Hey/2, Half Rounds/1\n")
  expect printed.ends_with("You hang up your bells. You have 1 bar and the Fool has 0.\n")
}

test "a rejected meld shows who is in the wrong place" with scenarios {
  expect transcript("--seed 1", "draw\nlay c f\n").lines().last_items(11) == [
    "That's not a dance. You take your cards back, but the Fool saw them.",
    "  From home           > Cross Over/1      > Half Rounds/1",
    "    1 3 5               2 4 6               5 3 1",
    "    2 4 6               1 3 5               6 4 2",
    "Dancer 1 is stranded in place 5.",
    "Dancer 2 is stranded in place 6.",
    "Dancer 5 is stranded in place 1.",
    "Dancer 6 is stranded in place 2.",
    "It takes 2 hops, and stops 2 short of a whole bar.",
    "Ending with Half Hey/2 would bring them home on the bar.",
    "You hang up your bells. You have 0 bars and the Fool has 0.",
  ]
}

// The reply to a splice with seed 194, once the Fool has laid its second dance, of Cross Over/1 and
// Cross Over/3. The hand has b: Half Hey/3, d: Circle Left/2, e: Circle Left/3 and
// f: Circle Right/2.
fn reply_to_splice(gaps: Str) -> List<Text> {
  printed = transcript("--seed 194", "take\ndiscard h\ndraw\nsplice 2 {gaps}\n")
  lines = printed.lines()
  prompt = lines.find_last_where(line => line.ends_with("discard?")) else panic("it prompts")
  lines[prompt + 1..lines.size - 1].map(line => "{line}")
}

test "a rejected splice shows the whole run, and who is in the wrong place" with scenarios {
  expect reply_to_splice("d0 b1") == [
    "That's not a dance. You take your cards back, but the Fool saw them.",
    "  From home           > Circle Left/2     > Cross Over/1      > Half Hey/3",
    "    1 3 5               2 1 3               4 6 5               5 6 4",
    "    2 4 6               4 6 5               2 1 3               3 1 2",
    "  > Cross Over/3",
    "    3 1 2",
    "    5 6 4",
    "Dancer 1 is stranded in place 3.",
    "Dancer 2 is stranded in place 5.",
    "Dancer 3 is stranded in place 1.",
    "Dancer 4 is stranded in place 6.",
    "Dancer 5 is stranded in place 2.",
    "Dancer 6 is stranded in place 4.",
    "It takes 9 hops, and stops 3 short of a whole bar.",
  ]
}

test "a rejected splice that brings everyone home says what else is wrong" with scenarios {
  expect reply_to_splice("d0 e1")[7..]
    == ["All six are home.", "It takes 9 hops, and stops 3 short of a whole bar."]
  expect reply_to_splice("d0 f0")
    == ["Those cards are a dance by themselves, so they can't steal. You can lay them."]
}

test "a rejected splice only suggests an ending that would steal the dance" with scenarios {
  expect reply_to_splice("d1").last()
    == "Ending with Circle Left/2 would bring them home on the bar."

  // Half Hey/1 would bring them home, but it and Half Hey/3 are a dance by themselves.
  expect reply_to_splice("b0").last() == "It takes 7 hops, and stops 1 short of a whole bar."
}

test "a dance of only Half Rounds is shown as safe, with no gaps" with scenarios {
  lines = transcript("--seed 6", "draw\nx h\n").lines()
  expect lines.has("  1 Fool 1 bar   (0) Second Corners/3 (1) Second Corners/1 (2)")
  expect lines.has("  2 Fool 1 bar   Half Rounds/1, Half Rounds/3 (safe)")
}

const cant_be_stolen = "A dance of only Half Rounds can't be stolen."

// The reply to the last line typed, after one turn each. With seeds 32 and 39, the Fool's first
// dance is then a pair of Half Rounds.
fn reply_on_second_turn(seed: Int, typed: [Str]) -> List<Text> {
  earlier = "draw\nx h\n" + typed[..typed.size - 1].map(line => "{line}\n").join("")
  start = transcript("--seed {seed}", earlier).lines().size - 1
  printed = transcript("--seed {seed}", earlier + typed[typed.size - 1])
  lines = printed.lines()
  lines[start..lines.size - 1].map(line => "{line}")
}

test "a splice or rehearsal into a safe dance says that it can't be stolen" with scenarios {
  typed: List<Str> = each(["draw", "splice 1 d0 e1"], ["draw", "try 1 d0 e1"], ["try 1 d0 e1"])
  expect reply_on_second_turn(32, typed).last_items(3)
    == ["All six are home.", "It takes 9 hops, and stops 3 short of a whole bar.", cant_be_stolen]
}

test "so does one whose cards are a dance by themselves" with scenarios {
  own_dance = "Those cards are a dance by themselves, so they can't steal. You can lay them."
  expect reply_on_second_turn(39, ["draw", "splice 1 a0 b1"]) == [own_dance, cant_be_stolen]
  expect reply_on_second_turn(39, ["draw", "try 1 a0 b1"]).last_items(2)
    == [own_dance, cant_be_stolen]
}

test "the rules say it too" with scenarios {
  expect transcript("--seed 1", "rules\n").contains(cant_be_stolen)
}

test "a slip beside a safe dance only gets its own reply" with scenarios {
  expect reply_on_second_turn(32, ["splice 1 d0 e1"]) == ["First draw, or take the discard."]
  expect reply_on_second_turn(32, ["draw", each("splice 1 d0 d1", "try 1 d0 d1")])
    == ["A card can only be danced once."]
}

const holds_back = "The Fool eyes you, and holds a card back."

// The last two things that the Fool does.
fn fools_ending(seed: Int, typed: [Str]) -> List<Text> {
  printed = transcript("--seed {seed}", typed.join("\n"))
  printed.lines().filter(line => line.starts_with("The Fool")).last_items(2).map(line => "{line}")
}

test "a figure that you take and keep is withheld" with scenarios {
  // Card h is the Circle Right/2 that was taken.
  expect fools_ending(31, ["take", "discard h"])
    == ["The Fool draws from the stock.", "The Fool discards Circle Right/1."]
  expect fools_ending(31, ["take", "discard a"])
    == [holds_back, "The Fool discards Second Corners/2."]
}

test "a card that pairs with one from a rejected lay is withheld" with scenarios {
  // Card a is First Corners/3.
  expect fools_ending(30, ["draw", "try a b", "discard h"])[1]
    == "The Fool discards First Corners/1."
  expect fools_ending(30, ["draw", "lay a b", "discard h"])
    == [holds_back, "The Fool discards Half Hey/1."]
}

test "the card that a long rejected lay lacks is withheld" with scenarios {
  expect transcript("--seed 645", "draw\nlay a b c d e\n").contains("Ending with Second Corners/1")
  expect fools_ending(645, ["draw", "try a b c d e", "discard h"])[1]
    == "The Fool discards Second Corners/1."
  expect fools_ending(645, ["draw", "lay a b c d e", "discard h"])
    == [holds_back, "The Fool discards Half Hey/1."]
}

test "a card for a pair is withheld before one for a longer play" with scenarios {
  // Middles/3 would pair with card b, and Circle Right/3 would make a play of four cards.
  expect not transcript("--seed 198", "draw\nlay a b f\n").contains("Ending with")
  expect fools_ending(198, ["draw", "lay a b f", "x h"])[1] == "The Fool discards Circle Right/3."
}

test "the ending that was named for a lay is withheld, but not for a rehearsal" with scenarios {
  expect transcript("--seed 23", "draw\nlay b c d e g\n").contains("Ending with Circle Right/1")
  expect fools_ending(23, ["draw", "try b c d e g", "x h"]) == [
    "The Fool dances them home in 1 bar: Circle Left/3, Circle Right/1",
    "The Fool discards Circle Right/1.",
  ]
  expect fools_ending(23, ["draw", "lay b c d e g", "x h"])
    == [holds_back, "The Fool discards Half Rounds/1."]
}

test "the ending that was named is withheld before a card for a smaller play" with scenarios {
  // Half Hey/1 makes a play of six cards, and Circle Left/1 a splice of two.
  expect transcript("--seed 242", "draw\nlay a b c e g\n").contains("Ending with Half Hey/1")
  expect fools_ending(242, ["draw", "lay a b c e g", "x h"])[1]
    == "The Fool discards Circle Left/1."
}

test "an ending lapses with the next rejected meld, or when a card of its own leaves"
    with scenarios {
  expect fools_ending(242, ["draw", "lay a b c e g", "lay a c", "x h"])[1]
    == "The Fool discards Half Hey/1."
  expect fools_ending(242, ["draw", "lay a b c e g", "x a"])[1] == "The Fool discards Half Hey/1."
}

test "a card that would mend a rejected splice is withheld" with scenarios {
  // Card a is a First Corners, so Second Corners/1 makes no lay with it.
  expect fools_ending(30, ["d", "x h", "d", "try 1 a1", "x h"])[1]
    == "The Fool discards Second Corners/1."
  expect fools_ending(30, ["d", "x h", "d", "splice 1 a1", "x h"])
    == [holds_back, "The Fool discards Cross Over/2."]
}

test "a card that pairs with one from a rejected splice is withheld" with scenarios {
  // Card a is First Corners/2.
  expect fools_ending(223, ["d", "x h", "d", "try 1 a0", "x h"])
    == ["The Fool draws from the stock.", "The Fool discards First Corners/2."]
  expect fools_ending(223, ["d", "x h", "d", "splice 1 a0", "x h"])
    == [holds_back, "The Fool discards Half Hey/1."]
}

test "a player who only draws and discards loses to every rival" with scenarios {
  level = each(Level.all)
  lines =
    transcript("--seed 1 --rival {level.name}", "help\nrules\n" + "d\nx a\n".repeat(29)).lines()
  expect lines[lines.size - 1].starts_with("The {level.title} wins by ")
  expect lines.filter(line => line.size > 80) == []
}

test "a wrong option exits with 2" with scenarios {
  scenarios.run(main, autostart: false, () => {
    expect run_command("--rival bagman").exit_code == 2
    expect run_command("--seed x").exit_code == 2
    expect run_command("--deals 0").exit_code == 2
    expect run_command("--deals 13").exit_code == 2
    expect run_command("--seed 9223372036854775807 --deals 2").exit_code == 2
    expect run_command("--seed 9223372036854775797 --deals 12").exit_code == 2
  })
}

test "a match can end on the largest seed, and welcomes you once" with scenarios {
  input = ("d\nx a\n".repeat(29) + "n\n").repeat(2)
  printed = transcript("--seed 9223372036854775806 --deals 2", input)
  expect printed.contains("{help.welcome}\nDeal 1 of 2. You lead.\n")
  expect printed.count(help.welcome) == 1
  expect printed.lines().last() is some(last) and last.starts_with("The Fool wins the match by ")
}

test "quitting a match shows the sheet, and ends the program" with scenarios {
  expect transcript("--seed 1 --deals 3", each("", " Q,\nlook\n")).lines().last_items(2) == [
    "You hang up your bells. You have 0 bars and the Fool has 0.",
    "Match: you 0, the Fool 0, after 0 of 3 deals.",
  ]
}

test "one deal plays as a single game" with scenarios {
  input = "score\nnext\nd\nx a\n"
  expect transcript("--seed 1 --deals 1", input) == transcript("--seed 1", input)
}
