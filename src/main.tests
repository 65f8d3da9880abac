// These tests run the real main on a simulated machine.
import server/scenarios { CommandResult, read_file_bytes, run_command, write_file }
import ./old_saves
import ./transcripts { last_reply, transcript }

// Seed 1 deals a: First Corners/2, b: Second Corners/1, c: Cross Over/1, d: Half Hey/1,
// e: Half Hey/2, f: Half Rounds/1 and g: Half Rounds/2.
test "a dance is laid and scored" with scenarios {
  printed = transcript("--seed 1", "draw\nlay c e f\nquit\nlook\n")
  expect printed.contains("You dance them home in 1 bar: Cross Over/1, Half Hey/2, Half Rounds/1\n")
  expect printed.ends_with("You hang up your bells. You have 1 bar and the Fool has 0.\n")
}

test "a rejected meld shows who is in the wrong place" with scenarios {
  expect transcript("--seed 1", "draw\nlay c f\n").lines().last_items(11) == [
    "That's not a dance. You take your cards back, but the Fool saw them.",
    "  From home           > Cross Over/1      > Half Rounds/1",
    "    1 3 5               2 4 6               5 3 1",
    "    2 4 6               1 3 5               6 4 2",
    "Dancer 1 is stranded in place 5.",
    "Dancer 2 is stranded in place 6.",
    "Dancer 5 is stranded in place 1.",
    "Dancer 6 is stranded in place 2.",
    "It takes 2 hops, and stops 2 short of a whole bar.",
    "Ending with Half Hey/2 would bring them home on the bar.",
    "You hang up your bells. You have 0 bars and the Fool has 0.",
  ]
}

// The reply to a splice with seed 194, once the Fool has laid its second dance, of Cross Over/1 and
// Cross Over/3. The hand has b: Half Hey/3, d: Circle Left/2, e: Circle Left/3 and
// f: Circle Right/2.
fn reply_to_splice(gaps: Str) -> List<Text> {
  last_reply("--seed 194", ["take", "discard h", "draw", "splice 2 {gaps}"])
}

test "a rejected splice shows the whole run, and who is in the wrong place" with scenarios {
  expect reply_to_splice("d0 b1") == [
    "That's not a dance. You take your cards back, but the Fool saw them.",
    "  From home           > Circle Left/2     > Cross Over/1      > Half Hey/3",
    "    1 3 5               2 1 3               4 6 5               5 6 4",
    "    2 4 6               4 6 5               2 1 3               3 1 2",
    "  > Cross Over/3",
    "    3 1 2",
    "    5 6 4",
    "Dancer 1 is stranded in place 3.",
    "Dancer 2 is stranded in place 5.",
    "Dancer 3 is stranded in place 1.",
    "Dancer 4 is stranded in place 6.",
    "Dancer 5 is stranded in place 2.",
    "Dancer 6 is stranded in place 4.",
    "It takes 9 hops, and stops 3 short of a whole bar.",
  ]
}

test "a rejected splice that brings everyone home says what else is wrong" with scenarios {
  expect reply_to_splice("d0 e1")[7..]
    == ["All six are home.", "It takes 9 hops, and stops 3 short of a whole bar."]
  expect reply_to_splice("d0 f0")
    == ["Those cards are a dance by themselves, so they can't steal. You can lay them."]
}

test "a rejected splice only suggests an ending that would steal the dance" with scenarios {
  expect reply_to_splice("d1").last()
    == "Ending with Circle Left/2 would bring them home on the bar."

  // Half Hey/1 would bring them home, but it and Half Hey/3 are a dance by themselves.
  expect reply_to_splice("b0").last() == "It takes 7 hops, and stops 1 short of a whole bar."
}

test "a lay of eight cards names no ending, but one of seven does" with scenarios {
  verb = each("try", "lay")
  expect last_reply("--seed 24", ["draw", "{verb} a b c d e f g h"]).last_items(7) == [
    "Dancer 1 is stranded in place 2.",
    "Dancer 2 is stranded in place 1.",
    "Dancer 3 is stranded in place 4.",
    "Dancer 4 is stranded in place 3.",
    "Dancer 5 is stranded in place 6.",
    "Dancer 6 is stranded in place 5.",
    "It takes 17 hops, and stops 3 short of a whole bar.",
  ]
  expect last_reply("--seed 24", ["draw", "{verb} a b d c f g h"]).last()
    == "Ending with Half Hey/2 would bring them home on the bar."
}

test "a splice of eight cards names no ending, and the dance's own don't count" with scenarios {
  verb = each("try", "splice")
  expect last_reply("--seed 41", ["draw", "x a", "draw", "{verb} 1 a0 b0 c0 d0 e0 f0 g0 h1"]).last()
    == "It takes 21 hops, and stops 3 short of a whole bar."
  expect last_reply("--seed 41", ["draw", "x a", "draw", "{verb} 1 b0 e0 f0 g0 h0 c0 a1"]).last()
    == "Ending with Cross Over/2 would bring them home on the bar."
}

test "a lay names no ending if all three copies of it are in the run" with scenarios {
  verb = each("try", "lay")
  expect last_reply("--seed 147", ["draw", "{verb} d e h"]).last()
    == "It takes 6 hops, and stops 2 short of a whole bar."
  expect last_reply("--seed 147", ["draw", "{verb} d"]).last()
    == "Ending with Cross Over/2 would bring them home on the bar."
  expect last_reply("--seed 7", ["draw", "{verb} c e f"]).last()
    == "Ending with Circle Right/2 would bring them home on the bar."
}

test "a dance of only Half Rounds is shown as safe, with no gaps" with scenarios {
  lines = transcript("--seed 6", "draw\nx h\n").lines()
  expect lines.has("  1 Fool 1 bar   (0) Second Corners/3 (1) Second Corners/1 (2)")
  expect lines.has("  2 Fool 1 bar   Half Rounds/1, Half Rounds/3 (safe)")
}

const cant_be_stolen = "A dance of only Half Rounds can't be stolen."

// The reply to the last line typed, after one turn each. With seeds 32 and 39, the Fool's first
// dance is then a pair of Half Rounds.
fn reply_on_second_turn(seed: Int, typed: [Str]) -> List<Text> {
  last_reply("--seed {seed}", ["draw", "x h"] + typed)
}

test "a splice or rehearsal into a safe dance says that it can't be stolen" with scenarios {
  typed: List<Str> = each(["draw", "splice 1 d0 e1"], ["draw", "try 1 d0 e1"], ["try 1 d0 e1"])
  expect reply_on_second_turn(32, typed).last_items(3)
    == ["All six are home.", "It takes 9 hops, and stops 3 short of a whole bar.", cant_be_stolen]
}

test "so does one whose cards are a dance by themselves" with scenarios {
  own_dance = "Those cards are a dance by themselves, so they can't steal. You can lay them."
  expect reply_on_second_turn(39, ["draw", "splice 1 a0 b1"]) == [own_dance, cant_be_stolen]
  expect reply_on_second_turn(39, ["draw", "try 1 a0 b1"]).last_items(2)
    == [own_dance, cant_be_stolen]
}

test "the rules say it too" with scenarios {
  expect transcript("--seed 1", "rules\n").contains(cant_be_stolen)
}

test "a slip beside a safe dance only gets its own reply" with scenarios {
  expect reply_on_second_turn(32, ["splice 1 d0 e1"]) == ["First draw, or take the discard."]
  expect reply_on_second_turn(32, ["draw", each("splice 1 d0 d1", "try 1 d0 d1")])
    == ["A card can only be danced once."]
}

const holds_back = "The Fool eyes you, and holds a card back."

// The last two things that the Fool does.
fn fools_ending(seed: Int, typed: [Str]) -> List<Text> {
  printed = transcript("--seed {seed}", typed.join("\n"))
  printed.lines().filter(line => line.starts_with("The Fool")).last_items(2).map(line => "{line}")
}

test "a figure that you take and keep is withheld" with scenarios {
  // Card h is the Circle Right/2 that was taken.
  expect fools_ending(31, ["take", "discard h"])
    == ["The Fool draws from the stock.", "The Fool discards Circle Right/1."]
  expect fools_ending(31, ["take", "discard a"])
    == [holds_back, "The Fool discards Second Corners/2."]
}

test "a card that pairs with one from a rejected lay is withheld" with scenarios {
  // Card a is First Corners/3.
  expect fools_ending(30, ["draw", "try a b", "discard h"])[1]
    == "The Fool discards First Corners/1."
  expect fools_ending(30, ["draw", "lay a b", "discard h"])
    == [holds_back, "The Fool discards Half Hey/1."]
}

test "the card that a long rejected lay lacks is withheld" with scenarios {
  expect transcript("--seed 645", "draw\nlay a b c d e\n").contains("Ending with Second Corners/1")
  expect fools_ending(645, ["draw", "try a b c d e", "discard h"])[1]
    == "The Fool discards Second Corners/1."
  expect fools_ending(645, ["draw", "lay a b c d e", "discard h"])
    == [holds_back, "The Fool discards Half Hey/1."]
}

test "a card for a pair is withheld before one for a longer play" with scenarios {
  // Middles/3 would pair with card b, and Circle Right/3 would make a play of four cards.
  expect not transcript("--seed 198", "draw\nlay a b f\n").contains("Ending with")
  expect fools_ending(198, ["draw", "lay a b f", "x h"])[1] == "The Fool discards Circle Right/3."
}

test "the ending that was named for a lay is withheld, but not for a rehearsal" with scenarios {
  expect transcript("--seed 23", "draw\nlay b c d e g\n").contains("Ending with Circle Right/1")
  expect fools_ending(23, ["draw", "try b c d e g", "x h"]) == [
    "The Fool dances them home in 1 bar: Circle Left/3, Circle Right/1",
    "The Fool discards Circle Right/1.",
  ]
  expect fools_ending(23, ["draw", "lay b c d e g", "x h"])
    == [holds_back, "The Fool discards Half Rounds/1."]
}

test "the ending that was named is withheld before a card for a smaller play" with scenarios {
  // Half Hey/1 makes a play of six cards, and Circle Left/1 a splice of two.
  expect transcript("--seed 242", "draw\nlay a b c e g\n").contains("Ending with Half Hey/1")
  expect fools_ending(242, ["draw", "lay a b c e g", "x h"])[1]
    == "The Fool discards Circle Left/1."
}

test "an ending lapses with the next rejected meld, or when a card of its own leaves"
    with scenarios {
  expect fools_ending(242, ["draw", "lay a b c e g", "lay a c", "x h"])[1]
    == "The Fool discards Half Hey/1."
  expect fools_ending(242, ["draw", "lay a b c e g", "x a"])[1] == "The Fool discards Half Hey/1."
}

// With seed 1236, `lay a e h` names Circle Right/2, and `lay e f` uses one of that meld's cards.
fn fools_discard_after(typed: [Str]) -> Text {
  fools_ending(1236, ["draw", "lay a e h"] + typed + ["x c"])[1]
}

test "a lay that's taken back doesn't make the rival give up the ending" with scenarios {
  printed = transcript("--seed 1236", "draw\nlay a e h\n{each("", "lay e f\nundo\n")}x c\n")
  expect printed.contains("Ending with Circle Right/2")
  expect printed.lines().filter(line => line.starts_with("The Fool")) == [
    "The Fool takes Cross Over/2.",
    "The Fool dances them home in 1 bar: Cross Over/2, Cross Over/2",
    "The Fool dances them home in 1 bar: Circle Left/1, Circle Right/3",
    "The Fool discards Second Corners/2.",
  ]
}

test "the ending only comes back with the lay that cost it its place" with scenarios {
  expect fools_discard_after(["lay e f", "lay a b", "undo"]) == "The Fool discards Circle Right/2."
  expect fools_discard_after(["lay e f", "lay a b", "undo", "undo"])
    == "The Fool discards Second Corners/2."
}

test "undo never brings back an ending from before the latest rejected meld" with scenarios {
  expect fools_discard_after(["lay e f", "lay a", "undo"]) == "The Fool discards Circle Right/2."
}

test "a card that would mend a rejected splice is withheld" with scenarios {
  // Card a is a First Corners, so Second Corners/1 makes no lay with it.
  expect fools_ending(30, ["d", "x h", "d", "try 1 a1", "x h"])[1]
    == "The Fool discards Second Corners/1."
  expect fools_ending(30, ["d", "x h", "d", "splice 1 a1", "x h"])
    == [holds_back, "The Fool discards Cross Over/2."]
}

test "a card that pairs with one from a rejected splice is withheld" with scenarios {
  // Card a is First Corners/2.
  expect fools_ending(223, ["d", "x h", "d", "try 1 a0", "x h"])
    == ["The Fool draws from the stock.", "The Fool discards First Corners/2."]
  expect fools_ending(223, ["d", "x h", "d", "splice 1 a0", "x h"])
    == [holds_back, "The Fool discards Half Hey/1."]
}

test "a player who only draws and discards loses to every rival" with scenarios {
  level = each(Level.all)
  lines =
    transcript("--seed 1 --rival {level.name}", "help\nrules\n" + "d\nx a\n".repeat(29)).lines()
  expect lines[lines.size - 1].starts_with("The {level.title} wins by ")
  expect lines.filter(line => line.size > 80) == []
}

test "a wrong option exits with 2" with scenarios {
  scenarios.run(main, autostart: false, () => {
    expect run_command("--rival bagman").exit_code == 2
    expect run_command("--seed x").exit_code == 2
    expect run_command("--deals 0").exit_code == 2
    expect run_command("--deals 13").exit_code == 2
    expect run_command("--seed 9223372036854775807 --deals 2").exit_code == 2
    expect run_command("--seed 9223372036854775797 --deals 12").exit_code == 2
  })
}

test "a match can end on the largest seed, and welcomes you once" with scenarios {
  input = ("d\nx a\n".repeat(29) + "n\n").repeat(2)
  printed = transcript("--seed 9223372036854775806 --deals 2", input)
  expect printed.contains("{help.welcome}\nDeal 1 of 2. You lead.\n")
  expect printed.count(help.welcome) == 1
  expect printed.lines().last() is some(last) and last.starts_with("The Fool wins the match by ")
}

test "quitting a match shows the sheet, and ends the program" with scenarios {
  expect transcript("--seed 1 --deals 3", each("", " Q,\nlook\n")).lines().last_items(2) == [
    "You hang up your bells. You have 0 bars and the Fool has 0.",
    "Match: you 0, the Fool 0, after 0 of 3 deals.",
  ]
}

test "one deal plays as a single game" with scenarios {
  input = "score\nnext\nd\nx a\n"
  expect transcript("--seed 1 --deals 1", input) == transcript("--seed 1", input)
}

test "help and rules explain matches and saving" with scenarios {
  printed = transcript("--seed 1", each("help", "rules"))
  expect printed.contains("--deals N") and printed.contains("--save FILE")
}

test "help and rules explain undo" with scenarios {
  expect transcript("--seed 1", each("help", "rules")).contains("take back your latest lay")
}

fn as_printed(lines: [Text]) -> Text { lines.map(line => "{line}\n").join("") }

// It gave this exit code, named the file, and showed nothing.
fn is_refusal(ran: CommandResult, exit_code: Int, file: Str) -> Bool {
  ran.exit_code == exit_code and ran.stderr.contains(": {file}: ") and ran.stdout == ""
}

test "a game that's killed in mid-turn resumes, with what the computer saw" with scenarios {
  (verb, fools_last) = each(
    ("lay", "{holds_back}\nThe Fool discards Half Rounds/1.\n"),
    ("try", "Circle Right/1\nThe Fool discards Circle Right/1.\n"),
  )
  var expected = Match(23, :fool, 1)
  _ = expected.respond("draw")
  expect expected.view().hand.size == 8

  scenarios.run(main, autostart: false, () => {
    first = scenarios.start_command("--seed 23 --save g")
    first.type_text("draw\n{verb} b c d e g\n")
    scenarios.wait_for(5s, () => first.stdout().contains("Ending with Circle Right/1"))
    first.signal(:kill)

    printed = run_command("--save g", input: "x h\n").stdout
    expect printed.starts_with(
      "DANCE THEM HOME (seed 23)\nResumed.\n{as_printed(expected.opening())}You discard"
    )
    expect printed.contains("lay, splice, try, hint or discard?") and printed.contains(fools_last)
  })
}

test "lays can be taken back after resuming, and stay taken back" with scenarios {
  var expected = Match(9, :fool, 1)
  _ = expected.respond("draw")
  scenarios.run(main, autostart: false, () => {
    _ = run_command("--seed 9 --save g", input: "draw\nlay b c\nlay c d\n")
    expect run_command("--save g", input: "undo\n").stdout.contains("You take back dance 2: ")
    expect run_command("--save g", input: "u\n").stdout.contains("You take back dance 1: ")
    expect run_command("--save g", input: "undo\n").stdout
      .contains("{as_printed(expected.opening())}There's no lay to take back.\n")
  })
}

test "undo gives the ending its place back after resuming" with scenarios {
  scenarios.run(main, autostart: false, () => {
    _ = run_command("--seed 1236 --save g", input: "draw\nlay a e h\nlay e f\nquit\n")
    expect run_command("--save g", input: "undo\nx c\n").stdout
      .contains("The Fool discards Second Corners/2.")
  })
}

test "an older save's lays stand, and it's only rewritten by a line that changes it"
    with scenarios {
  scenarios.run(main, autostart: false, () => {
    write_file("g", old_saves.before_undo())
    printed = run_command("--save g", input: "look\nundo\n").stdout
    expect printed.contains("You have 1 bar") and printed.contains("There's no lay to take back.")
    expect read_file_bytes("g") == old_saves.before_undo()

    _ = run_command("--save g", input: "lay c d\n")
    expect run_command("--save g", input: "undo\n").stdout.contains("You take back dance 2: ")
  })
}

test "an ending that had lapsed in an older save stays lapsed when its lay is taken back"
    with scenarios {
  scenarios.run(main, autostart: false, () => {
    write_file("g", old_saves.with_lapsed_ending())
    printed = run_command("--save g", input: "undo\nx c\n").stdout
    expect printed.contains("You take back dance 1: Circle Left/3, Circle Right/1\n")
    expect printed.contains("The Fool discards Circle Right/2.")
  })
}

test "a match that's left after every line gets the same replies" with scenarios {
  set_time_limit(120s)
  scenarios.run(main, autostart: false, () => {
    expect run_command("--seed 1 --deals 3 --save m").exit_code == 0
    var unbroken = Match(1, :fool, 3), waiting: List<Text> = ["score", "next"]
    while not unbroken.is_over() {
      if waiting.is_empty() {
        waiting = if unbroken.view().phase == :over {
          ["draw", "x z", "hint", "next", "score"]
        } else {
          ["hint", unbroken.respond("hint")[0].strip_prefix("Hint: ") else "x a"]
        }
      }

      line = waiting.remove(0)
      var expected = unbroken.opening()
      expected.append(unbroken.respond(line))
      if not unbroken.is_over() { expected.append(unbroken.respond("quit")) }
      expect run_command("--save m", input: "{line}\nquit\n")
        == CommandResult { stdout: "DANCE THEM HOME (seed 1)\nResumed.\n{as_printed(expected)}" }
    }

    finished = read_file_bytes("m")
    again = run_command("--save m", input: "next\n")
    expect again.exit_code == 0 and read_file_bytes("m") == finished
    expect again.stdout.lines()[1..3] == ["Resumed.", "Deal 3 of 3. You lead."]
    expect again.stdout.lines().last_items(6) == [
      "You win by 3 bars!",
      "Deal 1: you 6, the Fool 16.",
      "Deal 2: you 14, the Fool 11.",
      "Deal 3: you 13, the Fool 10.",
      "Match: you 33, the Fool 37, after 3 of 3 deals.",
      "The Fool wins the match by 4 bars.",
    ]
  })
}

test "the file supplies the seed, the rival and the number of deals" with scenarios {
  scenarios.run(main, autostart: false, () => {
    expect run_command("--seed 5 --rival squire --deals 2 --save s").exit_code == 0
    saved = read_file_bytes("s")
    for options in ["", "--seed 5", "--rival squire --deals 2"] {
      ran = run_command("--save s {options}")
      expect ran.exit_code == 0 and ran.stdout.contains("the Squire has 0")
      expect ran.stdout.starts_with("DANCE THEM HOME (seed 5)\nResumed.\nDeal 1 of 2. You lead.\n")
    }

    for options in ["--rival fool", "--seed 6", "--deals 1"] {
      expect is_refusal(run_command("--save s {options}", input: "draw\n"), 2, "s")
    }

    expect read_file_bytes("s") == saved
  })
}

test "a file that isn't a whole save is refused, and left as it was" with scenarios {
  scenarios.run(main, autostart: false, () => {
    _ = run_command("--seed 5 --rival squire --deals 2 --save s")
    saved = read_file_bytes("s") else panic("it's saved from the start")
    var changed = copy saved
    changed[saved.size / 2] ^= 1
    for contents in [List<u8>(), copy saved[..saved.size / 2], changed, copy "milk, eggs\n".bytes] {
      write_file("bad", contents)
      expect is_refusal(run_command("--save bad", input: "draw\n"), 1, "bad")
      expect read_file_bytes("bad") == contents
    }
  })
}

test "a file that can't be read or made is refused before any hand is shown" with scenarios {
  scenarios.run(main, autostart: false, () => {
    expect is_refusal(run_command("--save nowhere/g"), 1, "nowhere/g")

    _ = run_command("--save g")
    scenarios.main_host().edit_disk(disk => { disk.denied = ["g"] })
    expect is_refusal(run_command("--save g"), 1, "g")
  })
}

test "if saving fails, the line gets no reply, and the last good save stands" with scenarios {
  scenarios.run(main, autostart: false, () => {
    playing = scenarios.start_command("--seed 1 --save g")
    playing.type_text("draw\n")
    scenarios.wait_for(5s, () => playing.stdout().contains("You draw"))
    saved = read_file_bytes("g")
    scenarios.set_disk_fault(each(scenarios.DiskFault.full, scenarios.DiskFault.error))

    // A hint changes nothing, so it needs no save.
    playing.type_text("hint\nx a\nlook\n")
    expect playing.wait_for_exit(5s) == 1 and playing.stderr().contains(": g: can't save: ")
    expect playing.stdout().lines().last() is some(last) and last.starts_with("Hint: ")
    scenarios.set_disk_fault(:ok)
    expect read_file_bytes("g") == saved
  })
}

test "a kill, a power cut or a failing disk leaves the old save or the new" with scenarios {
  is_new = each(true, false)
  scenarios.run(main, autostart: false, () => {
    if not is_new { _ = run_command("--seed 1 --save g") }
    scenarios.check_all_or_nothing("--seed 1 --save g", input: if is_new { "" } else { "draw\n" })
  })
}

test "a game that was left open can't overwrite later play" with scenarios {
  scenarios.run(main, autostart: false, () => {
    stale = scenarios.start_command("--seed 1 --save g")
    scenarios.wait_for(5s, () => stale.stdout().contains("Your hand:"))
    _ = run_command("--save g", input: "draw\nlay c e f\n")
    saved = read_file_bytes("g")

    stale.type_text("take\n")
    expect stale.wait_for_exit(5s) == 1 and stale.stderr().contains(": g: can't save: ")
    expect not stale.stdout().contains("You take") and read_file_bytes("g") == saved
  })
}

test "of two runs that move at once, just the one that replies is kept" with scenarios {
  scenarios.run(main, autostart: false, () => {
    _ = run_command("--seed 1 --save g")
    (drawer, taker) = (scenarios.start_command("--save g"), scenarios.start_command("--save g"))
    scenarios.wait_for(5s, () => [drawer, taker].all(run => run.stdout().contains("Your hand:")))
    drawer.type_text("draw\nquit\n")
    taker.type_text("take\nquit\n")
    codes = [drawer, taker].map(run => run.wait_for_exit(5s) else panic("it ends"))
    expect codes.sorted() == [0, 1]

    var expected = Match(1, :fool, 1)
    _ = expected.respond(if codes[0] == 0 { "draw" } else { "take" })
    expect run_command("--save g").stdout.contains(as_printed(expected.opening()))
  })
}
