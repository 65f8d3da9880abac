// Saving a game with --save, and coming back to it.
import server/scenarios { CommandResult, read_file_bytes, run_command, write_file }
import ./main
import ./matches { Match }
import ./old_saves
import ./players
import ./transcripts { holds_back }

fn as_printed(lines: [Text]) -> Text { lines.map(line => "{line}\n").join("") }

// It gave this exit code, named the file, and showed nothing.
fn is_refusal(ran: CommandResult, exit_code: Int, file: Str) -> Bool {
  ran.exit_code == exit_code and ran.stderr.contains(": {file}: ") and ran.stdout == ""
}

test "a game that's killed in mid-turn resumes, with what the computer saw" with scenarios {
  (verb, fools_last) = each(
    ("lay", "{holds_back}\nThe Fool discards Half Rounds/1.\n"),
    ("try", "Circle Right/1\nThe Fool discards Circle Right/1.\n"),
  )
  var expected = Match(23, :fool, 1)
  _ = expected.respond("draw")
  expect expected.view().hand.size == 8

  scenarios.run(main.main, autostart: false, () => {
    first = scenarios.start_command("--seed 23 --save g")
    first.type_text("draw\n{verb} b c d e g\n")
    scenarios.wait_for(5s, () => first.stdout().contains("Ending with Circle Right/1"))
    first.signal(:kill)

    printed = run_command("--save g", input: "x h\n").stdout
    expect printed.starts_with(
      "DANCE THEM HOME (seed 23)\nResumed.\n{as_printed(expected.opening())}You discard"
    )
    expect printed.contains("lay, splice, try, hint or discard?") and printed.contains(fools_last)
  })
}

test "lays can be taken back after resuming, and stay taken back" with scenarios {
  var expected = Match(9, :fool, 1)
  _ = expected.respond("draw")
  scenarios.run(main.main, autostart: false, () => {
    _ = run_command("--seed 9 --save g", input: "draw\nlay b c\nlay c d\n")
    expect run_command("--save g", input: "undo\n").stdout.contains("You take back dance 2: ")
    expect run_command("--save g", input: "u\n").stdout.contains("You take back dance 1: ")
    expect run_command("--save g", input: "undo\n").stdout
      .contains("{as_printed(expected.opening())}There's no lay to take back.\n")
  })
}

test "undo gives the ending its place back after resuming" with scenarios {
  scenarios.run(main.main, autostart: false, () => {
    _ = run_command("--seed 1236 --save g", input: "draw\nlay a e h\nlay e f\nquit\n")
    expect run_command("--save g", input: "undo\nx c\n").stdout
      .contains("The Fool discards Second Corners/2.")
  })
}

test "undo gives the ending its place back in a save from an earlier release" with scenarios {
  scenarios.run(main.main, autostart: false, () => {
    write_file("g", old_saves.with_restorable_ending())
    expect run_command("--save g", input: "undo\nx c\n").stdout
      .contains("The Fool discards Second Corners/2.")
  })
}

test "an older save's lays stand, and it's only rewritten by a line that changes it"
    with scenarios {
  scenarios.run(main.main, autostart: false, () => {
    write_file("g", old_saves.before_undo())
    printed = run_command("--save g", input: "look\nundo\n").stdout
    expect printed.contains("You have 1 bar") and printed.contains("There's no lay to take back.")
    expect read_file_bytes("g") == old_saves.before_undo()

    _ = run_command("--save g", input: "lay c d\n")
    expect run_command("--save g", input: "undo\n").stdout.contains("You take back dance 2: ")
  })
}

test "an ending that had lapsed in an older save stays lapsed when its lay is taken back"
    with scenarios {
  scenarios.run(main.main, autostart: false, () => {
    write_file("g", old_saves.with_lapsed_ending())
    printed = run_command("--save g", input: "undo\nx c\n").stdout
    expect printed.contains("You take back dance 1: Circle Left/3, Circle Right/1\n")
    expect printed.contains("The Fool discards Circle Right/2.")
  })
}

test "a match that's left after every line gets the same replies" with scenarios {
  set_time_limit(120s)
  scenarios.run(main.main, autostart: false, () => {
    expect run_command("--seed 1 --deals 3 --save m").exit_code == 0
    var unbroken = Match(1, :fool, 3), waiting: List<Text> = ["score", "next"]
    while not unbroken.is_over() {
      if waiting.is_empty() {
        waiting = if unbroken.view().phase == :over {
          ["draw", "x z", "hint", "next", "score"]
        } else {
          ["hint", players.following(unbroken.respond("hint").lines[0])]
        }
      }

      line = waiting.remove(0)
      var expected = unbroken.opening()
      expected.append(unbroken.respond(line).lines)
      if not unbroken.is_over() { expected.append(unbroken.respond("quit").lines) }
      expect run_command("--save m", input: "{line}\nquit\n")
        == CommandResult { stdout: "DANCE THEM HOME (seed 1)\nResumed.\n{as_printed(expected)}" }
    }

    finished = read_file_bytes("m")
    again = run_command("--save m", input: "next\n")
    expect again.exit_code == 0 and read_file_bytes("m") == finished
    expect again.stdout.lines()[1..3] == ["Resumed.", "Deal 3 of 3. You lead."]
    expect again.stdout.lines().last_items(6) == [
      "You win by 3 bars!",
      "Deal 1: you 6, the Fool 16.",
      "Deal 2: you 14, the Fool 11.",
      "Deal 3: you 13, the Fool 10.",
      "Match: you 33, the Fool 37, after 3 of 3 deals.",
      "The Fool wins the match by 4 bars.",
    ]
  })
}

test "a finished game shows its final table again, and answers no line" with scenarios {
  scenarios.run(main.main, autostart: false, () => {
    played = run_command("--seed 1 --rival squire --save g", input: "draw\nx a\n".repeat(29))
    (_, some(final_table)) = played.stdout.cut_text("=== The music stops.") else panic("it ends")
    expect final_table.ends_with("\nThe Squire wins by 27 bars.\n")

    finished = read_file_bytes("g")
    expect run_command("--save g", input: "help\ndraw\n") == CommandResult {
      stdout: "DANCE THEM HOME (seed 1)\nResumed.\n\n=== The music stops.{final_table}",
    }

    expect read_file_bytes("g") == finished
  })
}

test "the file supplies the seed, the rival and the number of deals" with scenarios {
  scenarios.run(main.main, autostart: false, () => {
    expect run_command("--seed 5 --rival squire --deals 2 --save s").exit_code == 0
    saved = read_file_bytes("s")
    for options in ["", "--seed 5", "--rival squire --deals 2"] {
      ran = run_command("--save s {options}")
      expect ran.exit_code == 0 and ran.stdout.contains("the Squire has 0")
      expect ran.stdout.starts_with("DANCE THEM HOME (seed 5)\nResumed.\nDeal 1 of 2. You lead.\n")
    }

    for (option, given, kept) in [
      ("rival", "fool", "squire"),
      ("seed", "6", "5"),
      ("deals", "1", "2"),
    ] {
      expect run_command("--save s --{option} {given}", input: "draw\n") == CommandResult {
        exit_code: 2,
        stderr: "dance-them-home: s: its game has --{option} {kept}\n",
      }
    }

    expect read_file_bytes("s") == saved
  })
}

test "a file that isn't a whole save is refused, and left as it was" with scenarios {
  scenarios.run(main.main, autostart: false, () => {
    _ = run_command("--seed 5 --rival squire --deals 2 --save s")
    saved = read_file_bytes("s") else panic("it's saved from the start")
    var changed = copy saved
    changed[saved.size / 2] ^= 1
    notes = ["milk", "milk, eggs\n"].map(note => copy note.bytes)
    for contents in [List<u8>(), copy saved[..saved.size / 2], changed] + notes {
      write_file("bad", contents)
      expect run_command("--save bad", input: "draw\n") == CommandResult {
        exit_code: 1,
        stderr: "dance-them-home: bad: it's damaged, or isn't a saved game\n",
      }

      expect read_file_bytes("bad") == contents
    }
  })
}

test "a file that can't be read or made is refused before any hand is shown" with scenarios {
  scenarios.run(main.main, autostart: false, () => {
    expect is_refusal(run_command("--save nowhere/g"), 1, "nowhere/g")

    _ = run_command("--save g")
    scenarios.main_host().edit_disk(disk => { disk.denied = ["g"] })
    expect is_refusal(run_command("--save g"), 1, "g")
  })
}

test "if saving fails, the line gets no reply, and the last good save stands" with scenarios {
  scenarios.run(main.main, autostart: false, () => {
    running = scenarios.start_command("--seed 1 --save g")
    running.type_text("draw\n")
    scenarios.wait_for(5s, () => running.stdout().contains("You draw"))
    saved = read_file_bytes("g")
    scenarios.set_disk_fault(each(scenarios.DiskFault.full, scenarios.DiskFault.error))

    // A hint changes nothing, so it needs no save.
    running.type_text("hint\nx a\nlook\n")
    expect running.wait_for_exit(5s) == 1 and running.stderr().contains(": g: can't save: ")
    expect running.stdout().lines().last() is some(last) and last.starts_with("Hint: ")
    scenarios.set_disk_fault(:ok)
    expect read_file_bytes("g") == saved
  })
}

test "a kill, a power cut or a failing disk leaves the old save or the new" with scenarios {
  is_new = each(true, false)
  scenarios.run(main.main, autostart: false, () => {
    if not is_new { _ = run_command("--seed 1 --save g") }
    scenarios.check_all_or_nothing("--seed 1 --save g", input: if is_new { "" } else { "draw\n" })
  })
}

test "a game that was left open can't overwrite later play" with scenarios {
  scenarios.run(main.main, autostart: false, () => {
    stale = scenarios.start_command("--seed 1 --save g")
    scenarios.wait_for(5s, () => stale.stdout().contains("Your hand:"))
    _ = run_command("--save g", input: "draw\nlay c e f\n")
    saved = read_file_bytes("g")

    stale.type_text("take\n")
    expect stale.wait_for_exit(5s) == 1 and stale.stderr().contains(": g: can't save: ")
    expect not stale.stdout().contains("You take") and read_file_bytes("g") == saved
  })
}

test "of two runs that move at once, just the one that replies is kept" with scenarios {
  scenarios.run(main.main, autostart: false, () => {
    _ = run_command("--seed 1 --save g")
    (drawer, taker) = (scenarios.start_command("--save g"), scenarios.start_command("--save g"))
    scenarios.wait_for(5s, () => [drawer, taker].all(run => run.stdout().contains("Your hand:")))
    drawer.type_text("draw\nquit\n")
    taker.type_text("take\nquit\n")
    codes = [drawer, taker].map(run => run.wait_for_exit(5s) else panic("it ends"))
    expect codes.sorted() == [0, 1]

    var expected = Match(1, :fool, 1)
    _ = expected.respond(if codes[0] == 0 { "draw" } else { "take" })
    expect run_command("--save g").stdout.contains(as_printed(expected.opening()))
  })
}
