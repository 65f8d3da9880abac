// The program's options, and how it starts and ends.
import server/scenarios { run_command }
import ./transcripts { transcript }

test "a player who only draws and discards loses to every rival" with scenarios {
  (level, margin) = each((Level.fool, 17), (Level.foreman, 22), (Level.squire, 27))
  lines =
    transcript("--seed 1 --rival {level.name}", "help\nrules\n" + "d\nx a\n".repeat(29)).lines()
  expect lines.last() == "The {level.title} wins by {margin} bars."
  expect lines.filter(line => line.size > 80) == []
}

test "a wrong option exits with 2" with scenarios {
  scenarios.run(main, autostart: false, () => {
    expect run_command("--rival bagman").exit_code == 2
    expect run_command("--seed x").exit_code == 2
    expect run_command("--deals 0").exit_code == 2
    expect run_command("--deals 13").exit_code == 2
    expect run_command("--seed 9223372036854775807 --deals 2").exit_code == 2
    expect run_command("--seed 9223372036854775797 --deals 12").exit_code == 2
  })
}

test "a match can end on the largest seed, and welcomes you once" with scenarios {
  input = ("d\nx a\n".repeat(29) + "n\n").repeat(2)
  printed = transcript("--seed 9223372036854775806 --deals 2", input)
  expect printed.contains("{help.welcome}\nDeal 1 of 2. You lead.\n")
  expect printed.count(help.welcome) == 1
  expect printed.lines().last() is some(last) and last.starts_with("The Fool wins the match by ")
}

test "quitting a match shows the sheet, and ends the program" with scenarios {
  expect transcript("--seed 1 --deals 3", each("", " Q,\nlook\n")).lines().last_items(2) == [
    "You hang up your bells. You have 0 bars and the Fool has 0.",
    "Match: you 0, the Fool 0, after 0 of 3 deals.",
  ]
}

test "one deal plays as a single game" with scenarios {
  input = "score\nnext\nd\nx a\n"
  expect transcript("--seed 1 --deals 1", input) == transcript("--seed 1", input)
}

test "help and rules explain matches and saving" with scenarios {
  printed = transcript("--seed 1", each("help", "rules"))
  expect printed.contains("--deals N") and printed.contains("--save FILE")
}

test "help and rules explain undo" with scenarios {
  expect transcript("--seed 1", each("help", "rules")).contains("take back your latest lay")
}
