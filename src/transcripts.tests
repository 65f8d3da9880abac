// Runs the real main on a simulated machine, and reads what it prints.
import server/scenarios { run_command }
import ./main

pub const holds_back = "The Fool eyes you, and holds a card back."

pub fn transcript(arguments: Str, input: Str) -> Text {
  var printed = ""
  scenarios.run(main.main, autostart: false, () => {
    ran = run_command(arguments, input: input)
    expect ran.exit_code == 0 and ran.stderr == ""
    printed = ran.stdout
  })

  printed
}

// The reply to the last line that's typed in a single game.
pub fn last_reply(arguments: Str, typed: [Str]) -> List<Text> {
  earlier = until_input_ends(arguments, typed[..typed.size - 1])
  copy until_input_ends(arguments, typed)[earlier.size..]
}

// The end of input quits a game that's under way, and this leaves out the reply to that.
fn until_input_ends(arguments: Str, typed: [Str]) -> List<Text> {
  printed = transcript(arguments, typed.map(line => "{line}\n").join(""))
  var lines = printed.lines().map(line => "{line}")
  if lines[lines.size - 1].starts_with("You hang up your bells.") { _ = lines.pop() }
  lines
}
