import cli
import io
import ./computer { Level }
import ./help
import ./session { Session }

// Dance Them Home: a card game of morris figures, against the computer.
data Options {
  rival: Level = :fool,  // who to play, from easiest to hardest
  seed: Int?,            // the number of a deal to play again
}

Options is cli.Cli { rival as "--rival", seed as "--seed N" }

fn main() -> u8 {
  options = cli.read<Options>("dance-them-home") catch e { return cli.report(e) }
  seed = options.seed else Random.below(1_000_000_000)
  var conversation = Session(seed, options.rival), input = io.stdin()

  Console.print("DANCE THEM HOME (seed {seed})\n\n{help.welcome}")
  for line in conversation.look() { Console.print(line) }
  while not conversation.is_over() {
    typed = input.read_line()?.utf8_lossy() else "quit"
    for line in conversation.respond(typed) { Console.print(line) }
  }

  0
}
