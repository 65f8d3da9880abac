import cli
import io
import ./commands
import ./computer { Level }
import ./help
import ./matches { DealCount, Match, has_enough_seeds }

// Dance Them Home: a card game of morris figures, against the computer.
data Options {
  rival: Level = :fool,  // who to play, from easiest to hardest
  seed: Int?,            // the number of a deal to play again
  deals: DealCount = 1,  // how many deals to play, as a match
} where seed is not some(first) or has_enough_seeds(first, deals), "--seed is too large for --deals"

Options is cli.Cli { rival as "--rival", seed as "--seed N", deals as "--deals N" }

fn main() -> u8 {
  options = cli.read<Options>("dance-them-home") catch e { return cli.report(e) }
  seed = options.seed else Random.below(1_000_000_000)
  var conversation = Match(seed, options.rival, options.deals), input = io.stdin()

  Console.print("DANCE THEM HOME (seed {seed})\n\n{help.welcome}")
  for line in conversation.opening() { Console.print(line) }
  while not conversation.is_over() {
    typed = input.read_line()?.utf8_lossy() else "quit"
    for line in conversation.respond(typed) { Console.print(line) }
    if commands.is_quit(typed) { break }
  }

  0
}
