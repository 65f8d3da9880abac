import cli
import io
import ./computer { Level }
import ./help
import ./matches { DealCount, Match, has_enough_seeds }
import ./save_file { SaveError, SaveFile }

// Dance Them Home: a card game of morris figures, against the computer.
data Options {
  rival: Level?,      // who to play, from easiest to hardest (default: fool)
  seed: Int?,         // the number of a deal to play again
  deals: DealCount?,  // how many deals to play, as a match (default: 1)
  save: cli.File?,    // keep the game in FILE, or resume the one that's there
} where has_enough_seeds(seed else 0, deals else 1), "--seed is too large for --deals"

Options is cli.Cli {
  rival as "--rival", seed as "--seed N", deals as "--deals N", save as "--save FILE"
}

// An option that differs from the saved game's, as that game would have it.
data Clash { option: Literal, saved: Text }

fn main() -> u8 {
  options = cli.read<Options>("dance-them-home") catch e { return cli.report(e) }
  play(options) catch e {
    return match e {
      Clash(clash) => refuse(2, options, "its game has {clash.option} {clash.saved}")
      SaveError(:not_a_save) => refuse(1, options, "it's damaged, or isn't a saved game")
      SaveError(:unreadable(error)) => refuse(1, options, "can't read it: {error.reason}")
      SaveError(:not_saved(error)) => refuse(1, options, "can't save: {error.reason}")
      io.Error(error) => fail error
    }
  }

  0
}

fn refuse(exit_code: u8, options: Options, reason: LogLine) -> u8 {
  file = options.save else panic("only a save file is refused")
  io.report(exit_code, "dance-them-home: {file}: {reason}")
}

fn play(options: Options) {
  // Replies are only printed by way of the function that saves first.
  claim never uses Console except [sit_down, save_and_show]

  // What it's given to save is the match as the latest line left it.
  claim before save_and_show(kept, _, _) {
    Match.respond never called
      or (last Match.respond(after, _) returned _ and identical(kept, after))
  }

  var file = options.save.map(named => SaveFile.open(named.path()))
  var the_match = sit_down(options, edit file), input = io.stdin()
  while not the_match.is_over() {
    typed = input.read_line()?.utf8_lossy() else "quit"
    reply = the_match.respond(typed)
    save_and_show(the_match, edit file, reply.lines)
    if reply.has_quit { break }
  }
}

// Resumes the saved game, or else starts a new one.
fn sit_down(options: Options, edit file: SaveFile?) -> Match {
  if file?.saved_match() is some(the_match) {
    check_agrees(options, the_match)
    for line in [title(the_match), "Resumed."] + the_match.opening() { Console.print(line) }
    return the_match
  }

  seed = options.seed else Random.below(1_000_000_000)
  the_match = Match(seed, options.rival else :fool, options.deals else 1)
  save_and_show(the_match, edit file, [title(the_match), "", help.welcome] + the_match.opening())
  the_match
}

fn check_agrees(options: Options, the_match: Match) {
  if options.seed is some(seed) and seed != the_match.seed {
    fail Clash { option: "--seed", saved: "{the_match.seed}" }
  }

  if options.rival is some(level) and level != the_match.level() {
    fail Clash { option: "--rival", saved: the_match.level().name }
  }

  if options.deals is some(deals) and deals != the_match.deals {
    fail Clash { option: "--deals", saved: "{the_match.deals}" }
  }
}

fn title(the_match: Match) -> Text { "DANCE THEM HOME (seed {the_match.seed})" }

fn save_and_show(the_match: Match, edit file: SaveFile?, lines: [Text]) {
  claim before Console.print(_) {
    old file is none or any SaveFile.keep(_, kept) returned _ { identical(kept, the_match) }
  }

  if edit file is some(kept) { kept.keep(the_match) }
  for line in lines { Console.print(line) }
}
