import random
import ./players { play_by_hints }

// Types a line into one deal, by way of the single game that has it on the table.
pub fn reply_to(edit deal: Session, line: Str) -> List<Text> {
  var single = Match { seed: 0, deals: 1, earlier: [], deal }
  reply = single.respond(line)
  deal = single.deal
  reply.lines
}

test "a deal ends with its verdict, the sheet and a prompt, and look shows them again" {
  var playing = Match(1, :fool, 3)
  expect playing.opening() == ["Deal 1 of 3. You lead."] + Session(1, :fool).look()
  expect playing.respond("score").lines == ["Match: you 0, the Fool 0, after 0 of 3 deals."]
  expect playing.respond("next").lines == ["Finish this deal first."]

  reply = play_by_hints(edit playing)
  expect reply.last_items(4) == [
    "The Fool wins by 10 bars.",
    "Deal 1: you 6, the Fool 16.",
    "Match: you 6, the Fool 16, after 1 of 3 deals.",
    "next or quit?",
  ]

  shown = playing.respond("look").lines
  expect shown[1].starts_with("=== The music stops.") and reply.last_items(shown.size) == shown
  expect not playing.is_over()
}

test "between deals, no move, try or hint is heard, however it's mistyped" {
  var playing = Match(1, :fool, 3)
  _ = play_by_hints(edit playing)
  before = playing
  for line in [
    "draw", "t", "x z", "x a", "x", "lay a b", "lay aa", "l", "s 99 a0", "s 1 a", "hint",
  ] {
    expect playing.respond(line).lines == ["This deal is over. Type next."]
  }

  for line in ["try", "try a", "try 1 a0", "try z"] {
    expect playing.respond(line).lines == ["This deal is over. Type next."]
  }

  for line in ["caper", "help", "rules"] {
    var single = Session(1, :fool)
    expect playing.respond(line).lines == reply_to(edit single, line)
  }

  expect playing == before
}

test "the rival leads the second deal, which has the cards of the next seed" {
  var playing = Match(1, :fool, 3)
  _ = play_by_hints(edit playing)
  expect playing.respond(each("next", "n")).lines
    == [
      "Deal 2 of 3. The Fool leads.",
      "The Fool takes Circle Left/2.",
      "The Fool dances them home in 1 bar: Circle Right/2, Circle Left/2",
      "The Fool discards Circle Left/1.",
    ] + playing.respond("look").lines
  expect playing.deal.view().hand == Session(2, :fool).view().hand
  expect playing.respond("look").lines.last() == "draw (55 in the stock) or take (Circle Left/1)?"

  sheet: List<Text> = [
    "Deal 1: you 6, the Fool 16.",
    "Match: you 6, the Fool 16, after 1 of 3 deals.",
  ]
  expect playing.respond("score").lines == sheet
  expect playing.respond("quit").lines
    == ["You hang up your bells. You have 0 bars and the Fool has 1."] + sheet
}

test "two deals of three can be won, and the match lost" {
  var playing = Match(1, :fool, 3)
  for _ in 0..2 {
    _ = play_by_hints(edit playing)
    _ = playing.respond("next")
  }

  expect playing.deal == Session(3, :fool)
  expect play_by_hints(edit playing).last_items(6) == [
    "You win by 3 bars!",
    "Deal 1: you 6, the Fool 16.",
    "Deal 2: you 14, the Fool 11.",
    "Deal 3: you 13, the Fool 10.",
    "Match: you 33, the Fool 37, after 3 of 3 deals.",
    "The Fool wins the match by 4 bars.",
  ]
  expect playing.is_over()
}

test "a match can be a tie" {
  var playing = Match(15, :fool, 2)
  _ = play_by_hints(edit playing)
  _ = playing.respond("next")
  expect play_by_hints(edit playing).last_items(4) == [
    "Deal 1: you 14, the Fool 11.",
    "Deal 2: you 10, the Fool 13.",
    "Match: you 24, the Fool 24, after 2 of 2 deals.",
    "The match is a tie.",
  ]
}

test "a single game has no score or next" {
  var playing = Match(1, :fool, 1)
  expect playing.opening() == Session(1, :fool).look()
  expect playing.respond(each("score", "next", "n")).lines
    == ["I don't know that command. Type help for a list."]
  expect play_by_hints(edit playing).last() == "The Fool wins by 10 bars."
  expect playing.is_over()
}

test "the lines that end the program are quit and q, however they're spaced" {
  line = each("", " ", ",", "\t", "\r", "x ") + each("q", "QUIT", "qu", "") + each("", ", ", " q")
  var playing = Match(1, :fool, each(1, 2))
  reply = playing.respond(line)
  expect reply.has_quit == (line.lower_ascii().replace(",", " ").trim() is "quit" | "q")
  expect reply.has_quit == reply.lines[0].starts_with("You hang up your bells.")
}

// The human's bars and the rival's, as the final table gives them.
fn printed_bars(reply: [Text]) -> (Int, Int) {
  heading = reply.first_where(said => said.starts_with("=== The music stops."))
    else panic("the deal is over")
  [yours, theirs] = heading.replace(".", "").words().filter_map(word => word.to_int())
    else panic("it has two numbers")
  (yours, theirs)
}

test "each deal of a long match plays as it would alone, and is counted once" {
  set_time_limit(120s)
  (seed, level, deals) = each((-3, Level.fool, 12), (40, Level.squire, 3))
  var playing = Match(seed, level, deals), rng = random.new(seed)
  var deal_lines = List<Text>(), yours = 0, theirs = 0
  for number in 1..=deals {
    var alone = Session(seed + number - 1, level, if number % 2 == 0 { :computer } else { :human })
    first_turn = alone.computer_turn()
    if number > 1 {
      expect playing.respond("next").lines[1..] == first_turn + alone.look()
    }

    expect playing.deal == alone

    while not alone.is_finished() {
      expect playing.respond("next").lines == ["Finish this deal first."]
      expect playing.respond("score").lines[..number - 1] == deal_lines
      line = players.clumsy(alone.view(), edit rng)
      expect playing.respond(line).lines.starts_with(reply_to(edit alone, line))
    }

    bars = printed_bars(alone.look())
    (yours, theirs) = (yours + bars.0, theirs + bars.1)
    deal_lines.push("Deal {number}: you {bars.0}, the {level.title} {bars.1}.")
    total = "Match: you {yours}, the {level.title} {theirs}, after {number} of {deals} deals."
    for line in ["look", "x a", "look"] { _ = playing.respond(line) }
    expect playing.respond("score").lines == deal_lines + [total]
    expect playing.is_over() == (number == deals)
  }
}

test "between deals undo is too late, and the next deal has nothing to take back" {
  var playing = Match(1, :fool, 2)
  while playing.view().phase != :over {
    for line in ["draw", "x a"] { _ = playing.respond(line) }
  }

  expect playing.respond(each("undo", "u")).lines == ["This deal is over. Type next."]
  expect playing.respond("undo 2").lines == ["I don't know that command. Type help for a list."]
  _ = playing.respond("next")
  before = playing
  expect playing.respond("undo").lines == ["There's no lay to take back."]
  expect playing == before
}

test "in a match, score and next don't get in the way of undo" {
  var playing = Match(4, :fool, 2)
  for line in ["draw", "lay e h", "score", "next"] { _ = playing.respond(line) }
  expect playing.respond("undo").lines[0] == "You take back dance 1: Circle Right/1, Circle Left/3"
}
