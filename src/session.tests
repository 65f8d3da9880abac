import ./cards { faces }
import ./game { Meld }
import ./helpers { finished_rounds, run_of }
import ./onlooker { is_rejection }
import ./players

// These three let other test files look behind the table.
pub fn game_of(session: Session) -> Game { session.game }

pub fn computer_of(session: Session) -> Computer { session.computer }

// The ending that's remembered once these moves have been made, or rejected.
pub fn ending_after(take session: Session, moves: [Move]) -> Ending? {
  for move in moves {
    session.play_watched(move) catch NotADance(_) {}
  }

  session.computer.tells.ending
}

// Follows a hint, which has to be a move that's accepted.
fn take_hint(edit session: Session) -> List<Text> {
  before = session.game
  reply = session.respond(players.by_hints(session))
  expect session.game != before
  reply
}

test "the computer can lead, and its first turn is told" {
  var session = Session(2, :fool, :computer)
  expect session.computer_turn() == [
    "The Fool takes Circle Left/2.",
    "The Fool dances them home in 1 bar: Circle Right/2, Circle Left/2",
    "The Fool discards Circle Left/1.",
  ]
  expect session.view().hand == Session(2, :fool).view().hand
  expect session.look().last() == "draw (55 in the stock) or take (Circle Left/1)?"
  expect session.computer_turn() == []
}

test "you're warned of a last turn when it's the computer who will empty the stock" {
  var session = Session(5, :fool)
  while session.view().stock_size > 11 { _ = take_hint(edit session) }
  expect session.view().phase == :drawing
  expect session.look().has("The music is ending. This could be your last turn.")

  _ = take_hint(edit session)
  while session.view().phase == :playing { _ = take_hint(edit session) }
  expect session.is_finished()
}

test "the warning starts once two turns could empty the stock" {
  (phase, stock_size, warnings) = each(
    (game.Phase.drawing, 17, 0),
    (game.Phase.drawing, 16, 1),
    (game.Phase.playing, 16, 0),
    (game.Phase.playing, 15, 1),
    (game.Phase.playing, 0, 1),
  )
  lines = narration.hand_and_prompt(View { ..Game.deal(1).view(:human), phase, stock_size })
  expect lines.count(line => line.ends_with("last turn.")) == warnings
}

test "the computer sees a rejected meld, but not a rehearsal" {
  var session = Session(1, :fool)
  for line in ["draw", "try a b"] { _ = session.respond(line) }
  expect session.computer.tells.held == []

  _ = session.respond("lay a b")
  expect session.computer.tells.held == faces(session.view().hand[..2])
}

test "the computer can't tell which of two look-alikes was discarded" {
  var first = Session(194, each(Level.all))
  _ = first.respond("take")
  expect first.view().hand[0].title() == first.view().hand[7].title()

  var second = copy first
  expect first.respond("discard a") == second.respond("discard h")
  expect first.computer == second.computer
}

test "a refused move says why, changes nothing and shows the computer nothing" {
  (typed, line, reason) = each(
    ("look", "lay a b", "First draw, or take the discard."),
    ("look", "discard a", "First draw, or take the discard."),
    ("draw", "take", "You've drawn already. Discard to end your turn."),
    ("draw", "lay a b a", "A card can only be danced once."),
    ("draw\nlay c e f", "splice 1 a0", "That dance is yours already."),
  )
  var session = Session(1, :fool)
  for earlier in typed.lines() { _ = session.respond(earlier) }

  before = session
  expect session.respond(line) == [reason]
  expect session == before
}

test "the top discard can be tried before it's taken" {
  var session = Session(1, :fool)
  expect session.respond("try h")[0].ends_with("> Circle Left/3")
  expect session.game == Game.deal(1)
}

test "rehearsing a splice warns if its cards are a dance of their own" {
  dance = dances.Dance.of(run_of("cross_over/1 cross_over/3"))
  woven = dance.cards + run_of("middles/1 middles/3")
  lines = narration.splice_rehearsal(Meld { owner: :computer, dance }, woven)
  expect lines[lines.size - 1] == narration.bad_splice(:dance_of_its_own)
}

test "only the rival's unfinished dance of Half Rounds gets the line on why it can't be stolen" {
  (owner, names, last_line) = each(
    (
      game.Player.computer,
      "half_rounds/1 half_rounds/3",
      "A dance of only Half Rounds can't be stolen.",
    ),
    (game.Player.human, "half_rounds/1 half_rounds/3", "That dance is yours already."),
    (game.Player.computer, finished_rounds, "That dance is finished, and can't be stolen."),
  )
  dance = dances.Dance.of(run_of(names))
  woven = dance.cards + run_of("middles/1")
  expect narration.splice_rehearsal(Meld { owner, dance }, woven).last() == last_line
}

test "rehearsing a splice warns if the dance is your own" {
  var session = Session(1, :fool)
  for line in ["draw", "lay c e f"] { _ = session.respond(line) }
  expect session.respond("try 1 a0").last() == "That dance is yours already."
}

const nothing_to_take_back = "There's no lay to take back."

fn after_typing(seed: Int, lines: [Str]) -> Session {
  var session = Session(seed, :fool)
  for line in lines { _ = session.respond(line) }
  session
}

fn expect_nothing_to_take_back(edit session: Session) {
  before = session
  expect session.respond("undo") == [nothing_to_take_back]
  expect session == before
}

fn Session.scores(self) -> (Int, Int) { (@view().score(:human), @view().score(:computer)) }

fn Session.titles(self) -> List<Text> { @view().hand.map(card => card.title()) }

test "undo takes back a hasty pair, and then the finished dance that it spoiled" {
  var session = Session(4, :fool)
  hand_and_prompt = session.respond("draw")[1..]
  expect session.titles() is [_, _, _, _, "Circle Right/1", _, _, "Circle Left/3"]
  expect hand_and_prompt.last() == "lay, splice, try, hint or discard?"

  _ = session.respond("lay e h")
  expect session.respond("undo")
    == ["You take back dance 1: Circle Right/1, Circle Left/3"] + hand_and_prompt
  expect session.respond("look")
    == ["", "=== Your turn. You have 0 bars and the Fool has 0. ==="] + hand_and_prompt

  expect session.respond("lay a c f g b d h")[0].starts_with("You dance them home in 4 bars:")
  expect session.respond("u")
    == [
      "You take back dance 1: Second Corners/3, Cross Over/2, Circle Right/2,",
      "    Circle Right/3, Middles/1, Half Hey/2, Circle Left/3",
    ] + hand_and_prompt
  expect_nothing_to_take_back(edit session)
  expect session.respond("draw") == ["You've drawn already. Discard to end your turn."]
}

test "undo goes back a lay at a time, whatever else was typed" {
  var session = after_typing(9, ["draw", "lay b c", "lay c d", "try a b", "hint", "lay z", "look"])
  expect session.respond("undo")[0] == "You take back dance 2: Half Rounds/2, Half Rounds/2"
  expect session.titles() is [_, _, "Half Rounds/2", "Half Rounds/2", _, _]
  expect session.scores() == (1, 0)

  expect session.respond("undo")[0] == "You take back dance 1: Second Corners/1, Second Corners/3"
  expect session.titles() is [_, "Second Corners/1", "Second Corners/3", _, _, _, _, _]
}

test "undo leaves the rival's dance, and a steal with the lay before it" {
  var session = after_typing(22, ["draw", "x a", "draw"])
  before = session.view()
  _ = session.respond("lay a b")
  expect session.respond("undo")[0] == "You take back dance 2: First Corners/2, First Corners/2"
  expect session.view() == before and before.melds.map(meld => meld.owner) == [:computer]

  for line in ["lay a b", "splice 1 a1 c2"] { _ = session.respond(line) }
  expect_nothing_to_take_back(edit session)
  expect session.view().melds.map(meld => meld.owner) == [:human, :human]
  expect session.scores() == (3, 0)
}

test "a rejected splice is no steal, so undo still takes back the lay before it" {
  var session = after_typing(22, ["draw", "x a", "draw", "lay a b"])
  expect is_rejection(session.respond("splice 1 a1"))
  expect session.respond("undo")[0] == "You take back dance 2: First Corners/2, First Corners/2"
}

test "a lay of your last card stands" {
  var session = after_typing(10, ["draw", "lay a c d f e b g h"])
  expect_nothing_to_take_back(edit session)
  _ = session.respond("draw")
  expect_nothing_to_take_back(edit session)
  expect session.scores() == (4, 2)
}

test "a take stands, and so does a lay once you've discarded" {
  var session = Session(4, :fool)
  expect_nothing_to_take_back(edit session)
  _ = session.respond("take")
  expect_nothing_to_take_back(edit session)
  expect session.titles().last() == "Half Hey/3"
  expect session.respond("undo 2") == ["I don't know that command. Type help for a list."]

  session = after_typing(4, ["draw", "lay e h", "x a"])
  expect_nothing_to_take_back(edit session)
}

type Small = Int where 0 <= it <= 8

type Step =
  | hinted
  | draw
  | pick_up
  | lay(List<Small>)
  | splice(Small, List<(Small, Small)>)
  | discard(Small)

fn take_step(edit session: Session, step: Step) -> List<Text> {
  session.respond(match step {
    :hinted => return take_hint(edit session)
    :draw => "draw"
    :pick_up => "take"
    :lay(held) => "lay " + held.map(at => "{show.letter(at)}").join(" ")
    :splice(number, parts) =>
      "splice {number} " + parts.map(((at, gap)) => "{show.letter(at)}{gap}").join(" ")
    :discard(at) => "discard {show.letter(at)}"
  })
}

test "whatever is typed, the cards that the computer has seen are in the human's hand" (
  seed: Int,
  steps: List<Step>,
) {
  var session = Session(seed, :fool)
  for step in steps {
    if session.is_finished() { return }
    expect not take_step(edit session, step).is_empty()
    (held, hand) = (session.computer.tells.held, faces(session.view().hand))
    expect held.all(
      face => held.count(other => other == face) <= hand.count(other => other == face)
    )
  }
}

test "undo doesn't make the computer forget a meld that was rejected after the lay" {
  var session = after_typing(9, ["draw", "lay b c", "lay a e"])
  seen = session.computer.tells
  _ = session.respond("undo")
  expect session.computer.tells.held == seen.held + faces(session.view().hand[1..3])
  expect seen.held.size == 2 and session.computer.tells.ending == seen.ending
}

test "an ending that lapsed with a lay comes back when the lay is taken back" {
  var session = after_typing(9, ["draw", "lay b"])
  named = session.computer.tells.ending
  _ = session.respond("lay b c")
  expect named is not none and session.computer.tells.ending is none

  _ = session.respond("undo")
  expect session.computer.tells.ending == named
}

test "a rejected meld whose ending nobody could play counts as one without an ending" {
  (seed, earlier, line) =
    each((24, "lay a b d c f g h", "lay abcdefgh"), (147, "lay d", "lay d e h"))
  var session = after_typing(seed, ["draw", earlier])
  expect session.computer.tells.ending is not none
  expect is_rejection(session.respond(line)) and session.computer.tells.ending is none
}
