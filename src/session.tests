import ./cards { faces }
import ./matches { reply_to }
import ./onlooker { is_rejection }
import ./players { after_typing }

// These three let other test files look behind the table.
pub fn game_of(session: Session) -> Game { session.game }

pub fn computer_of(session: Session) -> Computer { session.computer }

// The ending that's remembered once these moves have been made, or rejected.
pub fn ending_after(take session: Session, moves: [Move]) -> Ending? {
  for move in moves {
    session.play_watched(move) catch NotADance(_) {}
  }

  session.computer.tells.ending
}

// Follows a hint, which has to be a move that's accepted.
fn take_hint(edit session: Session) -> List<Text> {
  before = session.game
  reply = reply_to(edit session, players.by_hints(session))
  expect session.game != before
  reply
}

test "the computer can lead, and its first turn is told" {
  var session = Session(2, :fool, :computer)
  expect session.computer_turn() == [
    "The Fool takes Circle Left/2.",
    "The Fool dances them home in 1 bar: Circle Right/2, Circle Left/2",
    "The Fool discards Circle Left/1.",
  ]
  expect session.view().hand == Session(2, :fool).view().hand
  expect session.look().last() == "draw (55 in the stock) or take (Circle Left/1)?"
  expect session.computer_turn() == []
}

test "you're warned of a last turn when it's the computer who will empty the stock" {
  var session = Session(5, :fool)
  while session.view().stock_size > 11 { _ = take_hint(edit session) }
  expect session.view().phase == :drawing
  expect session.look().has("The music is ending. This could be your last turn.")

  _ = take_hint(edit session)
  while session.view().phase == :playing { _ = take_hint(edit session) }
  expect session.is_finished()
}

test "the computer sees a rejected meld, but not a rehearsal" {
  var session = after_typing(1, ["draw", "try a b"])
  expect session.computer.tells.held == []

  _ = reply_to(edit session, "lay a b")
  expect session.computer.tells.held == faces(session.view().hand[..2])
}

test "the computer can't tell which of two look-alikes was discarded" {
  var first = Session(194, each(Level.all))
  _ = reply_to(edit first, "take")
  expect first.view().hand[0].title() == first.view().hand[7].title()

  var second = copy first
  expect reply_to(edit first, "discard a") == reply_to(edit second, "discard h")
  expect first.computer == second.computer
}

test "a refused move says why, changes nothing and shows the computer nothing" {
  (typed, line, reason) = each(
    ("look", "lay a b", "First draw, or take the discard."),
    ("look", "discard a", "First draw, or take the discard."),
    ("draw", "take", "You've drawn already. Discard to end your turn."),
    ("draw", "lay a b a", "A card can only be danced once."),
    ("draw\nlay c e f", "splice 1 a0", "That dance is yours already."),
  )
  var session = after_typing(1, typed.lines())
  before = session
  expect reply_to(edit session, line) == [reason]
  expect session == before
}

test "the top discard can be tried before it's taken" {
  var session = Session(1, :fool)
  expect reply_to(edit session, "try h")[0].ends_with("> Circle Left/3")
  expect session.game == Game.deal(1)
}

test "rehearsing a splice warns if the dance is your own" {
  var session = after_typing(1, ["draw", "lay c e f"])
  expect reply_to(edit session, "try 1 a0").last() == "That dance is yours already."
}

test "a rejected meld whose ending nobody could play counts as one without an ending" {
  (seed, earlier, line) =
    each((24, "lay a b d c f g h", "lay abcdefgh"), (147, "lay d", "lay d e h"))
  var session = after_typing(seed, ["draw", earlier])
  expect session.computer.tells.ending is not none
  expect is_rejection(reply_to(edit session, line)) and session.computer.tells.ending is none
}

type Small = Int where 0 <= it <= 8

type Step =
  | hinted
  | draw
  | pick_up
  | lay(List<Small>)
  | splice(Small, List<(Small, Small)>)
  | discard(Small)

fn take_step(edit session: Session, step: Step) -> List<Text> {
  reply_to(edit session, match step {
    :hinted => return take_hint(edit session)
    :draw => "draw"
    :pick_up => "take"
    :lay(held) => "lay " + held.map(at => "{show.letter(at)}").join(" ")
    :splice(number, parts) =>
      "splice {number} " + parts.map(((at, gap)) => "{show.letter(at)}{gap}").join(" ")
    :discard(at) => "discard {show.letter(at)}"
  })
}

test "whatever is typed, the cards that the computer has seen are in the human's hand" (
  seed: Int,
  steps: List<Step>,
) {
  var session = Session(seed, :fool)
  for step in steps {
    if session.is_finished() { return }
    expect not take_step(edit session, step).is_empty()
    (held, hand) = (session.computer.tells.held, faces(session.view().hand))
    expect held.all(
      face => held.count(other => other == face) <= hand.count(other => other == face)
    )
  }
}
