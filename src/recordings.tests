// Plays a whole game with a scripted human, and records each line for a test to check.
import random
import ./commands
import ./computer { Level }
import ./game { Move, Player }
import ./matches { reply_to }
import ./onlooker { is_rejection }
import ./players
import ./session { Session, game_of }

pub type Style = by_hints | clumsy | hasty | dithering | near_missing

// One typed line, and what came of it.
pub data Exchange {
  before: Session,
  line: Text,
  reply: List<Text>,
  after: Session,
  move: Move?,  // if the line was a move that was accepted, or a meld that was rejected
}

pub fn Exchange.was_rejected(self) -> Bool { is_rejection(@reply) }

// The seed chooses both the cards and the player's whims.
pub fn whole_game(
  seed: Int,
  style: Style,
  leader: Player = :human,
  level: Level = :fool,
) -> List<Exchange> {
  var session = Session(seed, level, leader), rng = random.new(seed), exchanges = List<Exchange>()
  _ = session.computer_turn()
  while not session.is_finished() {
    before = session
    line = next_line(style, before, edit rng)
    reply = reply_to(edit session, line)
    was_move = game_of(session) != game_of(before) or is_rejection(reply)
    move: Move? = if was_move { move_in(line, before) } else { none }
    exchanges.push(Exchange { before, line, reply, after: session, move })
  }

  exchanges
}

fn next_line(style: Style, session: Session, edit rng: random.Rng) -> Text {
  match style {
    :by_hints => players.by_hints(session)
    :clumsy => players.clumsy(session.view(), edit rng)
    :hasty => players.hasty(session.view(), edit rng)
    :dithering => players.dithering(session.view(), edit rng)
    :near_missing => players.near_missing(session, edit rng)
  }
}

pub fn move_in(line: Str, session: Session) -> Move {
  :for_deal(:move(move)) =
    commands.parse(line, session.view()) else panic("only a move changes the game")
  move
}
