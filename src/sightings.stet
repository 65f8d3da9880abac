// The human's moves as they look from across the table.
import ./cards { Face, copies, faces, less }
import ./endings
import ./game { Move, View, spent }
import ./splices { is_woven_into }

// This holds Faces and never a Card, so that it can't tell look-alikes apart.
pub type Sighting =
  | drew(passed_over: Face?)
  | took(Face)
  | laid(List<Face>)
  | stole(from_hand: List<Face>, dance: Size)
  | took_back(List<Face>)
  | showed(List<Face>, Ending?)  // in a meld that was rejected
  | discarded(Face)

// The card that the game named to end a rejected meld.
pub data Ending {
  face: Face,
  put_in: List<Face>,  // the meld's cards from the hand
  dance: Size?,        // that it was to be spliced into
}

// `before` is the onlooker's view from before the move.
pub fn accepted(move: Move, before: View) -> Sighting {
  top = before.top_discard?.face()
  match move {
    :draw => :drew(top)
    :pick_up => :took(top else panic("a card was picked up"))
    :lay(_) => :laid(from_hand(move, before))
    :splice(at, _) => :stole(from_hand(move, before), at)
    :take_back => :took_back(faces(before.melds[before.melds.size - 1].dance.cards))
    :discard(card) => :discarded(card.face())
  }
}

pub fn rejected(move: Move, before: View) -> Sighting {
  put_in = from_hand(move, before)
  face = named_ending(move, before) else return :showed(put_in, none)
  :showed(put_in, Ending { face, put_in, dance: target(move) })
}

fn named_ending(move: Move, before: View) -> Face? {
  match move {
    :lay(run) => endings.of_lay(run)
    :splice(at, woven) => endings.of_splice(before.melds[at].dance, woven)
    :draw | :pick_up | :take_back | :discard(_) => none
  }
}

fn target(move: Move) -> Size? {
  if move is :splice(at, _) { at } else { none }
}

fn from_hand(move: Move, before: View) -> List<Face> {
  claim if move is not :splice(at, woven) or is_woven_into(before.melds[at].dance, woven) {
    every face: Face {
      result.count_of(face) == copies(spent(move, before.melds), face)
    }
  }

  match move {
    :draw | :pick_up | :take_back => []
    :lay(run) => faces(run)
    :splice(at, woven) => less(faces(woven), faces(before.melds[at].dance.cards))
    :discard(card) => [card.face()]
  }
}
