// The human's moves as they look from across the table.
import ./cards { Face, faces, less }
import ./game { Move, View }

// This holds Faces and never a Card, so that it can't tell look-alikes apart.
pub type Sighting =
  | drew(passed_over: Face?)
  | took(Face)
  | played(List<Face>)
  | showed(List<Face>)  // in a meld that was rejected
  | discarded(Face)

// `before` is the onlooker's view from before the move.
pub fn accepted(move: Move, before: View) -> Sighting {
  top = before.top_discard?.face()
  match move {
    :draw => :drew(top)
    :pick_up => :took(top else panic("a card was picked up"))
    :lay(_) | :splice(_, _) => :played(from_hand(move, before))
    :discard(card) => :discarded(card.face())
  }
}

pub fn rejected(move: Move, before: View) -> Sighting { :showed(from_hand(move, before)) }

fn from_hand(move: Move, before: View) -> List<Face> {
  match move {
    :draw | :pick_up => []
    :lay(run) => faces(run)
    :splice(at, woven) => less(faces(woven), faces(before.melds[at].dance.cards))
    :discard(card) => [card.face()]
  }
}
