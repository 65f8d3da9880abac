// The ending of a meld is the card that would make it legal if it came last. The human is told it,
// and the computer remembers it, so it's worked out from faces, which both can see.
import ./cards { Card, Face, faces }
import ./dances { Dance }
import ./search
import ./splices

const copies_in_deck = 3

pub fn of_lay(run: [Card]) -> Face? { finisher(faces(run)) }

// This is for an unfinished dance of the rival's.
pub fn of_splice(dance: Dance, woven: [Card]) -> Face? {
  stealer(faces(woven), faces(splices.added(dance, woven)))
}

// Coming home isn't enough for a splice, since the added cards can't be a dance by themselves.
fn stealer(woven: [Face], added: [Face]) -> Face? {
  face = try finisher(woven)
  is_used_up = woven.count(each => each == face) == copies_in_deck
  if finisher(added) == face or is_used_up { none } else { face }
}

fn finisher(run: [Face]) -> Face? { search.finisher(run.map(face => face.first_copy()))?.face() }
