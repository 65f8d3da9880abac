// The ending of a meld is the card that would make it legal if it came last. The human is told it,
// and the computer remembers it, so it's worked out from faces, which both can see.
part endings/lemmas

import ./cards { Card, Face, copies, faces }
import ./dances { Dance, dances_home, place_after }
import ./figures { Dancer }
import ./game { hand_size }
import ./search
import ./splices { is_splice, is_woven_into }

const copies_in_deck = 3
const largest_hand = hand_size + 1  // after the draw

// The one face that would bring a run home on the bar, whether or not anyone could play it.
fn homeward_face(run: [Face]) -> Face? {
  search.finisher(run.map(face => face.first_copy()))?.face()
}

// The deck has to have a copy that isn't in the run, and the hand has to have room for it.
fn playable_face(run: [Face], from_hand: Size) -> Face? {
  face = try homeward_face(run)
  is_used_up = run.count(each => each == face) >= copies_in_deck
  if is_used_up or from_hand >= largest_hand { none } else { face }
}

// Coming home isn't enough for a splice, since the added cards can't be a dance by themselves.
fn stealing_face(woven: [Face], added: [Face]) -> Face? {
  face = try playable_face(woven, added.size)
  if homeward_face(added) == face { none } else { face }
}

pub fn of_lay(run: [Card]) -> Face? {
  claim if result is some(face) {
    any last: Card { last.face() == face and ends_lay(run, last) }
  }

  claim if has_no_repeats(run) {
    every last: Card {
      if ends_lay(run, last) { result == last.face() }
    }
  }

  proof lay_ending_is_exact(run)
  playable_face(faces(run), run.size)
}

// This is for an unfinished dance of the rival's.
pub fn of_splice(dance: Dance, woven: [Card]) -> Face? {
  claim if is_woven_into(dance, woven) and result is some(face) {
    any last: Card { last.face() == face and ends_splice(dance, woven, last) }
  }

  claim if is_woven_into(dance, woven) and has_no_repeats(woven) {
    every last: Card {
      if ends_splice(dance, woven, last) { result == last.face() }
    }
  }

  added = splices.added(dance, woven)
  proof splice_ending_is_exact(dance, woven, added)
  stealing_face(faces(woven), faces(added))
}

// `last` is another card of the deck, and a hand of eight could end a legal meld with it.
spec fn ends_lay(run: [Card], last: Card) -> Bool {
  longer = run + [last]
  not run.has(last) and longer.size <= 8 and dances_home(longer)
}

spec fn ends_splice(dance: Dance, woven: [Card], last: Card) -> Bool {
  longer = woven + [last]
  not woven.has(last)
    and longer.filter(card => not dance.cards.has(card)).size <= 8
    and is_splice(dance, longer)
}

spec fn has_no_repeats(run: [Card]) -> Bool {
  every card: Card { run.count_of(card) <= 1 }
}
