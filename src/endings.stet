// The ending of a meld is the card that would make it legal if it came last. The human is told it,
// and the computer remembers it, so it's worked out from faces, which both can see.
import ./cards { Card, Face, faces }
import ./dances { Dance, dances_home }
import ./search
import ./splices { is_splice, is_woven_into }

const copies_in_deck = 3

pub fn of_lay(run: [Card]) -> Face? {
  claim if result is some(face) {
    any last: Card { last.face() == face and ends_lay(run, last) }
  }

  claim if has_no_repeats(run) {
    every last: Card {
      if ends_lay(run, last) { result == last.face() }
    }
  }

  finisher(faces(run))
}

// This is for an unfinished dance of the rival's.
pub fn of_splice(dance: Dance, woven: [Card]) -> Face? {
  claim if is_woven_into(dance, woven) and result is some(face) {
    any last: Card { last.face() == face and ends_splice(dance, woven, last) }
  }

  claim if is_woven_into(dance, woven) and has_no_repeats(woven) {
    every last: Card {
      if ends_splice(dance, woven, last) { result == last.face() }
    }
  }

  stealer(faces(woven), faces(splices.added(dance, woven)))
}

// `last` is another card of the deck, and a hand of eight could make a legal meld that ends with
// it.
spec fn ends_lay(run: [Card], last: Card) -> Bool {
  longer = run + [last]
  not run.has(last) and longer.size <= 8 and dances_home(longer)
}

spec fn ends_splice(dance: Dance, woven: [Card], last: Card) -> Bool {
  longer = woven + [last]
  not woven.has(last)
    and longer.filter(card => not dance.cards.has(card)).size <= 8
    and is_splice(dance, longer)
}

spec fn has_no_repeats(run: [Card]) -> Bool {
  every card: Card { run.count_of(card) <= 1 }
}

// Coming home isn't enough for a splice, since the added cards can't be a dance by themselves.
fn stealer(woven: [Face], added: [Face]) -> Face? {
  face = try finisher(woven)
  is_used_up = woven.count(each => each == face) == copies_in_deck
  if finisher(added) == face or is_used_up { none } else { face }
}

fn finisher(run: [Face]) -> Face? { search.finisher(run.map(face => face.first_copy()))?.face() }
