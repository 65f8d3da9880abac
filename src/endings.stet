// The ending of a meld is the card that would make it legal if it came last. The human is told it,
// and the computer remembers it, so it's worked out from faces, which both can see.
import ./cards { Card, Face, copies, faces }
import ./dances { Dance, dances_home, place_after }
import ./figures { Dancer }
import ./game { hand_size }
import ./search
import ./splices { is_splice, is_woven_into }

const copies_in_deck = 3
const largest_hand = hand_size + 1  // after the draw

pub fn of_lay(run: [Card]) -> Face? {
  claim if result is some(face) {
    any last: Card { last.face() == face and ends_lay(run, last) }
  }

  claim if has_no_repeats(run) {
    every last: Card {
      if ends_lay(run, last) { result == last.face() }
    }
  }

  proof finisher_brings_home(run)
  ending = playable_finisher(faces(run), run.size)
  prove if ending is some(face) { ends_lay(run, spare_copy(run, face)) }
  ending
}

// This is for an unfinished dance of the rival's.
pub fn of_splice(dance: Dance, woven: [Card]) -> Face? {
  claim if is_woven_into(dance, woven) and result is some(face) {
    any last: Card { last.face() == face and ends_splice(dance, woven, last) }
  }

  claim if is_woven_into(dance, woven) and has_no_repeats(woven) {
    every last: Card {
      if ends_splice(dance, woven, last) { result == last.face() }
    }
  }

  added = splices.added(dance, woven)
  proof finisher_brings_home(woven)
  proof finisher_brings_home(added)
  proof last_card_is_added(dance, woven, added)
  ending = stealer(faces(woven), faces(added))
  prove if ending is some(face) { copies(woven, face) < 3 and added.size < 8 }
  prove if ending is some(face) { not dances_home(added + [spare_copy(woven, face)]) }

  prove every last: Card {
    if copies(woven, last.face()) < 3
        and added.size < 8
        and dances_home(woven + [last])
        and not dances_home(added + [last]) {
      ending == last.face()
    }
  }

  prove if is_woven_into(dance, woven) and ending is some(face) {
    ends_splice(dance, woven, spare_copy(woven, face))
  }

  ending
}

// `last` is another card of the deck, and a hand of eight could end a legal meld with it.
spec fn ends_lay(run: [Card], last: Card) -> Bool {
  longer = run + [last]
  not run.has(last) and longer.size <= 8 and dances_home(longer)
}

spec fn ends_splice(dance: Dance, woven: [Card], last: Card) -> Bool {
  longer = woven + [last]
  not woven.has(last)
    and longer.filter(card => not dance.cards.has(card)).size <= 8
    and is_splice(dance, longer)
}

spec fn has_no_repeats(run: [Card]) -> Bool {
  every card: Card { run.count_of(card) <= 1 }
}

// Coming home isn't enough for a splice, since the added cards can't be a dance by themselves.
fn stealer(woven: [Face], added: [Face]) -> Face? {
  face = try playable_finisher(woven, added.size)
  if finisher(added) == face { none } else { face }
}

// The deck has to have a copy that isn't in the run, and the hand has to have room for it.
fn playable_finisher(run: [Face], from_hand: Size) -> Face? {
  face = try finisher(run)
  is_used_up = run.count(each => each == face) >= copies_in_deck
  if is_used_up or from_hand >= largest_hand { none } else { face }
}

fn finisher(run: [Face]) -> Face? { search.finisher(run.map(face => face.first_copy()))?.face() }

// The finisher of a run's faces is that of its cards, whichever copies they are.
proof fn finisher_brings_home(run: [Card]) {
  claim if faces(run) returns seen and finisher(seen) returns found {
    every last: Card { dances_home(run + [last]) == (found == last.face()) }
  }

  copies_dance_alike(run, run.map(card => card.face()).map(face => face.first_copy()))
}

proof fn copies_dance_alike(run: [Card], other: [Card]) {
  require run.size == other.size and every at in 0..run.size { run[at].face() == other[at].face() }
  claim run.sum(card => card.hops) == other.sum(card => card.hops)
  claim every dancer: Dancer { place_after(dancer, run) == place_after(dancer, other) }

  if run.size > 0 {
    copies_dance_alike(run[..run.size - 1], other[..run.size - 1])
  }
}

// A copy of a face that isn't in the run, if there is one.
spec fn spare_copy(run: [Card], face: Face) -> Card {
  claim result.face() == face
  claim if copies(run, face) < 3 { not run.has(result) }

  first = face.first_copy()
  second = Card { ..first, copy_number: 2 }
  if not run.has(first) {
    first
  } else if not run.has(second) {
    second
  } else {
    Card { ..first, copy_number: 3 }
  }
}

// A card at the end of a splice is one more from the hand, and leaves the old figures in order.
proof fn last_card_is_added(dance: Dance, woven: [Card], extra: [Card]) {
  require extra == woven.filter(card => not dance.cards.has(card))
  claim every last: Card {
    if is_woven_into(dance, woven) and not woven.has(last) {
      ends_splice(dance, woven, last)
        == (extra.size < 8 and dances_home(woven + [last]) and not dances_home(extra + [last]))
    }
  }
}
