// The proof that an ending is named just when some hand could play it. No game runs this code.
part of endings

// A spare copy of the face ends the lay, and no card with another face does.
proof fn lay_ending_is_exact(run: [Card]) {
  claim if playable_face(faces(run), run.size) returns some(face) {
    ends_lay(run, spare_copy(run, face))
  }

  claim if has_no_repeats(run) and playable_face(faces(run), run.size) returns ending {
    every last: Card {
      if ends_lay(run, last) { ending == last.face() }
    }
  }

  homeward_face_is_exact(run)
}

// The same goes for a splice. The code and the rules of splicing are each reduced to the same facts
// about the whole run and the added cards.
proof fn splice_ending_is_exact(dance: Dance, woven: [Card], added: [Card]) {
  require added == woven.filter(card => not dance.cards.has(card))
  claim if is_woven_into(dance, woven)
      and stealing_face(faces(woven), faces(added)) returns some(face) {
    ends_splice(dance, woven, spare_copy(woven, face))
  }

  claim if is_woven_into(dance, woven)
      and has_no_repeats(woven)
      and stealing_face(faces(woven), faces(added)) returns ending {
    every last: Card {
      if ends_splice(dance, woven, last) { ending == last.face() }
    }
  }

  stealing_face_is_exact(woven, added)     // the code
  last_card_is_added(dance, woven, added)  // the rules
}

// The code only sees faces, and this says what its answer means for the cards.
proof fn stealing_face_is_exact(woven: [Card], added: [Card]) {
  claim if stealing_face(faces(woven), faces(added)) returns ending {
    every last: Card {
      could_be_held = copies(woven, last.face()) < 3 and added.size < 8
      steals = dances_home(woven + [last]) and not dances_home(added + [last])
      (ending == last.face()) == (could_be_held and steals)
    }
  }

  homeward_face_is_exact(woven)
  homeward_face_is_exact(added)
}

// A card brings a run home just when it shows the homeward face, whichever copies they all are.
proof fn homeward_face_is_exact(run: [Card]) {
  claim if homeward_face(faces(run)) returns found {
    every last: Card { dances_home(run + [last]) == (found == last.face()) }
  }

  copies_dance_alike(run, run.map(card => card.face()).map(face => face.first_copy()))
}

// `homeward_face` dances a first copy in place of each card, which changes nothing.
proof fn copies_dance_alike(run: [Card], other: [Card]) {
  require run.size == other.size and every at in 0..run.size { run[at].face() == other[at].face() }
  claim run.sum(card => card.hops) == other.sum(card => card.hops)
  claim every dancer: Dancer { place_after(dancer, run) == place_after(dancer, other) }

  if run.size > 0 {
    copies_dance_alike(run[..run.size - 1], other[..run.size - 1])
  }
}

// A copy of a face that isn't in the run, if there is one. It's the card that the claims ask for.
spec fn spare_copy(run: [Card], face: Face) -> Card {
  claim result.face() == face
  claim if copies(run, face) < 3 { not run.has(result) }

  first = face.first_copy()
  second = Card { ..first, copy_number: 2 }
  if not run.has(first) {
    first
  } else if not run.has(second) {
    second
  } else {
    Card { ..first, copy_number: 3 }
  }
}

// A card at the end of a splice is one more from the hand, and leaves the old figures in order.
proof fn last_card_is_added(dance: Dance, woven: [Card], extra: [Card]) {
  require extra == woven.filter(card => not dance.cards.has(card))
  claim every last: Card {
    if is_woven_into(dance, woven) and not woven.has(last) {
      ends_splice(dance, woven, last)
        == (extra.size < 8 and dances_home(woven + [last]) and not dances_home(extra + [last]))
    }
  }
}
