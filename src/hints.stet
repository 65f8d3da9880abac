// Hints point out the play that takes the fewest cards, and leave the best one to the player.
import ./cards { Card }
import ./game { View }
import ./search { Play, Reach }
import ./show

// If hints saw everything, following them blindly would beat the hardest rival.
const reach = Reach { lay: 3, splice: 2 }

pub fn hint(view: View) -> Text {
  if view.phase == :drawing {
    return if can_use_discard(view) { "Hint: take" } else { "Hint: draw" }
  }

  play = small_plays(view.hand, view).min_by(each => (each.from_hand.size, -each.stolen_bars))
    else return "There's no lay of up to {reach.lay} cards or splice of {reach.splice}. Try more cards, or discard."

  "Hint: {as_typed(play, view.hand)}"
}

fn can_use_discard(view: View) -> Bool {
  card = view.top_discard else return false
  small_plays(view.hand + [card], view).any(play => play.from_hand.has(card))
}

fn small_plays(hand: [Card], view: View) -> List<Play> {
  search.plays(hand, view.player, view.melds, reach)
}

fn as_typed(play: Play, hand: [Card]) -> Text {
  :splice(at, woven) = play.move else {
    letters = play.from_hand.filter_map(card => hand.find(card)).map(held => "{show.letter(held)}")
    return "lay {letters.join(" ")}"
  }

  var typed = "splice {at + 1}", gap = 0
  for card in woven {
    if hand.find(card) is some(held) { typed.add(" {show.letter(held)}{gap}") } else { gap += 1 }
  }

  typed
}
