// What the human seems to need, judging only by what they've done in the open.
import ./cards { Card }
import ./figures { Figure }
import ./game { Meld, Move }
import ./search { Reach }

// From the safest discard to the most dangerous.
pub type Need = unknown | collects_figure | completes_play

pub type Tells {
  // Cards that were seen in the human's hand, and haven't left it.
  pub readonly held: List<Card>,
  // Figures that they picked up, and haven't since discarded or passed over.
  collected: Set<Figure>,
}

// How far a person is expected to see.
const human_reach = Reach { lay: 5, splice: 3 }

pub fn Tells.new() -> Tells { Tells { held: [], collected: Set() } }

// `top_discard` is from before the move.
pub fn Tells.note_move(edit self, move: Move, top_discard: Card?) {
  match move {
    :draw => if top_discard is some(card) { _ = @collected.swap_remove(card.figure) }
    :pick_up => {
      card = top_discard else panic("a card was picked up")
      @held.push(card)
      @collected.add(card.figure)
    }
    :lay(run) | :splice(_, run) => @held.retain(card => not run.has(card))
    :discard(thrown) => {
      @held.retain(card => card != thrown)
      _ = @collected.swap_remove(thrown.figure)
    }
  }
}

// A rejected meld was on show before it went back to the hand.
pub fn Tells.note_rejected(edit self, run: [Card], melds: [Meld]) {
  for card in run {
    if not melds.any(meld => meld.dance.cards.has(card)) { @held.push_unique(card) }
  }
}

pub fn Tells.need(self, card: Card, melds: [Meld]) -> Need {
  plays = search.plays(@held + [card], :human, melds, human_reach)
  if plays.any(play => play.from_hand.has(card)) { return :completes_play }
  if @collected.has(card.figure) { :collects_figure } else { :unknown }
}
