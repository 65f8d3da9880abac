// The computer's choices. It's only ever given a View, so it can't see its rival's hand.
import bytes { Bytes }
import ./cards { Card }
import ./game { Move, View }
import ./search { Play, Reach }
import ./splices { finished_bars }
import ./tells { Need, Tells }

// The opponents are named for the officers of a morris side.
pub table Level | title: Str | longest_lay: Size | longest_splice: Size {
  fool          | "Fool"     | 3                 | 2
  foreman       | "Foreman"  | 4                 | 3
  squire        | "Squire"   | 8                 | 4
}

pub type Computer { pub readonly level: Level, pub tells: Tells }

pub Computer is Bytes

pub fn Computer.new(level: Level) -> Computer { Computer { level, tells: Tells() } }

pub fn Computer.choose(self, view: View) -> Move {
  claim if result is :discard(thrown) {
    view.hand.has(thrown) and every kept in view.hand {
      may_throw(@tells.need(thrown.face(), view.melds), @tells.need(kept.face(), view.melds))
    }
  }

  if view.phase == :drawing {
    return if @wants_discard(view) { :pick_up } else { :draw }
  }

  if @best_play(view.hand, view) is some(play) { return play.move }
  :discard(safest(@candidates(view)).card)
}

// This names the needs, so that it doesn't rely on their order as `safest` does.
spec fn may_throw(thrown: Need, kept: Need) -> Bool {
  match thrown {
    :unknown => true
    :collects_figure => kept != :unknown
    :completes_play(size) =>
      kept == :named_ending or (kept is :completes_play(kept_size) and kept_size <= size)
    :named_ending => kept == :named_ending
  }
}

// It only picks up a card to play it at once, so the players can't pass one back and forth for
// ever.
fn Computer.wants_discard(self, view: View) -> Bool {
  card = view.top_discard else return false
  @best_play(view.hand + [card], view) is some(play) and play.from_hand.has(card)
}

fn Computer.best_play(self, hand: [Card], view: View) -> Play? {
  reach = Reach { lay: @level.longest_lay, splice: @level.longest_splice }
  search.plays(hand, view.player, view.melds, reach).max_by(play => worth(play))
}

// How far a play moves the lead, with a bonus if it finishes the dance. This is for each card
// spent, since one long dance could otherwise use up the cards for two steals.
fn worth(play: Play) -> F64 {
  finishing_bonus = if play.bars >= finished_bars { play.bars } else { 0 }
  F64(play.bars + play.stolen_bars + finishing_bonus) / F64(play.from_hand.size)
}

// A card that it could discard, with what that's worth to the human and to itself.
type Candidate { card: Card, need: Need, usefulness: Int }

fn Computer.candidates(self, view: View) -> List<Candidate> {
  view.hand.map(card => Candidate {
    card,
    need: @tells.need(card.face(), view.melds),
    usefulness: usefulness(card, view.hand),
  })
}

fn safest(candidates: [Candidate]) -> Candidate {
  claim candidates.has(result)
  claim every other in candidates { result.need.rank() <= other.need.rank() }

  candidates.min_by(each => (each.need.rank(), each.usefulness))
    else panic("a turn ends when the hand is empty")
}

// Whether it gives up a better card than it had to, which it only does to keep one that the human
// seems to need.
pub fn is_withholding(thrown: Card, hand: [Card]) -> Bool {
  hand.any(kept => usefulness(kept, hand) < usefulness(thrown, hand))
}

// A card is worth keeping for its hops, which score, and for each pair that it makes in the hand
// that is one card short of a dance.
fn usefulness(card: Card, hand: [Card]) -> Int {
  card.hops
    * (1 + hand.count(other => other != card and search.finisher([card, other]) is not none))
}
