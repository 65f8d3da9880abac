// A slow model of what the human seems to need, written from NOTES.md. It shares nothing with the
// computer's memory or its search.
import ./cards { Card }
import ./dances { Dance, hops, is_dance }
import ./figures { Figure }
import ./game { Meld, Move, View }
import ./helpers { every_insertion, is_accepted }
import ./tells { Need }

// Every card in `seen` is a first copy.
pub data Onlooker { seen: Map<Card, Int> = Map(), collects: Map<Figure, Bool> = Map() }

pub fn Onlooker.watch(edit self, move: Move, before: View, was_rejected: Bool) {
  match move {
    :draw => if before.top_discard is some(top) { @collects[top.figure] = false }
    :pick_up => if before.top_discard is some(top) {
      @seen.increment(first_copy(top))
      @collects[top.figure] = true
    }
    :lay(run) | :splice(_, run) => {
      shown = run.filter(card => before.hand.has(card)).map(card => first_copy(card))
      for card in shown {
        edit count = @seen.get_or_insert(card, 0)
        count = if was_rejected {
          max(count, shown.count(other => other == card))
        } else {
          max(count - 1, 0)
        }
      }
    }
    :discard(card) => {
      edit count = @seen.get_or_insert(first_copy(card), 0)
      count = max(count - 1, 0)
      @collects[card.figure] = false
    }
  }
}

pub fn Onlooker.need(self, card: Card, melds: [Meld]) -> Need {
  var held = List<Card>()
  for each, count in @seen { held.grow_by(count, each) }

  can_lay = any_insertion([card], held, run => is_dance(run))
  if can_lay or melds.any(meld => meld.owner == :computer and can_steal(meld.dance, card, held)) {
    return :completes_play
  }

  if @collects.get(card.figure) == true { :collects_figure } else { :unknown }
}

fn can_steal(dance: Dance, card: Card, held: [Card]) -> Bool {
  // As second copies, its cards can't be mistaken for those that are added.
  base = Dance.of(dance.cards.map(each => Card { ..each, copy_number: 2 })) catch _ {
    panic("it's the same dance")
  }

  every_insertion(base.cards, [first_copy(card)], 1)[1..]
    .any(run => any_insertion(run, held, woven => is_accepted(base, woven)))
}

// Whether some way to insert any of the cards into a run is legal. It gives up on a run that the
// cards can't bring to a whole bar.
fn any_insertion(run: [Card], held: [Card], is_legal: fn([Card]) -> Bool) -> Bool {
  if not can_fill_bar(hops(run), held) { return false }
  next = held.first() else return is_legal(run)
  if any_insertion(run, held[1..], is_legal) { return true }
  for at in 0..=run.size {
    if any_insertion(run[..at] + [next] + run[at..], held[1..], is_legal) { return true }
  }

  false
}

fn can_fill_bar(so_far: Int, held: [Card]) -> Bool {
  next = held.first() else return so_far % 4 == 0
  can_fill_bar(so_far, held[1..]) or can_fill_bar(so_far + next.hops, held[1..])
}

fn first_copy(card: Card) -> Card { Card { ..card, copy_number: 1 } }
