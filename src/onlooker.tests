// A slow model of what the human seems to need, written from NOTES.md. It shares nothing with the
// computer's memory or its search.
import ./cards { Card }
import ./dances { Dance, is_dance }
import ./figures { Figure }
import ./game { Meld, Move, View }
import ./helpers { every_insertion, is_accepted }
import ./tells { Need }

// Every card in `seen` is a first copy.
pub data Onlooker { seen: Map<Card, Int> = Map(), collects: Map<Figure, Bool> = Map() }

pub fn Onlooker.watch(edit self, move: Move, before: View, was_rejected: Bool) {
  match move {
    :draw => if before.top_discard is some(top) { @collects[top.figure] = false }
    :pick_up => if before.top_discard is some(top) {
      @seen.increment(first_copy(top))
      @collects[top.figure] = true
    }
    :lay(run) | :splice(_, run) => {
      shown = run.filter(card => before.hand.has(card)).map(card => first_copy(card))
      for card in shown {
        edit count = @seen.get_or_insert(card, 0)
        count = if was_rejected {
          max(count, shown.count(other => other == card))
        } else {
          max(count - 1, 0)
        }
      }
    }
    :discard(card) => {
      edit count = @seen.get_or_insert(first_copy(card), 0)
      count = max(count - 1, 0)
      @collects[card.figure] = false
    }
  }
}

pub fn Onlooker.need(self, card: Card, melds: [Meld]) -> Need {
  var held = List<Card>()
  for each, count in @seen { held.grow_by(count, each) }

  can_lay = every_insertion([card], held, 4).any(run => is_dance(run))
  if can_lay or melds.any(meld => meld.owner == :computer and can_steal(meld.dance, card, held)) {
    return :completes_play
  }

  if @collects.get(card.figure) == true { :collects_figure } else { :unknown }
}

fn can_steal(dance: Dance, card: Card, held: [Card]) -> Bool {
  // As second copies, its cards can't be mistaken for those that are added.
  base = Dance.of(dance.cards.map(each => Card { ..each, copy_number: 2 })) catch _ {
    panic("it's the same dance")
  }

  every_insertion(base.cards, [first_copy(card)], 1)[1..]
    .any(run => every_insertion(run, held, 2).any(woven => is_accepted(base, woven)))
}

fn first_copy(card: Card) -> Card { Card { ..card, copy_number: 1 } }
