// A slow model of what the human seems to need, written from NOTES.md. It shares nothing with the
// computer's memory or its search.
import ./cards { Card }
import ./dances { Dance, hops, is_dance }
import ./figures { Figure }
import ./game { Meld, Move, View }
import ./helpers { every_insertion, is_accepted }
import ./tells { Need }

// Every card in `seen` is a first copy.
pub data Onlooker {
  seen: Map<Card, Int> = Map(),
  collects: Map<Figure, Bool> = Map(),
  advice: Advice? = none,
}

// A rejected meld, with the table and the reply as they were then.
pub data Advice {
  move: Move,
  put_in: List<Card>,
  melds: List<Meld>,
  reply: List<Text>,
  spent_since: List<List<Card>> = [],  // by each move that hasn't been taken back
}

pub fn is_rejection(reply: [Text]) -> Bool { reply[0].starts_with("That's not a dance.") }

pub fn Onlooker.watch(edit self, move: Move, before: View, reply: [Text]) {
  was_rejected = is_rejection(reply)
  from_hand = match move {
    :draw | :pick_up | :take_back => List<Card>()
    :lay(run) | :splice(_, run) => run.filter(card => before.hand.has(card))
    :discard(card) => [card]
  }

  put_in = from_hand.map(card => first_copy(card))
  if was_rejected {
    @advice = Advice { move, put_in, melds: before.melds, reply }
  } else if edit @advice is some(advice) {
    if move == :take_back { _ = advice.spent_since.pop() } else { advice.spent_since.push(put_in) }
  }

  match move {
    :draw => if before.top_discard is some(top) { @collects[top.figure] = false }
    :pick_up => if before.top_discard is some(top) {
      @seen.increment(first_copy(top))
      @collects[top.figure] = true
    }
    :take_back => for card in before.melds[before.melds.size - 1].dance.cards {
      @seen.increment(first_copy(card))
    }
    :lay(_) | :splice(_, _) => {
      for card in put_in {
        edit count = @seen.get_or_insert(card, 0)
        count = if was_rejected {
          max(count, put_in.count(other => other == card))
        } else {
          max(count - 1, 0)
        }
      }
    }
    :discard(card) => {
      edit count = @seen.get_or_insert(first_copy(card), 0)
      count = max(count - 1, 0)
      @collects[card.figure] = false
    }
  }
}

// This goes by what was printed, so it knows nothing of how an ending is found.
pub fn Onlooker.was_told_to_find(self, card: Card, melds: [Meld]) -> Bool {
  advice = @advice else return false
  if advice.spent_since.any(gone => gone.any(each => advice.put_in.has(each))) { return false }
  if advice.move is :splice(at, _) and melds[at] != advice.melds[at] { return false }
  advice.reply.any(said => said.starts_with("Ending with {card.title()} "))
}

pub fn Onlooker.need(self, card: Card, melds: [Meld]) -> Need {
  if @was_told_to_find(card, melds) { return :named_ending }
  if @smallest_play(card, melds) is some(size) { return :completes_play(size) }
  if @collects.get(card.figure) == true { :collects_figure } else { :unknown }
}

// The fewest cards that make a play, when one is `card` and the others have been seen.
fn Onlooker.smallest_play(self, card: Card, melds: [Meld]) -> Int? {
  var choices: List<List<Card>> = [[first_copy(card)]]
  for each, count in @seen {
    choices = choices.flat_map(
      chosen => List.filled_by(count + 1, copies => chosen + List.filled(copies, each))
    )
  }

  for chosen in choices.sorted_by(each => each.size) {
    if hops(chosen) % 4 != 0 { continue }
    if any_insertion([], chosen, run => is_dance(run)) { return chosen.size }
    if melds.any(meld => meld.owner == :computer and can_steal(meld.dance, chosen)) {
      return chosen.size
    }
  }

  none
}

fn can_steal(dance: Dance, chosen: [Card]) -> Bool {
  // As second copies, its cards can't be mistaken for those that are added.
  base = Dance.of(dance.cards.map(each => Card { ..each, copy_number: 2 })) catch _ {
    panic("it's the same dance")
  }

  base.bars() < 4
    and any_insertion(base.cards, chosen, woven => is_dance(woven) and is_accepted(base, woven))
}

// Whether some way to insert all of the cards into a run is legal.
fn any_insertion(run: [Card], chosen: [Card], is_legal: fn([Card]) -> Bool) -> Bool {
  next = chosen.first() else return is_legal(run)
  for at in 0..=run.size {
    if any_insertion(run[..at] + [next] + run[at..], chosen[1..], is_legal) { return true }
  }

  false
}

pub fn is_no_more_than(need: Need, other: Need) -> Bool {
  most_first = [Need.named_ending]
    + List.filled_by(9, size => Need.completes_play(size))
    + [Need.collects_figure, Need.unknown]
  most_first.find(need) is some(at) and most_first[..at + 1].has(other)
}

fn first_copy(card: Card) -> Card { Card { ..card, copy_number: 1 } }
