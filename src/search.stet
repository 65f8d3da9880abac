// Searches a hand for dances and splices. It only proposes them, and `Game.play` decides.
import ./cards { Card, Hops, remaining }
import ./dances { dances_home, hops, hops_per_bar }
import ./figures { Figure, Formation, home }
import ./game { Meld, Move, Player }
import ./splices

// The most cards of a hand to try in one play.
pub data Reach { lay: Size, splice: Size }

pub data Play {
  move: Move,
  from_hand: List<Card>,
  bars: Int,  // of the dance that results
  stolen_bars: Int,
}

// Returns one play for each choice of cards that can be laid, or spliced into each rival dance.
// The hand may be an imagined one, which repeats a card or has one that's on the table.
pub fn plays(hand: [Card], player: Player, melds: [Meld], reach: Reach) -> List<Play> {
  claim every play in result { play.move is :lay(_) | :splice(_, _) }

  var found = weavings(hand, [], reach.lay).map(run => Play {
    move: :lay(run),
    from_hand: run,
    bars: hops(run) / hops_per_bar,
    stolen_bars: 0,
  })

  for at, meld in melds {
    if meld.owner == player or splices.is_finished(meld.dance) { continue }
    for woven in weavings(hand, meld.dance.cards, reach.splice) {
      found.push(Play {
        move: :splice(at, woven),
        from_hand: remaining(woven, meld.dance.cards) else panic("a weaving has all of its base"),
        bars: hops(woven) / hops_per_bar,
        stolen_bars: meld.dance.bars(),
      })
    }
  }

  found
}

// Returns a card that would make a dance if it came after the run, if any would.
pub fn finisher(run: [Card]) -> Card? {
  claim every last: Card { dances_home(run + [last]) == (result?.face() == last.face()) }

  formation = dances.perform(run)
  figure = try Figure.all.first_where(each => each.rearrange(formation) == home)
  Card { figure, hops: try Hops.of(hops_per_bar - hops(run) % hops_per_bar) }
}

// Returns the dances that weave up to `most` cards of a hand into `base`. A new dance is the case
// where `base` is empty.
fn weavings(hand: [Card], base: [Card], most: Size) -> List<List<Card>> {
  var search = Search { hand, base, most }
  search.explore(Progress {})
  search.found.values()
}

// All that decides how a run can go on. Many orders of the same cards reach the same Progress, and
// exploring it once is what keeps the search from trying every order.
type Progress {
  base_used: Size = 0,
  hand_used: u64 = 0,  // a bit for each card
  formation: Formation = home,
  extras_alone: Formation = home,  // where the hand's cards would lead without the base
}

type Search {
  hand: [Card],
  base: [Card],
  most: Size,
  run: List<Card> = [],
  seen: Set<Progress> = Set(),
  found: Map<u64, List<Card>> = Map(),  // by `hand_used`
}

fn Search.explore(edit self, progress: Progress) {
  if not @seen.add(progress) { return }
  if @is_complete(progress) { @found[progress.hand_used] = @run }

  if @base.get(progress.base_used) is some(card) {
    formation = card.figure.rearrange(progress.formation)
    @explore_after(card, Progress { ..progress, base_used: progress.base_used + 1, formation })
  }

  if @run.size - progress.base_used == @most { return }
  for at, card in @hand {
    bit = u64(1) << at
    if (progress.hand_used & bit) != 0 { continue }
    @explore_after(card, Progress {
      ..progress,
      hand_used: progress.hand_used | bit,
      formation: card.figure.rearrange(progress.formation),
      extras_alone: card.figure.rearrange(progress.extras_alone),
    })
  }
}

fn Search.explore_after(edit self, card: Card, progress: Progress) {
  @run.push(card)
  @explore(progress)
  _ = @run.pop()
}

fn Search.is_complete(self, progress: Progress) -> Bool {
  progress.base_used == @base.size
    and progress.hand_used != 0
    and progress.formation == home
    and hops(@run) % hops_per_bar == 0
    and (@base.is_empty() or progress.extras_alone != home)
}
