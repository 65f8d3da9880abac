import ./dances { Dance, is_dance }
import ./game { Game }
import ./helpers { every_insertion, is_accepted, run_of }

fn choices(runs: [List<Card>], hand: [Card]) -> Set<List<Card>> {
  Set.of(runs.map(run => hand.filter(card => run.has(card))))
}

test "the search finds the same dances as trying every order" {
  hand = Game.deal(each(0..20)).view(:human).hand
  most = each(2, 3, 7)
  found = weavings(hand, [], most)
  expect found.all(run => is_dance(run))
  expect choices(found, hand)
    == choices(every_insertion([], hand, most).filter(run => is_dance(run)), hand)
}

test "the search finds the same splices as trying every gap" {
  dance = Dance.of(run_of(each("middles/1 middles/3", "cross_over/3 half_hey/2 half_rounds/3")))
  hand = Game.deal(each(0..10)).view(:human).hand.filter(card => not dance.cards.has(card))
  most = each(2, 4)
  found = weavings(hand, dance.cards, most)
  expected = every_insertion(dance.cards, hand, most).filter(run => is_accepted(dance, run))
  expect found.all(run => is_accepted(dance, run))
  expect choices(found, hand) == choices(expected, hand)
}

test "the search only splices into a rival's unfinished dances" {
  open = Dance.of(run_of("cross_over/1 cross_over/3"))
  finished = Dance.of(run_of("half_hey/3 half_hey/3' middles/3 middles/3' middles/2 middles/2'"))
  melds = [
    Meld { owner: :computer, dance: open },
    Meld { owner: :human, dance: finished },
    Meld { owner: :human, dance: open },
  ]
  found =
    plays(run_of("circle_left/1 circle_left/3"), :computer, melds, Reach { lay: 2, splice: 2 })
  expect found is [Play { move: :splice(2, _), bars: 2, stolen_bars: 1, .. }]
}

test "the finisher is the first card of the deck that completes the run" (run: List<Card>) {
  expect finisher(run) == cards.deck().first_where(card => is_dance(run + [card]))
}
