// What makes a splice: extra figures woven into a dance, so that it's still a dance.
import ./cards { Card }
import ./dances { Dance, dances_home, is_dance, place_after }
import ./figures { Dancer }

// Without this limit, one dance would swallow the table and the last thief would win.
pub const finished_bars = 4

pub type BadSplice = finished | figures_changed | nothing_added | dance_of_its_own

pub fn is_finished(dance: Dance) -> Bool { dance.bars() >= finished_bars }

// An unfinished dance that no cards can steal. It makes no difference whether Half Rounds comes
// before or after another figure, so any cards that kept such a dance would be one by themselves.
pub fn is_safe(dance: Dance) -> Bool {
  not is_finished(dance) and dance.cards.all(card => card.figure == :half_rounds)
}

// The cards that `woven` adds to a dance, in the order that they're performed.
pub fn added(dance: Dance, woven: [Card]) -> List<Card> {
  woven.filter(card => not dance.cards.has(card))
}

// Whether `woven` is an unfinished dance, in its old order, with some cards in its gaps.
pub spec fn is_woven_into(dance: Dance, woven: [Card]) -> Bool {
  dance.cards.sum(card => card.hops) < 16
    and woven.filter(card => dance.cards.has(card)) == dance.cards
    and woven.filter(card => not dance.cards.has(card)).size > 0
}

pub spec fn is_splice(dance: Dance, woven: [Card]) -> Bool {
  extra = woven.filter(card => not dance.cards.has(card))
  is_woven_into(dance, woven) and not dances_home(extra) and dances_home(woven)
}

pub proof fn safe_dance_is_never_stolen(dance: Dance, woven: [Card]) {
  require is_safe(dance)
  claim not is_splice(dance, woven)

  prove every dancer: Dancer { rounds_can_come_last(dance.cards, woven, dancer) } by {
    move_rounds_last(dance.cards, woven, dancer)
  }

  hops_add_up(dance.cards, woven)
}

// A run does what its other cards would do alone, and then turns the set if its rounds would.
spec fn rounds_can_come_last(rounds: [Card], run: [Card], dancer: Dancer) -> Bool {
  place = place_after(dancer, run.filter(card => not rounds.has(card)))
  turned = place_after(1, run.filter(card => rounds.has(card)))
  (turned == 1 and place_after(dancer, run) == place)
    or (turned == 6 and place_after(dancer, run) == 7 - place)
}

proof fn move_rounds_last(rounds: [Card], run: [Card], dancer: Dancer) {
  require every card in rounds { card.figure == :half_rounds }
  claim rounds_can_come_last(rounds, run, dancer)

  if run.size > 0 { move_rounds_last(rounds, run[..run.size - 1], dancer) }
}

proof fn hops_add_up(base: [Card], run: [Card]) {
  claim run.sum(card => card.hops)
    == run.filter(card => base.has(card)).sum(card => card.hops)
      + run.filter(card => not base.has(card)).sum(card => card.hops)

  if run.size > 0 { hops_add_up(base, run[..run.size - 1]) }
}

// `woven` is the whole new run, with the old figures and the extra ones.
pub fn splice(dance: Dance, woven: [Card]) -> Dance {
  claim succeeds == is_splice(dance, woven)
  claim if succeeds { result.cards == woven }
  claim if succeeds {
    every card: Card {
      woven.count_of(card) == dance.cards.count_of(card) + added(dance, woven).count_of(card)
    }
  }

  if is_finished(dance) { fail BadSplice.finished }
  if woven.filter(card => dance.cards.has(card)) != dance.cards { fail BadSplice.figures_changed }

  extra = added(dance, woven)
  if extra.is_empty() { fail BadSplice.nothing_added }

  longer = Dance.of(woven)

  // One dance fits into any gap of another, which would make every meld a free steal.
  if is_dance(extra) { fail BadSplice.dance_of_its_own }
  longer
}
