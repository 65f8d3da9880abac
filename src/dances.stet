// What makes a run of cards a dance, which is this game's meld.
import ./cards { Card }
import ./figures { Dancer, Formation, Place, destination, home }

pub const hops_per_bar = 4

// Where a dancer stands after performing a run in order.
pub spec fn place_after(dancer: Dancer, run: [Card]) -> Place {
  last = run.last() else return dancer
  destination(last.figure, place_after(dancer, run[..run.size - 1]))
}

pub spec fn dances_home(run: [Card]) -> Bool {
  run.size > 0
    and run.sum(card => card.hops) % 4 == 0
    and every dancer: Dancer { place_after(dancer, run) == dancer }
}

pub type Dance { pub readonly cards: List<Card> }
  claim dances_home(@cards)

// It's saved as its cards, which are performed again when they're read.
pub Dance is StandIn {
  fn stand_in(self) -> List<Card> { copy @cards }

  fn from_stand_in(take run: List<Card>) -> Dance? {
    if is_dance(run) { Dance { cards: run } } else { none }
  }
}

// A run that leaves somebody out of place, stops in the middle of a bar, or is empty.
pub data NotADance { run: List<Card> }

pub fn Dance.of(run: [Card]) -> Dance {
  claim succeeds == dances_home(run)
  claim if succeeds { result.cards == run }
  claim if fails NotADance { run: rejected } { rejected == run }

  if not is_dance(run) { fail NotADance { run } }
  Dance { cards: run }
}

pub fn Dance.bars(self) -> Int { hops(@cards) / hops_per_bar }

pub fn is_dance(run: [Card]) -> Bool {
  claim result == dances_home(run)

  not run.is_empty() and hops(run) % hops_per_bar == 0 and perform(run) == home
}

pub fn hops(run: [Card]) -> Int { run.sum(card => card.hops) }

spec fn is_formation_after(formation: Formation, run: [Card]) -> Bool {
  every dancer: Dancer {
    every at in 0..6 {
      (formation[at] == dancer) == (place_after(dancer, run) == at + 1)
    }
  }
}

pub fn perform(run: [Card]) -> Formation {
  claim is_formation_after(result, run)

  var formation = home
  for at, card in run {
    invariant is_formation_after(formation, run[..at])

    formation = card.figure.rearrange(formation)
  }

  formation
}

// A dancer who ended up in somebody else's place.
pub data Stray { dancer: Dancer, place: Place }

spec fn is_stray(stray: Stray, run: [Card]) -> Bool {
  stray.place == place_after(stray.dancer, run) and stray.place != stray.dancer
}

pub fn strays(run: [Card]) -> List<Stray> {
  claim every stray: Stray { result.has(stray) == is_stray(stray, run) }

  formation = perform(run)
  var found = List<Stray>()
  for dancer in 1..7 {
    invariant every stray: Stray {
      found.has(stray) == (stray.dancer < dancer and is_stray(stray, run))
    }

    at = formation.find(dancer) else panic("a figure only rearranges the dancers")
    if at + 1 != dancer { found.push(Stray { dancer, place: at + 1 }) }
  }

  found
}
