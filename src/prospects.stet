// How few cards a play could take. This only asks whether a play exists, and stops at the first, so
// it's much quicker than listing them with `search.plays`.
import ./cards { Card }
import ./dances { Dance, hops, hops_per_bar }
import ./figures { Figure, Formation, home }

// Returns the size of the smallest lay, or splice into one of `targets`, that has `card` and any of
// `others`. Cards that are a dance by themselves can't steal, but they're a lay of the same size,
// so that rule can be ignored here.
pub fn smallest_play(card: Card, others: [Card], targets: [Dance]) -> Size? {
  var choices: List<List<Card>> = [[card]]
  for other in others { choices += choices.map(chosen => chosen + [other]) }

  // Once the bars are filled, only the figures matter, and many choices and dances share theirs.
  fitting = choices.filter(chosen => could_be_play(chosen))
  mixes = Set.of(fitting.map(chosen => figures_of(chosen).sorted_by(figure => Int(figure))))
  bases = Set.of(targets.map(dance => figures_of(dance.cards)))
  for mix in mixes.keys().sorted_by(each => each.size) {
    if can_weave(mix, []) or bases.any(base => can_weave(mix, base)) { return mix.size }
  }

  none
}

fn figures_of(run: [Card]) -> List<Figure> { run.map(card => card.figure) }

// Most choices fail this test, which saves searching them. In whatever order and gaps, the cards
// have to fill whole bars, and come to an even number of swaps of two dancers. Every figure but a
// Half Hey is an odd number. The same goes for swaps of two of the ring's three diagonals, where
// only a Cross Over and a Half Hey are odd.
fn could_be_play(chosen: [Card]) -> Bool {
  hops(chosen) % hops_per_bar == 0
    and chosen.count(card => card.figure != :half_hey) % 2 == 0
    and chosen.count(card => card.figure is :cross_over | :half_hey) % 2 == 0
}

// Whether all the chosen figures can go into the gaps of `base` so that everyone comes home.
fn can_weave(chosen: [Figure], base: [Figure]) -> Bool {
  var weaving = Weaving { chosen, base }
  weaving.can_finish((u64(1) << chosen.size) - 1, 0, home)
}

type Weaving { chosen: [Figure], base: [Figure], tried: Set<(u64, Size, Int)> = Set() }

// `unused` has a bit for each chosen figure.
fn Weaving.can_finish(edit self, unused: u64, base_used: Size, formation: Formation) -> Bool {
  if unused == 0 and base_used == @base.size { return formation == home }
  if not @tried.add((unused, base_used, as_digits(formation))) { return false }

  for at, figure in @chosen {
    bit = u64(1) << at
    if (unused & bit) == 0 { continue }
    if @can_finish(unused - bit, base_used, figure.rearrange(formation)) { return true }
  }

  next = @base.get(base_used) else return false
  @can_finish(unused, base_used + 1, next.rearrange(formation))
}

// Hashing one number is much quicker than hashing six, and that's most of a search's work.
fn as_digits(formation: Formation) -> Int {
  var digits = 0
  for dancer in formation { digits = digits * 10 + dancer }
  digits
}
