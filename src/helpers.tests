// Helpers that the tests share.
import ./cards { Card, Face, deck, faces }
import ./dances { Dance }
import ./splices

// Reads cards as in "middles/1 half_hey/2". The second and third copies are "middles/1'" and
// "middles/1''".
pub fn run_of(names: Str) -> List<Card> { names.words().map(name => card_of(name)) }

// Four bars of Half Rounds.
pub const finished_rounds = """
  half_rounds/1 half_rounds/1' half_rounds/1'' half_rounds/2 half_rounds/2'
  half_rounds/3 half_rounds/3' half_rounds/3''
  """

pub fn card_of(name: Str) -> Card {
  for card in deck() {
    if name == "{card.figure.name}/{card.hops}{"'".repeat(card.copy_number - 1)}" { return card }
  }

  panic("no card is named {name}")
}

pub fn faces_of(names: Str) -> List<Face> { faces(run_of(names)) }

pub fn face_of(name: Str) -> Face { card_of(name).face() }

// The slow and obvious search: every way to insert up to `most` of the cards into a run.
pub fn every_insertion(run: [Card], hand: [Card], most: Int) -> List<List<Card>> {
  if hand.is_empty() or most == 0 { return [copy run] }

  var runs = every_insertion(run, hand[1..], most)
  for at in 0..=run.size {
    runs.append(every_insertion(run[..at] + [hand[0]] + run[at..], hand[1..], most - 1))
  }

  runs
}

pub fn is_accepted(dance: Dance, woven: [Card]) -> Bool {
  _ = splices.splice(dance, woven) catch _ { return false }
  true
}
