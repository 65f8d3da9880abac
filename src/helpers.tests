// Helpers that the tests share.
import ./cards { Card, Face, deck, faces }
import ./dances { Dance, is_dance }
import ./splices

// Reads cards as in "middles/1 half_hey/2". The second and third copies are "middles/1'" and
// "middles/1''".
pub fn run_of(names: Str) -> List<Card> { names.words().map(name => card_of(name)) }

// Four bars of Half Rounds.
pub const finished_rounds = """
  half_rounds/1 half_rounds/1' half_rounds/1'' half_rounds/2 half_rounds/2'
  half_rounds/3 half_rounds/3' half_rounds/3''
  """

pub fn card_of(name: Str) -> Card {
  for card in deck() {
    if name == "{card.figure.name}/{card.hops}{"'".repeat(card.copy_number - 1)}" { return card }
  }

  panic("no card is named {name}")
}

pub fn faces_of(names: Str) -> List<Face> { faces(run_of(names)) }

pub fn face_of(name: Str) -> Face { card_of(name).face() }

// The slow and obvious search: every way to insert up to `most` of the cards into a run.
pub fn every_insertion(run: [Card], hand: [Card], most: Int) -> List<List<Card>> {
  if hand.is_empty() or most == 0 { return [copy run] }

  var runs = every_insertion(run, hand[1..], most)
  for at in 0..=run.size {
    runs.append(every_insertion(run[..at] + [hand[0]] + run[at..], hand[1..], most - 1))
  }

  runs
}

pub fn is_accepted(dance: Dance, woven: [Card]) -> Bool {
  _ = splices.splice(dance, woven) catch _ { return false }
  true
}

// Tries each card of the deck at the end of a lay, or of a splice into `stolen`. It has to be one
// that a hand of eight could hold along with the meld's other cards.
pub fn playable_ending(run: [Card], stolen: Dance?) -> Card? {
  table_cards = stolen?.cards else []
  deck().first_where(card => {
    longer = run + [card]
    hand = longer.filter(each => not table_cards.has(each))
    is_legal = if stolen is some(dance) { is_accepted(dance, longer) } else { is_dance(longer) }
    is_legal and hand.size <= 8 and not run.has(card)
  })
}
