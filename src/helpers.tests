// Helpers that the tests share.
import ./cards { Card, Face, deck, faces }

// Reads cards as in "middles/1 half_hey/2". The second and third copies are "middles/1'" and
// "middles/1''".
pub fn run_of(names: Str) -> List<Card> { names.words().map(name => card_of(name)) }

pub fn card_of(name: Str) -> Card {
  for card in deck() {
    if name == "{card.figure.name}/{card.hops}{"'".repeat(card.copy_number - 1)}" { return card }
  }

  panic("no card is named {name}")
}

pub fn faces_of(names: Str) -> List<Face> { faces(run_of(names)) }

pub fn face_of(name: Str) -> Face { card_of(name).face() }
