// The cards: eight figures, at one, two or three hops, in three copies each.
import ./figures { Figure }

pub type Hops = Int where 1 <= it <= 3
pub type CopyNumber = Int where 1 <= it <= 3

// Players never see `copy_number`. It tells apart cards that look alike.
pub data Card { figure: Figure, hops: Hops, copy_number: CopyNumber = 1 }

// All that a player can see of a card.
pub data Face { figure: Figure, hops: Hops }

const deck_size = 72

// The card's position in an unshuffled deck, which is also the order of a sorted hand.
pub fn Card.rank(self) -> Int { Int(@figure) * 9 + (@hops - 1) * 3 + (@copy_number - 1) }

pub fn Card.title(self) -> Text { "{@figure.title}/{@hops}" }

pub fn Card.face(self) -> Face { Face { figure: @figure, hops: @hops } }

pub fn faces(run: [Card]) -> List<Face> {
  claim every face: Face { result.count_of(face) == copies(run, face) } by {
    count_copies(run, face)
  }

  run.map(card => card.face())
}

// How many of these cards show a face.
pub spec fn copies(run: [Card], face: Face) -> Int {
  run.count_of(Card { figure: face.figure, hops: face.hops, copy_number: 1 })
    + run.count_of(Card { figure: face.figure, hops: face.hops, copy_number: 2 })
    + run.count_of(Card { figure: face.figure, hops: face.hops, copy_number: 3 })
}

proof fn count_copies(run: [Card], face: Face) {
  claim run.map(card => card.face()).count_of(face) == copies(run, face)

  if run.size > 0 { count_copies(run[..run.size - 1], face) }
}

pub fn Face.first_copy(self) -> Card { Card { figure: @figure, hops: @hops } }

pub fn deck() -> List<Card> {
  claim result.size == deck_size
  claim every card: Card { result.count_of(card) == 1 }

  var cards = List<Card>()
  for rank in 0..deck_size {
    invariant every card: Card { cards.count_of(card) == Int(card.rank() < rank) }

    cards.push(Card {
      figure: Figure.all[rank / 9],
      hops: rank / 3 % 3 + 1,
      copy_number: rank % 3 + 1,
    })
  }

  cards
}

// Returns what's left of a hand, or none if a played card isn't in it or is played twice.
pub fn remaining(hand: [Card], played: [Card]) -> List<Card>? {
  claim (result is not none) == every card: Card { played.count_of(card) <= hand.count_of(card) }
  claim if result is some(rest) { rest.size == hand.size - played.size }
  claim if result is some(rest) {
    every card: Card {
      rest.count_of(card) + played.count_of(card) == hand.count_of(card)
    }
  }

  var left = copy hand
  for at, next in played {
    invariant every card: Card {
      left.count_of(card) + played[..at].count_of(card) == hand.count_of(card)
    }

    _ = left.remove(try left.find(next))
  }

  left
}

pub fn is_whole_deck(found: [Card]) -> Bool {
  claim result == every card: Card { found.count_of(card) == 1 }

  are_same_cards(deck(), found)
}

// They may be in any order.
pub fn are_same_cards(a: [Card], b: [Card]) -> Bool {
  claim result == every card: Card { a.count_of(card) == b.count_of(card) }

  remaining(a, b) is not none and remaining(b, a) is not none
}

// Takes one face away for each of `gone`, if there's one like it to take.
pub fn less(had: [Face], gone: [Face]) -> List<Face> {
  claim every face: Face {
    result.count_of(face) == max(had.count_of(face) - gone.count_of(face), 0)
  }

  var left = copy had
  for next in gone {
    if left.find(next) is some(found) { _ = left.remove(found) }
  }

  left
}

test "the deck has 72 different cards, in order of rank" {
  expect deck().map(card => card.rank()) == List.filled_by(72, rank => rank)
}

test "a card can only be played from the hand, and only once" {
  [a, b, c, d, ..] = deck() else panic("the deck is larger than this")
  expect remaining([a, b, c], [c, a]) == [b]
  expect remaining([a, b, c], [d]) is none
  expect remaining([a, b, c], [a, a]) is none
}
