// How a game is saved, and what's checked when it's read back.
part of game

// A game as it's saved, which has to be checked before it's played.
pub data SavedGame {
  stock: List<Card>,
  discards: List<Card>,
  hands: [List<Card>; 2],
  melds: List<Meld>,
  turn: Player,
  phase: Phase,
  earlier_hands: List<List<Card>> = [],
}

pub Game is StandIn {
  fn stand_in(self) -> SavedGame {
    Game { stock, discards, hands, melds, turn, phase, earlier_hands } = self
    SavedGame { stock, discards, hands, melds, turn, phase, earlier_hands }
  }

  fn from_stand_in(take saved: SavedGame) -> Game? {
    SavedGame { stock, discards, hands, melds, turn, phase, earlier_hands } = take saved
    if not is_whole_deck(stock + discards + hands[0] + hands[1] + danced(melds)) { return none }
    if phase == :drawing and stock.is_empty() { return none }
    if phase != :playing and not earlier_hands.is_empty() { return none }
    if not can_retrace(hands[Int(turn)], earlier_hands, melds, turn) { return none }
    Game { stock, discards, hands, melds, turn, phase, earlier_hands }
  }
}

fn can_retrace(hand: [Card], earlier: [List<Card>], melds: [Meld], player: Player) -> Bool {
  claim result == lays_lead_to(hand, earlier, melds, player)

  had = earlier.last() else return true
  meld = melds.last() else return false
  meld.owner == player
    and are_same_cards(had, hand + meld.dance.cards)
    and can_retrace(had, earlier[..earlier.size - 1], melds[..melds.size - 1], player)
}

fn danced(melds: [Meld]) -> List<Card> {
  claim every card: Card {
    result.count_of(card) == melds.sum(meld => meld.dance.cards.count_of(card))
  }

  var found = List<Card>()
  for at, next in melds {
    invariant every card: Card {
      found.count_of(card) == melds[..at].sum(meld => meld.dance.cards.count_of(card))
    }

    found.extend(next.dance.cards)
  }

  found
}
