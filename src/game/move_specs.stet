// When each move is allowed and what it does, for the claims of `Game.play`. These say it apart
// from the code in moves.stet, so that each checks the other.
part of game

spec fn Game.can_play(self, played: [Card]) -> Bool {
  @phase == :playing
    and every card: Card { played.count_of(card) <= @hands[Int(@turn)].count_of(card) }
}

spec fn Game.can_lay(self, run: [Card]) -> Bool { @can_play(run) and dances_home(run) }

spec fn Game.can_splice(self, at: Size, woven: [Card]) -> Bool {
  meld = @melds.get(at) else return false
  meld.owner != @turn
    and @can_play(woven.filter(card => not meld.dance.cards.has(card)))
    and is_splice(meld.dance, woven)
}

spec fn Game.is_bad_meld(self, move: Move) -> Bool {
  @can_play(spent(move, @melds)) and match move {
    :lay(run) => not dances_home(run)
    :splice(at, woven) => @melds.get(at) is some(meld)
      and meld.owner != @turn
      and is_woven_into(meld.dance, woven)
      and not dances_home(woven)
    :draw | :pick_up | :take_back | :discard(_) => false
  }
}

// A lay adds one dance for the player, taking it back removes it, and a splice replaces one. The
// others stay as they are.
spec fn changes_melds(move: Move, player: Player, before: [Meld], after: [Meld]) -> Bool {
  match move {
    :lay(run) => after.last() is some(meld)
      and meld.owner == player
      and meld.dance.cards == run
      and after == before + [meld]
    :take_back => before.last() is some(meld) and meld.owner == player and before == after + [meld]
    :splice(at, woven) => at < before.size
      and after.get(at) is some(meld)
      and meld.owner == player
      and meld.dance.cards == woven
      and after == before.with_item_at(at, meld)
    :draw | :pick_up | :discard(_) => after == before
  }
}

// The cards that a move takes out of its player's hand.
pub spec fn spent(move: Move, melds: [Meld]) -> [Card] {
  match move {
    :draw | :pick_up | :take_back => []
    :lay(run) => run
    :splice(at, woven) => {
      meld = melds.get(at) else return []
      woven.filter(card => not meld.dance.cards.has(card))
    }
    :discard(card) => [card]
  }
}

spec fn Game.cards_kept(self, move: Move) -> Int {
  @hands[Int(@turn)].size - spent(move, @melds).size
}

spec fn Game.ends_turn(self, move: Move) -> Bool {
  match move {
    :draw | :pick_up | :take_back => false
    :lay(_) | :splice(_, _) => @cards_kept(move) == 0
    :discard(_) => true
  }
}

// What a move does to the two piles and its player's hand.
spec fn moves_cards(move: Move, before: Game, after: Game) -> Bool {
  had = before.hands[Int(before.turn)]
  hand = after.hands[Int(before.turn)]
  match move {
    :draw => takes_top(before.stock, had, after.stock, hand) and after.discards == before.discards
    :pick_up =>
      takes_top(before.discards, had, after.discards, hand) and after.stock == before.stock
    :lay(_) | :splice(_, _) => after.discards == before.discards and spends(move, before, after)
    :take_back => after.stock == before.stock
      and after.discards == before.discards
      and before.melds.last() is some(meld)
      and every card: Card {
        hand.count_of(card) == had.count_of(card) + meld.dance.cards.count_of(card)
      }
    :discard(card) => after.discards == before.discards + [card] and spends(move, before, after)
  }
}

spec fn takes_top(pile: [Card], hand: [Card], pile_after: [Card], hand_after: [Card]) -> Bool {
  pile.last() is some(top) and pile_after == pile[..pile.size - 1] and hand_after == hand + [top]
}

// The spent cards leave the hand. If that ends the turn, the top of the stock fills it to seven.
spec fn spends(move: Move, before: Game, after: Game) -> Bool {
  wanted = if before.ends_turn(move) { max(7 - before.cards_kept(move), 0) } else { 0 }
  left = max(before.stock.size - wanted, 0)
  after.stock == before.stock[..left] and every card: Card {
    after.hands[Int(before.turn)].count_of(card) + spent(move, before.melds).count_of(card)
      == before.hands[Int(before.turn)].count_of(card) + before.stock[left..].count_of(card)
  }
}

spec fn passes_turn(move: Move, before: Game, after: Game) -> Bool {
  if not before.ends_turn(move) { return after.turn == before.turn and after.phase == :playing }
  after.turn != before.turn and after.phase == if after.stock.size == 0 { :over } else { :drawing }
}

// A lay that doesn't end the turn can be taken back, for the hand that it was made from. Any other
// move makes every lay stand.
spec fn tracks_lays(move: Move, before: Game, after: Game) -> Bool {
  match move {
    :lay(_) if not before.ends_turn(move) =>
      after.earlier_hands == before.earlier_hands + [before.hands[Int(before.turn)]]
    :take_back => before.earlier_hands == after.earlier_hands + [after.hands[Int(before.turn)]]
    :draw | :pick_up | :lay(_) | :splice(_, _) | :discard(_) => after.earlier_hands.is_empty()
  }
}
