// A game as one player sees it, which is all that the computer and the narration are given.
part of game

// All that one player can see.
pub data View {
  player: Player,
  phase: Phase,
  hand: List<Card>,
  top_discard: Card?,
  stock_size: Size,
  melds: List<Meld>,
}

pub fn Game.view(self, player: Player) -> View {
  claim result.hand == @hand(player) and result.top_discard == @top_discard()
  claim result.melds == @melds and result.stock_size == @stock.size
  claim result.player == player and result.phase == @phase

  View {
    player,
    phase: @phase,
    hand: @hands[Int(player)],
    top_discard: @discards.last(),
    stock_size: @stock.size,
    melds: @melds,
  }
}

// Games that differ only in the rival's hand and the cards of the stock look the same.
pub proof fn view_hides_other_cards(a: Game, b: Game, player: Player) {
  require a.hands[Int(player)] == b.hands[Int(player)] and a.stock.size == b.stock.size
  require a.discards == b.discards and a.melds == b.melds and a.phase == b.phase
  claim a.view(player) == b.view(player)
}

// Whether the game could end before the player whose turn it is gets another. A turn can use a
// card for its draw and a whole hand for its top-up, and the rival's turn follows this one.
pub fn View.could_be_last_turn(self) -> Bool {
  draws_left = if @phase == :drawing { 2 } else { 1 }
  @stock_size <= draws_left + 2 * hand_size
}

// A player scores a point for each bar of the dances that they own.
pub fn View.score(self, player: Player) -> Int {
  claim result * 4 == @melds.sum(meld => hops_for(player, meld))

  @melds.sum(meld => if meld.owner == player { meld.dance.bars() } else { 0 })
}

pub spec fn hops_for(player: Player, meld: Meld) -> Int {
  if meld.owner == player { meld.dance.cards.sum(card => card.hops) } else { 0 }
}
