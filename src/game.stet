// The state of a game, with the rules that it always keeps, and the deal that starts it.
part game/move_specs, game/moves, game/saving, game/views

import random
import ./cards { Card, are_same_cards, deck, is_whole_deck, remaining }
import ./dances { Dance, NotADance, dances_home }
import ./splices { is_splice, is_woven_into }

pub const hand_size = 7

pub type Player = human | computer

pub fn Player.rival(self) -> Player {
  match self {
    :human => :computer
    :computer => :human
  }
}

pub type Phase = drawing | playing | over

pub data Meld { owner: Player, dance: Dance }

// The top of a pile is the end of its list.
pub type Game {
  stock: List<Card>,
  discards: List<Card>,
  hands: [List<Card>; 2],
  pub readonly melds: List<Meld> = [],
  pub readonly turn: Player = :human,
  pub readonly phase: Phase = :drawing,
  // The player's hand from before each lay that can still be taken back, with the latest last.
  earlier_hands: List<List<Card>> = [],
}
  // Every card is in exactly one hand, pile or meld.
  claim every card: Card {
    @stock.count_of(card)
        + @discards.count_of(card)
        + @hands[0].count_of(card)
        + @hands[1].count_of(card)
        + @melds.sum(meld => meld.dance.cards.count_of(card))
      == 1
  }
  // A player who has to draw always can.
  claim if @phase == :drawing { not @stock.is_empty() }
  // The lays that can be taken back are the player's own, from the turn that's under way.
  claim @phase == :playing or @earlier_hands.is_empty()
  claim lays_lead_to(@hands[Int(@turn)], @earlier_hands, @melds, @turn)

// Each earlier hand is the next one plus a dance of the player's, and those are the last dances.
spec fn lays_lead_to(hand: [Card], earlier: [List<Card>], melds: [Meld], player: Player) -> Bool {
  had = earlier.last() else return true
  meld = melds.last() else return false
  meld.owner == player
    and every card: Card {
      had.count_of(card) == hand.count_of(card) + meld.dance.cards.count_of(card)
    }
    and lays_lead_to(had, earlier[..earlier.size - 1], melds[..melds.size - 1], player)
}

pub spec fn Game.hand(self, player: Player) -> [Card] { @hands[Int(player)] }

pub spec fn Game.top_discard(self) -> Card? { @discards.last() }

// The stock is too deep for what's left of the computer's turn to empty it.
pub spec fn Game.outlasts_computers_turn(self) -> Bool {
  match @phase {
    :drawing => @turn == :human or @stock.size > 8
    :playing => @turn == :computer and @stock.size > 7
    :over => false
  }
}

// A seed gives each player the same cards, whoever leads.
pub fn Game.deal(seed: Int, leader: Player = :human) -> Game {
  claim result.hands[0].size == 7 and result.hands[1].size == 7 and result.discards.size == 1
  claim result.outlasts_computers_turn()
  claim result.melds.is_empty() and result.turn == leader and result.phase == :drawing

  var stock = deck(), rng = random.new(seed)
  rng.shuffle(edit stock)

  var human_hand = List<Card>(), computer_hand = List<Card>()
  top_up(edit human_hand, edit stock)
  top_up(edit computer_hand, edit stock)
  face_up = stock.remove(stock.size - 1)
  Game { stock, discards: [face_up], hands: [human_hand, computer_hand], turn: leader }
}

// Fills a hand as far as the stock allows, and sorts it.
fn top_up(edit hand: List<Card>, edit stock: List<Card>) {
  claim every card: Card {
    hand.count_of(card) + stock.count_of(card)
      == (old hand).count_of(card) + (old stock).count_of(card)
  }

  claim stock.size == max((old stock).size - max(7 - (old hand).size, 0), 0)
  claim stock == (old stock)[..stock.size]
  claim hand.size + stock.size == (old hand).size + (old stock).size

  while hand.size < hand_size and not stock.is_empty() { hand.push(stock.remove(stock.size - 1)) }
  hand.sort_by(card => card.rank())
}
