// The state of a game, and the moves that change it. Both players go through `Game.play`.
import random
import ./cards { Card, are_same_cards, deck, is_whole_deck, remaining }
import ./dances { Dance, NotADance, dances_home }
import ./splices { is_splice, is_woven_into }

pub const hand_size = 7

pub type Player = human | computer

pub fn Player.rival(self) -> Player {
  match self {
    :human => :computer
    :computer => :human
  }
}

pub type Phase = drawing | playing | over

pub data Meld { owner: Player, dance: Dance }

pub type Move =
  | draw
  | pick_up
  | lay(List<Card>)
  | take_back
  | splice(meld: Size, woven: List<Card>)
  | discard(Card)

pub type Refusal =
  | game_over
  | draw_first
  | already_drawn
  | no_discard
  | not_in_hand
  | no_such_dance
  | own_dance
  | no_lay

// The top of a pile is the end of its list.
pub type Game {
  stock: List<Card>,
  discards: List<Card>,
  hands: [List<Card>; 2],
  pub readonly melds: List<Meld> = [],
  pub readonly turn: Player = :human,
  pub readonly phase: Phase = :drawing,
  // The player's hand from before each lay that can still be taken back, with the latest last.
  earlier_hands: List<List<Card>> = [],
}
  // Every card is in exactly one hand, pile or meld.
  claim every card: Card {
    @stock.count_of(card)
        + @discards.count_of(card)
        + @hands[0].count_of(card)
        + @hands[1].count_of(card)
        + @melds.sum(meld => meld.dance.cards.count_of(card))
      == 1
  }
  // A player who has to draw always can.
  claim if @phase == :drawing { not @stock.is_empty() }
  // The lays that can be taken back are the player's own, from the turn that's under way.
  claim @phase == :playing or @earlier_hands.is_empty()
  claim lays_lead_to(@hands[Int(@turn)], @earlier_hands, @melds, @turn)

// Each earlier hand is the next one plus a dance of the player's, and those are the last dances.
spec fn lays_lead_to(hand: [Card], earlier: [List<Card>], melds: [Meld], player: Player) -> Bool {
  had = earlier.last() else return true
  meld = melds.last() else return false
  meld.owner == player
    and every card: Card {
      had.count_of(card) == hand.count_of(card) + meld.dance.cards.count_of(card)
    }
    and lays_lead_to(had, earlier[..earlier.size - 1], melds[..melds.size - 1], player)
}

// A game as it's saved, which has to be checked before it's played.
pub data SavedGame {
  stock: List<Card>,
  discards: List<Card>,
  hands: [List<Card>; 2],
  melds: List<Meld>,
  turn: Player,
  phase: Phase,
  earlier_hands: List<List<Card>> = [],
}

pub Game is StandIn {
  fn stand_in(self) -> SavedGame {
    Game { stock, discards, hands, melds, turn, phase, earlier_hands } = self
    SavedGame { stock, discards, hands, melds, turn, phase, earlier_hands }
  }

  fn from_stand_in(take saved: SavedGame) -> Game? {
    SavedGame { stock, discards, hands, melds, turn, phase, earlier_hands } = take saved
    if not is_whole_deck(stock + discards + hands[0] + hands[1] + danced(melds)) { return none }
    if phase == :drawing and stock.is_empty() { return none }
    if phase != :playing and not earlier_hands.is_empty() { return none }
    if not can_retrace(hands[Int(turn)], earlier_hands, melds, turn) { return none }
    Game { stock, discards, hands, melds, turn, phase, earlier_hands }
  }
}

fn can_retrace(hand: [Card], earlier: [List<Card>], melds: [Meld], player: Player) -> Bool {
  claim result == lays_lead_to(hand, earlier, melds, player)

  had = earlier.last() else return true
  meld = melds.last() else return false
  meld.owner == player
    and are_same_cards(had, hand + meld.dance.cards)
    and can_retrace(had, earlier[..earlier.size - 1], melds[..melds.size - 1], player)
}

fn danced(melds: [Meld]) -> List<Card> {
  claim every card: Card {
    result.count_of(card) == melds.sum(meld => meld.dance.cards.count_of(card))
  }

  var found = List<Card>()
  for at, next in melds {
    invariant every card: Card {
      found.count_of(card) == melds[..at].sum(meld => meld.dance.cards.count_of(card))
    }

    found.extend(next.dance.cards)
  }

  found
}

// A seed gives each player the same cards, whoever leads.
pub fn Game.deal(seed: Int, leader: Player = :human) -> Game {
  claim result.hands[0].size == 7 and result.hands[1].size == 7 and result.discards.size == 1
  claim result.outlasts_computers_turn()
  claim result.melds.is_empty() and result.turn == leader and result.phase == :drawing

  var stock = deck(), rng = random.new(seed)
  rng.shuffle(edit stock)

  var human_hand = List<Card>(), computer_hand = List<Card>()
  top_up(edit human_hand, edit stock)
  top_up(edit computer_hand, edit stock)
  face_up = stock.remove(stock.size - 1)
  Game { stock, discards: [face_up], hands: [human_hand, computer_hand], turn: leader }
}

// Fills a hand as far as the stock allows, and sorts it.
fn top_up(edit hand: List<Card>, edit stock: List<Card>) {
  claim every card: Card {
    hand.count_of(card) + stock.count_of(card)
      == (old hand).count_of(card) + (old stock).count_of(card)
  }

  claim stock.size == max((old stock).size - max(7 - (old hand).size, 0), 0)
  claim stock == (old stock)[..stock.size]
  claim hand.size + stock.size == (old hand).size + (old stock).size

  while hand.size < hand_size and not stock.is_empty() { hand.push(stock.remove(stock.size - 1)) }
  hand.sort_by(card => card.rank())
}

// Makes a move for the player whose turn it is.
pub fn Game.play(edit self, move: Move) {
  claim if fails { identical(self, old self) }
  claim if move is :draw { succeeds == (old @phase == :drawing) }
  claim if move is :pick_up {
    succeeds == (old @phase == :drawing and (old @discards).size > 0)
  }

  claim if move is :discard(card) { succeeds == (old self).can_play([card]) }
  claim if move is :lay(run) { succeeds == (old self).can_lay(run) }
  claim if move is :take_back { succeeds == ((old @earlier_hands).size > 0) }
  claim if move is :splice(at, woven) { succeeds == (old self).can_splice(at, woven) }
  claim if succeeds { changes_melds(move, old @turn, old @melds, @melds) }
  claim if succeeds { moves_cards(move, old self, self) }
  claim if succeeds { passes_turn(move, old self, self) }
  claim if succeeds { tracks_lays(move, old self, self) }

  // A meld that isn't a dance is rejected as that, with the whole run, so that it can be shown.
  claim (fails NotADance { .. }) == (old self).is_bad_meld(move)
  claim if fails NotADance { run: rejected } {
    move is :lay(run) | :splice(_, run) and rejected == run
  }

  // Nobody loses or gains a card by their rival's move.
  claim every player: Player {
    if player != old @turn { @hands[Int(player)] == (old @hands)[Int(player)] }
  }

  // The result of a game stands.
  claim if old @phase == :over { fails }

  if @phase == :over { fail Refusal.game_over }
  is_draw = move is :draw | :pick_up
  if is_draw and @phase == :playing { fail Refusal.already_drawn }
  if not is_draw and move is not :take_back and @phase == :drawing { fail Refusal.draw_first }

  match move {
    :draw => @draw()
    :pick_up => @pick_up()
    :lay(run) => @lay(run)
    :take_back => @take_back()
    :splice(at, woven) => @splice(at, woven)
    :discard(card) => @discard(card)
  }

  if move is :discard(_) or @hands[Int(@turn)].is_empty() { @end_turn() }
}

spec fn Game.can_play(self, played: [Card]) -> Bool {
  @phase == :playing
    and every card: Card { played.count_of(card) <= @hands[Int(@turn)].count_of(card) }
}

spec fn Game.can_lay(self, run: [Card]) -> Bool { @can_play(run) and dances_home(run) }

spec fn Game.can_splice(self, at: Size, woven: [Card]) -> Bool {
  meld = @melds.get(at) else return false
  meld.owner != @turn
    and @can_play(woven.filter(card => not meld.dance.cards.has(card)))
    and is_splice(meld.dance, woven)
}

spec fn Game.is_bad_meld(self, move: Move) -> Bool {
  @can_play(spent(move, @melds)) and match move {
    :lay(run) => not dances_home(run)
    :splice(at, woven) => @melds.get(at) is some(meld)
      and meld.owner != @turn
      and is_woven_into(meld.dance, woven)
      and not dances_home(woven)
    :draw | :pick_up | :take_back | :discard(_) => false
  }
}

// A lay adds one dance for the player, taking it back removes it, and a splice replaces one. The
// others stay as they are.
spec fn changes_melds(move: Move, player: Player, before: [Meld], after: [Meld]) -> Bool {
  match move {
    :lay(run) => after.last() is some(meld)
      and meld.owner == player
      and meld.dance.cards == run
      and after == before + [meld]
    :take_back => before.last() is some(meld) and meld.owner == player and before == after + [meld]
    :splice(at, woven) => at < before.size
      and after.get(at) is some(meld)
      and meld.owner == player
      and meld.dance.cards == woven
      and after == before.with_item_at(at, meld)
    :draw | :pick_up | :discard(_) => after == before
  }
}

// The cards that a move takes out of its player's hand.
pub spec fn spent(move: Move, melds: [Meld]) -> [Card] {
  match move {
    :draw | :pick_up | :take_back => []
    :lay(run) => run
    :splice(at, woven) => {
      meld = melds.get(at) else return []
      woven.filter(card => not meld.dance.cards.has(card))
    }
    :discard(card) => [card]
  }
}

spec fn Game.cards_kept(self, move: Move) -> Int {
  @hands[Int(@turn)].size - spent(move, @melds).size
}

spec fn Game.ends_turn(self, move: Move) -> Bool {
  match move {
    :draw | :pick_up | :take_back => false
    :lay(_) | :splice(_, _) => @cards_kept(move) == 0
    :discard(_) => true
  }
}

// What a move does to the two piles and its player's hand.
spec fn moves_cards(move: Move, before: Game, after: Game) -> Bool {
  had = before.hands[Int(before.turn)]
  hand = after.hands[Int(before.turn)]
  match move {
    :draw => takes_top(before.stock, had, after.stock, hand) and after.discards == before.discards
    :pick_up =>
      takes_top(before.discards, had, after.discards, hand) and after.stock == before.stock
    :lay(_) | :splice(_, _) => after.discards == before.discards and spends(move, before, after)
    :take_back => after.stock == before.stock
      and after.discards == before.discards
      and before.melds.last() is some(meld)
      and every card: Card {
        hand.count_of(card) == had.count_of(card) + meld.dance.cards.count_of(card)
      }
    :discard(card) => after.discards == before.discards + [card] and spends(move, before, after)
  }
}

spec fn takes_top(pile: [Card], hand: [Card], pile_after: [Card], hand_after: [Card]) -> Bool {
  pile.last() is some(top) and pile_after == pile[..pile.size - 1] and hand_after == hand + [top]
}

// The spent cards leave the hand. If that ends the turn, the top of the stock fills it to seven.
spec fn spends(move: Move, before: Game, after: Game) -> Bool {
  wanted = if before.ends_turn(move) { max(7 - before.cards_kept(move), 0) } else { 0 }
  left = max(before.stock.size - wanted, 0)
  after.stock == before.stock[..left] and every card: Card {
    after.hands[Int(before.turn)].count_of(card) + spent(move, before.melds).count_of(card)
      == before.hands[Int(before.turn)].count_of(card) + before.stock[left..].count_of(card)
  }
}

spec fn passes_turn(move: Move, before: Game, after: Game) -> Bool {
  if not before.ends_turn(move) { return after.turn == before.turn and after.phase == :playing }
  after.turn != before.turn and after.phase == if after.stock.size == 0 { :over } else { :drawing }
}

// A lay that doesn't end the turn can be taken back, for the hand that it was made from. Any other
// move makes every lay stand.
spec fn tracks_lays(move: Move, before: Game, after: Game) -> Bool {
  match move {
    :lay(_) if not before.ends_turn(move) =>
      after.earlier_hands == before.earlier_hands + [before.hands[Int(before.turn)]]
    :take_back => before.earlier_hands == after.earlier_hands + [after.hands[Int(before.turn)]]
    :draw | :pick_up | :lay(_) | :splice(_, _) | :discard(_) => after.earlier_hands.is_empty()
  }
}

// Taking back a lay leaves the whole game as it was, so the lay before it can be taken back in the
// same way. No game runs this code.
pub fn taking_back_undoes_a_lay(edit game: Game, run: [Card]) -> ProofOnly<Bool> fails nothing {
  claim result

  before = game
  game.play(:lay(run)) catch _ { return proof_only(true) }
  if game.turn != before.turn { return proof_only(true) }

  game.play(:take_back) catch _ { return proof_only(false) }
  proof_only(identical(game, before))
}

fn Game.draw(edit self) {
  proved require @phase == :drawing

  card = @stock.pop() else panic("the game ends when the stock runs out")
  @hands[Int(@turn)].push(card)
  @phase = :playing
}

fn Game.pick_up(edit self) {
  proved require @phase == :drawing

  card = @discards.pop() else fail Refusal.no_discard
  @hands[Int(@turn)].push(card)
  @phase = :playing
}

fn Game.lay(edit self, run: [Card]) {
  proved require @phase == :playing

  rest = remaining(@hands[Int(@turn)], run) else fail Refusal.not_in_hand
  dance = Dance.of(run)
  @earlier_hands.push(replace(edit @hands[Int(@turn)], rest))
  @melds.push(Meld { owner: @turn, dance })
}

fn Game.take_back(edit self) {
  @hands[Int(@turn)] = @earlier_hands.pop() else fail Refusal.no_lay
  @melds.truncate(@melds.size - 1)
}

fn Game.splice(edit self, at: Size, woven: [Card]) {
  meld = @melds.get(at) else fail Refusal.no_such_dance
  if meld.owner == @turn { fail Refusal.own_dance }

  extra = splices.added(meld.dance, woven)
  rest = remaining(@hands[Int(@turn)], extra) else fail Refusal.not_in_hand
  dance = splices.splice(meld.dance, woven)
  @hands[Int(@turn)] = rest
  @melds[at] = Meld { owner: @turn, dance }
  @earlier_hands.clear()
}

fn Game.discard(edit self, card: Card) {
  @hands[Int(@turn)] = remaining(@hands[Int(@turn)], [card]) else fail Refusal.not_in_hand
  @discards.push(card)
  @earlier_hands.clear()
}

fn Game.end_turn(edit self) {
  @earlier_hands.clear()
  top_up(edit @hands[Int(@turn)], edit @stock)
  @turn = @turn.rival()
  @phase = if @stock.is_empty() { :over } else { :drawing }
}

// All that one player can see.
pub data View {
  player: Player,
  phase: Phase,
  hand: List<Card>,
  top_discard: Card?,
  stock_size: Size,
  melds: List<Meld>,
}

pub spec fn Game.hand(self, player: Player) -> [Card] { @hands[Int(player)] }

pub spec fn Game.top_discard(self) -> Card? { @discards.last() }

// The stock is too deep for what's left of the computer's turn to empty it.
pub spec fn Game.outlasts_computers_turn(self) -> Bool {
  match @phase {
    :drawing => @turn == :human or @stock.size > 8
    :playing => @turn == :computer and @stock.size > 7
    :over => false
  }
}

pub fn Game.view(self, player: Player) -> View {
  claim result.hand == @hand(player) and result.top_discard == @top_discard()
  claim result.melds == @melds and result.stock_size == @stock.size
  claim result.player == player and result.phase == @phase

  View {
    player,
    phase: @phase,
    hand: @hands[Int(player)],
    top_discard: @discards.last(),
    stock_size: @stock.size,
    melds: @melds,
  }
}

// Games that differ only in the rival's hand and the cards of the stock look the same.
pub proof fn view_hides_other_cards(a: Game, b: Game, player: Player) {
  require a.hands[Int(player)] == b.hands[Int(player)] and a.stock.size == b.stock.size
  require a.discards == b.discards and a.melds == b.melds and a.phase == b.phase
  claim a.view(player) == b.view(player)
}

// Whether the game could end before the player whose turn it is gets another. A turn can use a
// card for its draw and a whole hand for its top-up, and the rival's turn follows this one.
pub fn View.could_be_last_turn(self) -> Bool {
  draws_left = if @phase == :drawing { 2 } else { 1 }
  @stock_size <= draws_left + 2 * hand_size
}

// A player scores a point for each bar of the dances that they own.
pub fn View.score(self, player: Player) -> Int {
  claim result * 4 == @melds.sum(meld => hops_for(player, meld))

  @melds.sum(meld => if meld.owner == player { meld.dance.bars() } else { 0 })
}

pub spec fn hops_for(player: Player, meld: Meld) -> Int {
  if meld.owner == player { meld.dance.cards.sum(card => card.hops) } else { 0 }
}
