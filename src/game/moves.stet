// The moves that change a game. Both players go through `Game.play`.
part of game

pub type Move =
  | draw
  | pick_up
  | lay(List<Card>)
  | take_back
  | splice(meld: Size, woven: List<Card>)
  | discard(Card)

pub type Refusal =
  | game_over
  | draw_first
  | already_drawn
  | no_discard
  | not_in_hand
  | no_such_dance
  | own_dance
  | no_lay

// Makes a move for the player whose turn it is.
pub fn Game.play(edit self, move: Move) {
  claim if fails { identical(self, old self) }
  claim if move is :draw { succeeds == (old @phase == :drawing) }
  claim if move is :pick_up {
    succeeds == (old @phase == :drawing and (old @discards).size > 0)
  }

  claim if move is :discard(card) { succeeds == (old self).can_play([card]) }
  claim if move is :lay(run) { succeeds == (old self).can_lay(run) }
  claim if move is :take_back { succeeds == ((old @earlier_hands).size > 0) }
  claim if move is :splice(at, woven) { succeeds == (old self).can_splice(at, woven) }
  claim if succeeds { changes_melds(move, old @turn, old @melds, @melds) }
  claim if succeeds { moves_cards(move, old self, self) }
  claim if succeeds { passes_turn(move, old self, self) }
  claim if succeeds { tracks_lays(move, old self, self) }

  // A meld that isn't a dance is rejected as that, with the whole run, so that it can be shown.
  claim (fails NotADance { .. }) == (old self).is_bad_meld(move)
  claim if fails NotADance { run: rejected } {
    move is :lay(run) | :splice(_, run) and rejected == run
  }

  // Nobody loses or gains a card by their rival's move.
  claim every player: Player {
    if player != old @turn { @hands[Int(player)] == (old @hands)[Int(player)] }
  }

  // The result of a game stands.
  claim if old @phase == :over { fails }

  if @phase == :over { fail Refusal.game_over }
  is_draw = move is :draw | :pick_up
  if is_draw and @phase == :playing { fail Refusal.already_drawn }
  if not is_draw and move is not :take_back and @phase == :drawing { fail Refusal.draw_first }

  match move {
    :draw => @draw()
    :pick_up => @pick_up()
    :lay(run) => @lay(run)
    :take_back => @take_back()
    :splice(at, woven) => @splice(at, woven)
    :discard(card) => @discard(card)
  }

  if move is :discard(_) or @hands[Int(@turn)].is_empty() { @end_turn() }
}

fn Game.draw(edit self) {
  proved require @phase == :drawing

  card = @stock.pop() else panic("the game ends when the stock runs out")
  @hands[Int(@turn)].push(card)
  @phase = :playing
}

fn Game.pick_up(edit self) {
  proved require @phase == :drawing

  card = @discards.pop() else fail Refusal.no_discard
  @hands[Int(@turn)].push(card)
  @phase = :playing
}

fn Game.lay(edit self, run: [Card]) {
  proved require @phase == :playing

  rest = remaining(@hands[Int(@turn)], run) else fail Refusal.not_in_hand
  dance = Dance.of(run)
  @earlier_hands.push(replace(edit @hands[Int(@turn)], rest))
  @melds.push(Meld { owner: @turn, dance })
}

fn Game.take_back(edit self) {
  @hands[Int(@turn)] = @earlier_hands.pop() else fail Refusal.no_lay
  @melds.truncate(@melds.size - 1)
}

fn Game.splice(edit self, at: Size, woven: [Card]) {
  meld = @melds.get(at) else fail Refusal.no_such_dance
  if meld.owner == @turn { fail Refusal.own_dance }

  extra = splices.added(meld.dance, woven)
  rest = remaining(@hands[Int(@turn)], extra) else fail Refusal.not_in_hand
  dance = splices.splice(meld.dance, woven)
  @hands[Int(@turn)] = rest
  @melds[at] = Meld { owner: @turn, dance }
  @earlier_hands.clear()
}

fn Game.discard(edit self, card: Card) {
  @hands[Int(@turn)] = remaining(@hands[Int(@turn)], [card]) else fail Refusal.not_in_hand
  @discards.push(card)
  @earlier_hands.clear()
}

fn Game.end_turn(edit self) {
  @earlier_hands.clear()
  top_up(edit @hands[Int(@turn)], edit @stock)
  @turn = @turn.rival()
  @phase = if @stock.is_empty() { :over } else { :drawing }
}
