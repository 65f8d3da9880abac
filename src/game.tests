import ./dances { NotADance }
import ./helpers { card_of, finished_rounds, run_of }

// A game in which the human has drawn, and all the other cards are in the stock.
fn holding(hand: Str, melds: List<Meld> = []) -> Game {
  dealt = run_of(hand) + melds.flat_map(meld => meld.dance.cards)
  Game {
    stock: deck().filter(card => not dealt.has(card)),
    discards: [],
    hands: [run_of(hand), []],
    melds,
    phase: :playing,
  }
}

test "a deal gives each player seven cards, and turns one up" (seed: Int) {
  game = Game.deal(seed)
  expect (game.hands[0].size, game.hands[1].size, game.discards.size) == (7, 7, 1)
  expect game == Game.deal(seed)
}

test "the cards are dealt the same whoever leads" (seed: Int) {
  expect Game.deal(seed, :computer) == Game { ..Game.deal(seed), turn: :computer }
}

test "a turn is one draw and then one discard" {
  var game = Game.deal(1)
  card = game.hands[0][0]
  expect game.play(:discard(card)) fails :draw_first
  game.play(:draw)
  expect game.play(each(Move.draw, Move.pick_up)) fails :already_drawn
  expect game.play(:discard(game.hands[1][0])) fails :not_in_hand
  game.play(:discard(card))

  expect (game.turn, game.phase) == (:computer, :drawing)
  game.play(:pick_up)
  expect game.view(:computer).hand.last() == card
}

test "a dance scores its bars, and the hand is topped up after the discard" {
  var game = holding("cross_over/3 half_hey/2 half_rounds/3 middles/1")
  expect game.play(:lay(run_of("cross_over/3 middles/1"))) fails NotADance { .. }
  expect game.play(:lay(run_of("half_hey/2 half_hey/2"))) fails :not_in_hand
  game.play(:lay(run_of("cross_over/3 half_hey/2 half_rounds/3")))
  view = game.view(:human)
  expect (view.score(:human), view.score(:computer), view.hand.size) == (2, 0, 1)

  game.play(:discard(card_of("middles/1")))
  expect game.hands[0].size == 7
}

test "laying the last card ends the turn with no discard" {
  var game = holding("middles/1 middles/3")
  game.play(:lay(run_of("middles/1 middles/3")))
  expect (game.turn, game.hands[0].size) == (:computer, 7)
  expect game.play(:pick_up) fails :no_discard
}

test "the game ends after the turn that empties the stock" {
  var game = Game.deal(1)
  for _ in 0..57 {
    game.play(:draw)
    game.play(:discard(game.view(game.turn).hand[0]))
  }

  expect game.phase == :over
  expect game.play(:pick_up) fails :game_over
}

test "a top-up that empties the stock ends the game, even if the hand stays short" {
  (stock_size, hand_after, phase) =
    each((1, 1, Phase.over), (7, 7, Phase.over), (8, 7, Phase.drawing))
  full = holding("middles/1 middles/3")
  var game = Game { ..full, stock: full.stock[..stock_size], discards: full.stock[stock_size..] }
  game.play(:lay(run_of("middles/1 middles/3")))
  expect (game.hands[0].size, game.phase) == (hand_after, phase)
}

test "a splice from the hand steals a rival's dance" {
  rivals = Meld { owner: :computer, dance: Dance.of(run_of("cross_over/1 cross_over/3")) }
  var game = holding("circle_left/1 circle_left/3 middles/1", [rivals])
  woven = run_of("cross_over/1 circle_left/1 cross_over/3 circle_left/3")
  unheld = run_of("cross_over/1 circle_right/1 cross_over/3 circle_right/3")
  expect game.play(:splice(1, woven)) fails :no_such_dance
  expect game.play(:splice(0, unheld)) fails :not_in_hand

  game.play(:splice(0, woven))
  view = game.view(:human)
  expect (view.score(:human), view.score(:computer), view.hand) == (2, 0, run_of("middles/1"))
  expect game.play(:splice(0, woven)) fails :own_dance
}

test "lays are taken back from the latest, even if they're finished or safe" {
  run = each("middles/1 middles/3", "half_rounds/1 half_rounds/3", finished_rounds)
  start = holding("cross_over/3 {run} half_hey/2 cross_over/1")
  var game = copy start
  game.play(:lay(run_of("cross_over/1 cross_over/3")))
  after_first = game
  game.play(:lay(run_of(run).reversed()))

  game.play(:take_back)
  expect game == after_first
  game.play(:take_back)
  expect game == start
  expect game.play(:take_back) fails :no_lay
}

test "a lay stands once its turn ends, by a discard or with the last card" {
  var game = holding("middles/1 middles/3 half_hey/1 half_hey/3")
  game.play(:lay(run_of("middles/1 middles/3")))
  game.play(each(Move.discard(card_of("half_hey/1")), Move.lay(run_of("half_hey/1 half_hey/3"))))
  for _ in 0..2 {
    expect game.play(:take_back) fails :no_lay
    game.play(:draw)
    expect game.play(:take_back) fails :no_lay
    game.play(:discard(game.view(game.turn).hand[0]))
  }
}

test "a steal makes the lays before it stand, but not those after it" {
  rivals = Meld { owner: :computer, dance: Dance.of(run_of("cross_over/1 cross_over/3")) }
  var game = holding(
    "circle_left/1 circle_left/3 middles/1 middles/3 half_hey/1 half_hey/3 middles/2",
    [rivals],
  )
  game.play(:lay(run_of("middles/1 middles/3")))
  game.play(:splice(0, run_of("cross_over/1 circle_left/1 cross_over/3 circle_left/3")))
  after_steal = game
  game.play(:lay(run_of("half_hey/1 half_hey/3")))
  game.play(:take_back)
  expect game == after_steal
  expect game.play(:take_back) fails :no_lay
}

test "a saved game is refused if taking back would change the cards, or undo another turn" {
  var game = holding("middles/1 middles/3 half_hey/2")
  had = game.hands[0]
  game.play(:lay(run_of("middles/1 middles/3")))
  saved = game.stand_in()
  expect Game.from_stand_in(saved) == game

  for forged in [
    SavedGame { ..saved, earlier_hands: [had + [game.stock[0]]] },
    SavedGame { ..saved, earlier_hands: [had[1..]] },
    SavedGame { ..saved, earlier_hands: [had, had] },
    SavedGame { ..saved, melds: [Meld { ..game.melds[0], owner: :computer }] },
    SavedGame { ..saved, phase: :drawing },
  ] {
    expect Game.from_stand_in(forged) is none
  }
}
