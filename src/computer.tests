import ./dances { Dance }
import ./game { Game, Meld }
import ./helpers { card_of, run_of }

fn view_of(hand: Str) -> View {
  View {
    player: :computer,
    phase: :playing,
    hand: run_of(hand),
    top_discard: none,
    stock_size: 20,
    melds: [],
  }
}

// Plays a whole game, and returns the first player's lead. It fails if a move is refused.
fn lead_after_game(seed: Int, first: Level, second: Level) -> Int {
  var state = Game.deal(seed)
  while state.phase != :over {
    mover = Computer(if state.turn == :human { first } else { second })
    state.play(mover.choose(state.view(state.turn)))
  }

  view = state.view(:human)
  view.score(:human) - view.score(:computer)
}

test "the computer picks up the discard only to play it" {
  view = View { ..view_of("middles/1 half_hey/2"), phase: :drawing }
  expect Computer(:fool).choose(View { ..view, top_discard: card_of("middles/3") }) == :pick_up
  expect Computer(:fool).choose(View { ..view, top_discard: card_of("middles/2") }) == :draw
  expect Computer(:fool).choose(view) == :draw
}

test "the computer would rather steal a dance than lay a small one" {
  melds = [Meld { owner: :human, dance: Dance.of(run_of("cross_over/1 cross_over/3")) }]
  view = view_of("middles/1 middles/3 circle_left/1 circle_left/3")
  expect Computer(:fool).choose(view) == :lay(run_of("middles/1 middles/3"))
  expect Computer(:fool).choose(View { ..view, melds }) is :splice(0, _)
}

test "the Foreman sees a dance of four cards, which the Fool misses" {
  view = view_of("first_corners/3 second_corners/3 middles/3 half_rounds/3")
  expect Computer(:foreman).choose(view) == :lay(view.hand)
  expect Computer(:fool).choose(view) is :discard(_)
}

test "the Squire doesn't spend the cards for a steal on one long dance" {
  melds = [Meld { owner: :human, dance: Dance.of(run_of("cross_over/1 cross_over/3")) }]
  view =
    view_of("first_corners/2 second_corners/2 middles/3 half_rounds/3 circle_left/3 circle_right/3")
  expect Dance.of(view.hand).bars() == 4
  expect Computer(:squire).choose(View { ..view, melds }) is :splice(0, _)
}

test "the computer plays whole games by the rules, and a higher level beats the one below" {
  set_time_limit(120s)
  (weaker, stronger) = each((Level.fool, Level.foreman), (Level.foreman, Level.squire))
  var lead = 0
  for seed in 0..20 { lead += lead_after_game(seed, weaker, stronger) }
  expect lead < 0
}

test "the computer withholds a card that the human seems to need, unless it has no other" {
  view = view_of("middles/1 half_hey/2")
  var rival = Computer(each(Level.all))
  expect rival.choose(view) == :discard(card_of("middles/1"))
  expect not is_withholding(card_of("middles/1"), view.hand)

  rival.tells.note(:took(card_of("middles/3").face()))
  expect rival.choose(view) == :discard(card_of("half_hey/2"))
  expect is_withholding(card_of("half_hey/2"), view.hand)
  expect rival.choose(view_of("middles/1")) == :discard(card_of("middles/1"))
}
