import ./dances { Dance }
import ./game { Meld }
import ./helpers { card_of, run_of }

fn typed(line: Str) -> Command {
  parse(line, View {
    player: :human,
    phase: :playing,
    hand: run_of("middles/1 half_hey/2 circle_left/3"),
    top_discard: none,
    stock_size: 20,
    melds: [Meld { owner: :computer, dance: Dance.of(run_of("cross_over/1 cross_over/3")) }],
  })
}

test "cards are named by letter, in order" {
  expect typed(each("lay c a", "l ca", "  LAY C, A "))
    == :for_deal(:move(:lay(run_of("circle_left/3 middles/1"))))
  expect typed("x b") == :for_deal(:move(:discard(card_of("half_hey/2"))))
  expect typed("try b") == :for_deal(:rehearse(run_of("half_hey/2")))
}

test "a splice puts each card in its gap" {
  woven = run_of("half_hey/2 cross_over/1 cross_over/3 circle_left/3 middles/1")
  expect typed("splice 1 c2 b0 a2") == :for_deal(:move(:splice(0, woven)))
  expect typed("try 1 c2 b0 a2") == :for_deal(:rehearse_splice(0, woven))
}

test "each kind of mistyped line is told from the others" {
  expect typed(each("caper", "draw 2", "undo 2", "u a")) fails :unknown_command
  expect typed(each("lay", "try")) fails :no_cards
  expect typed(each("lay a d", "lay 1", "lay é", "x z", "splice 1 é0")) fails :no_such_card
  expect typed(each("lay a b a", "splice 1 a0 a1")) fails :repeated_card
  expect typed(each("x", "x ab", "x a b")) fails :not_one_card
  expect typed(
    each("s", "s a0", "s 0 a0", "s 2 a0", "s -9223372036854775808 a0")
  ) fails :no_such_dance
  expect typed(
    each("s 1", "s 1 a", "s 1 a3", "s 1 a-1", "s 1 a99999999999999999999")
  ) fails :no_such_gap
}

test "no line causes a panic" (rest: Text) {
  _ = typed(each("", "lay ", "x ", "try ", "s ", "s 1 ", "s 1 a") + rest) catch _ { return }
}
