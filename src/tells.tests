import ./dances { Dance }
import ./helpers { card_of, run_of }

test "picking up a card shows a need for its partner, and for its figure" {
  var tells = Tells()
  tells.note_move(:pick_up, card_of("middles/1"))
  expect run_of("middles/3 middles/2 half_hey/3").map(card => tells.need(card, []))
    == [:completes_play, :collects_figure, :unknown]

  tells.note_move(:discard(card_of("middles/1")), none)
  expect tells == Tells()
}

test "a need fades once the card is played and its figure is passed over" {
  var tells = Tells()
  tells.note_move(:pick_up, card_of("middles/1"))
  tells.note_move(:lay(run_of("middles/1 middles/3")), none)
  expect tells.need(card_of("middles/3'"), []) == :collects_figure

  tells.note_move(:draw, card_of("middles/2"))
  expect tells == Tells()
}

test "a rejected splice shows what would mend it" {
  melds = [Meld { owner: :computer, dance: Dance.of(run_of("cross_over/1 cross_over/3")) }]
  var tells = Tells()
  tells.note_rejected(run_of("first_corners/2 cross_over/1 cross_over/3"), melds)
  expect tells.held == run_of("first_corners/2")
  expect tells.need(card_of("second_corners/2"), melds) == :completes_play
  expect tells.need(card_of("second_corners/2"), []) == :unknown
}
