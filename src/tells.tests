import ./dances { Dance }
import ./helpers { face_of, faces_of, run_of }

test "picking up a card shows a need for its partner, and for its figure" {
  var tells = Tells()
  tells.note(:took(face_of("middles/1")))
  expect faces_of("middles/3 middles/2 half_hey/3").map(face => tells.need(face, []))
    == [:completes_play, :collects_figure, :unknown]

  tells.note(:discarded(face_of("middles/1")))
  expect tells == Tells()
}

test "a need fades once the card is played and its figure is passed over" {
  var tells = Tells()
  tells.note(:took(face_of("middles/1")))
  tells.note(:played(faces_of("middles/1 middles/3")))
  expect tells.need(face_of("middles/3"), []) == :collects_figure

  tells.note(:drew(face_of("middles/2")))
  expect tells == Tells()
}

test "a rejected splice shows what would mend it" {
  melds = [Meld { owner: :computer, dance: Dance.of(run_of("cross_over/1 cross_over/3")) }]
  view = game.View { ..game.Game.deal(1).view(:computer), melds }
  var tells = Tells()
  tells.note(
    sightings.rejected(:splice(0, run_of("first_corners/2 cross_over/1 cross_over/3")), view)
  )
  expect tells.held == faces_of("first_corners/2")
  expect tells.need(face_of("second_corners/2"), melds) == :completes_play
  expect tells.need(face_of("second_corners/2"), []) == :unknown
}

test "look-alikes only count as two if they're shown together, or the second is taken" {
  var tells = Tells()
  for _ in 0..2 { tells.note(:showed(faces_of("middles/3"))) }
  expect tells.held.size == 1

  tells.note(:showed(faces_of("middles/3 middles/3")))
  expect tells.held.size == 2

  tells.note(:took(face_of("middles/3")))
  expect tells.held.size == 3

  tells.note(
    each(Sighting.discarded(face_of("middles/3")), Sighting.played(faces_of("middles/1 middles/3")))
  )
  expect tells.held == faces_of("middles/3 middles/3")
}

test "a card can be needed for a splice into a dance that has one like it" {
  dance = Dance.of(
    run_of(
      each(
        "circle_left/2 cross_over/1 circle_left/2' cross_over/3",
        "circle_left/2' cross_over/1 circle_left/2'' cross_over/3",
      )
    )
  )
  var tells = Tells()
  tells.note(:showed(faces_of("circle_left/2")))
  expect tells.need(face_of("circle_left/2"), [Meld { owner: :computer, dance }]) == :completes_play
}
