import random
import ./cards { Card, deck, faces }
import ./dances { Dance, is_dance }
import ./game { Move }
import ./helpers { card_of, every_insertion, face_of, faces_of, is_accepted, run_of }

test "picking up a card shows a need for its partner, and for its figure" {
  var tells = Tells()
  tells.note(:took(face_of("middles/1")))
  expect faces_of("middles/3 middles/2 half_hey/3").map(face => tells.need(face, []))
    == [:completes_play(2), :collects_figure, :unknown]

  tells.note(:discarded(face_of("middles/1")))
  expect tells == Tells()
}

test "a need fades once the card is played and its figure is passed over" {
  var tells = Tells()
  tells.note(:took(face_of("middles/1")))
  tells.note(:laid(faces_of("middles/1 middles/3")))
  expect tells.need(face_of("middles/3"), []) == :collects_figure

  tells.note(:drew(face_of("middles/2")))
  expect tells == Tells()
}

test "a rejected splice shows what would mend it" {
  melds = [Meld { owner: :computer, dance: Dance.of(run_of("cross_over/1 cross_over/3")) }]
  view = game.View { ..game.Game.deal(1).view(:computer), melds }
  var tells = Tells()
  tells.note(
    sightings.rejected(:splice(0, run_of("first_corners/2 cross_over/1 cross_over/3")), view)
  )
  expect tells.held == faces_of("first_corners/2")
  expect tells.need(face_of("second_corners/2"), melds) == :completes_play(2)
  expect tells.need(face_of("second_corners/2"), []) == :unknown
}

test "a splice's ending stands until a card like one of yours leaves, or its dance is stolen" {
  dances = [run_of("half_hey/1 half_hey/3"), run_of("cross_over/1 cross_over/3")]
  melds = dances.map(run => Meld { owner: :computer, dance: Dance.of(run) })
  view = game.View { ..game.Game.deal(1).view(:computer), melds }
  (next, still_stands) = each(
    (Move.draw, true),
    (Move.discard(card_of("circle_left/2''")), false),
    (Move.lay(run_of("circle_left/2 circle_right/2")), false),
    (Move.discard(card_of("cross_over/1'")), true),
    (Move.lay(run_of("middles/1 middles/3")), true),
    (Move.splice(0, run_of("half_hey/1 circle_left/1 half_hey/3 circle_left/3")), true),
    (Move.splice(1, run_of("cross_over/1 circle_left/1 cross_over/3 circle_left/3")), false),
  )
  near_miss = Move.splice(1, run_of("cross_over/1 circle_left/2 cross_over/3"))
  var tells = Tells()
  tells.note(sightings.rejected(near_miss, view))
  tells.note(sightings.accepted(next, view))
  expect (tells.need(face_of("circle_left/2"), melds) == :named_ending) == still_stands
}

test "look-alikes only count as two if they're shown together, or the second is taken" {
  var tells = Tells()
  for _ in 0..2 { tells.note(:showed(faces_of("middles/3"), none)) }
  expect tells.held.size == 1

  tells.note(:showed(faces_of("middles/3 middles/3"), none))
  expect tells.held.size == 2

  tells.note(:took(face_of("middles/3")))
  expect tells.held.size == 3

  tells.note(
    each(Sighting.discarded(face_of("middles/3")), Sighting.laid(faces_of("middles/1 middles/3")))
  )
  expect tells.held == faces_of("middles/3 middles/3")
}

test "a card can be needed for a splice into a dance that has one like it" {
  dance = Dance.of(
    run_of(
      each(
        "circle_left/2 cross_over/1 circle_left/2' cross_over/3",
        "circle_left/2' cross_over/1 circle_left/2'' cross_over/3",
      )
    )
  )
  var tells = Tells()
  tells.note(:showed(faces_of("circle_left/2"), none))
  expect tells.need(face_of("circle_left/2"), [Meld { owner: :computer, dance }])
    == :completes_play(2)
}

// The cards that would make a run legal if they went somewhere in it. The run is a lay, or a splice
// into `stolen`.
fn menders(run: [Card], stolen: Dance?) -> List<Card> {
  deck().filter(
    card => not run.has(card) and every_insertion(run, [card], 1)[1..].any(longer => {
      if stolen is some(dance) { is_accepted(dance, longer) } else { is_dance(longer) }
    })
  )
}

test "however many cards were shown, each card that would mend their meld is needed" {
  set_time_limit(120s)
  shown_size = each(1..=7)
  pair = Dance.of(run_of("circle_left/1 circle_right/3"))
  stolen: Dance? = if each(false, true) { pair } else { none }
  base = stolen?.cards else []
  melds = [Meld { owner: if stolen is none { :human } else { :computer }, dance: pair }]

  var rng = random.new(1), mended = 0
  for _ in 0..1000 {
    var shown = deck().filter(card => not base.has(card)), run = copy base
    rng.shuffle(edit shown)
    shown.truncate(shown_size)
    for card in shown { run.insert(rng.below(run.size + 1), card) }

    var tells = Tells()
    tells.note(:showed(faces(shown), none))
    for face in Set.of(faces(menders(run, stolen))) {
      expect tells.need(face, melds) is :completes_play(size) and size <= shown_size + 1
      mended += 1
    }

    if mended >= 15 { break }
  }

  expect mended >= 15
}

test "a lay that's taken back is remembered, on top of any look-alike that was seen" {
  var tells = Tells()
  tells.note(:took(face_of("middles/1")))
  tells.note(:laid(faces_of("middles/1 middles/3")))
  tells.note(:showed(faces_of("middles/3"), none))
  tells.note(:took_back(faces_of("middles/1 middles/3")))
  expect tells.held == faces_of("middles/3 middles/1 middles/3")
}
