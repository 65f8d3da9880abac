import random
import ./cards { deck }
import ./helpers { face_of, playable_ending, run_of }

test "a splice's ending depends on which cards were added, and not just on the whole run" {
  dance = Dance.of(run_of("first_corners/1 first_corners/3"))
  rest = run_of("first_corners/3 cross_over/3")
  expect of_splice(dance, run_of("first_corners/1 cross_over/1 first_corners/1'") + rest)
    == face_of("first_corners/3")
  expect of_splice(dance, run_of("first_corners/1' cross_over/1 first_corners/1") + rest) is none
}

test "a splice has no ending if every copy of it is in the run" {
  dance = Dance.of(run_of("circle_left/2 cross_over/1 circle_left/2' cross_over/3"))
  (before, after) = (dance.cards[..3], dance.cards[3..])
  expect of_splice(dance, before + run_of("circle_left/1") + after) == face_of("circle_left/3")
  expect of_splice(dance, before + run_of("circle_left/2''") + after) is none
}

test "an ending is named just when some hand could make the meld with it" {
  set_time_limit(120s)
  pair = Dance.of(run_of("circle_left/2 circle_right/2"))
  stolen: Dance? = if each(false, true) { pair } else { none }
  base = stolen?.cards else []

  var rng = random.new(1), named = 0, ninth_cards = 0, fourth_copies = 0
  for _ in 0..1500 {
    // A hand of only a few faces often has every copy of one.
    var kinds = deck().filter(card => card.copy_number == 1)
    rng.shuffle(edit kinds)
    kinds.truncate(1 + rng.below(4))
    var hand = deck().filter(card => kinds.has(card.face().first_copy()) and not base.has(card))
    rng.shuffle(edit hand)
    hand.truncate(1 + rng.below(8))

    var run = copy base
    for card in hand { run.insert(rng.below(run.size + 1), card) }
    ending = if stolen is some(dance) { of_splice(dance, run) } else { of_lay(run) }
    expect ending == playable_ending(run, stolen)?.face()

    homeward = search.finisher(run) else continue
    named += Int(ending is not none)
    ninth_cards += Int(hand.size == 8)
    fourth_copies += Int(run.count(card => card.face() == homeward.face()) == 3)
  }

  expect named >= 100 and ninth_cards >= 5 and fourth_copies >= 5
}
