import random
import ./cards { deck }
import ./game { Meld }
import ./helpers { card_of, run_of }
import ./search { Reach }

test "a splice counts just the cards from the hand, and the smallest play wins" {
  card = card_of("circle_left/1")
  others = run_of("cross_over/3 cross_over/1 circle_left/3")
  expect smallest_play(card, others, []) == 4
  expect smallest_play(card, others, [Dance.of(run_of("half_hey/1 half_hey/3"))]) == 2
  expect smallest_play(card, others[..2], []) is none
}

test "the smallest play is the one found by listing every play, for hands of every size" {
  set_time_limit(120s)
  targets = each(
    "",
    "middles/1 middles/3",
    "half_rounds/1 half_rounds/3,circle_left/1 circle_right/3",
    "first_corners/2 first_corners/2',cross_over/3 half_hey/2 half_rounds/3",
  )
    .split(',')
    .filter(names => names != "")
    .map(names => Dance.of(run_of(names)))
  melds = targets.map(dance => Meld { owner: :computer, dance })

  var rng = random.new(1), sizes = Set<Size?>()
  for round in 0..400 {
    var hand = deck()
    rng.shuffle(edit hand)
    hand.truncate(1 + round % 8)
    plays = search.plays(hand, :human, melds, Reach { lay: hand.size, splice: hand.size })
    for at, card in hand {
      expected =
        plays.filter(play => play.from_hand.has(card)).map(play => play.from_hand.size).min()
      expect smallest_play(card, hand[..at] + hand[at + 1..], targets) == expected
      sizes.add(expected)
    }
  }

  expect sizes.has(none) and [2, 3, 4, 5, 6, 7].all(size => sizes.has(size))
}
