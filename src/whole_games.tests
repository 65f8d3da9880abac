// Checks each line of many whole games, mostly against slow models of the rules.
import random
import ./cards { Card, deck }
import ./computer { Computer, Level }
import ./figures { Figure }
import ./game { Game, Meld, Move, Player, View }
import ./helpers { playable_ending }
import ./matches { reply_to }
import ./onlooker { Onlooker, is_no_more_than, is_rejection }
import ./players { any_meld, as_rehearsal }
import ./recordings { move_in, whole_game }
import ./session { Session, computer_of, ending_after, game_of }
import ./show

test "in whole games, every hint is a legal move, and the verdict follows the score" {
  set_time_limit(120s)
  exchanges = whole_game(each(0..15), :by_hints, each(Player.all))
  expect exchanges.all(step => game_of(step.after) != game_of(step.before))

  last = exchanges[exchanges.size - 1]
  lead = last.after.view().score(:human) - last.after.view().score(:computer)
  verdict = if lead > 0 {
    "You win by {lead} "
  } else if lead < 0 {
    "The Fool wins by {-lead} "
  } else {
    "It's a tie"
  }

  expect last.reply[last.reply.size - 1].starts_with(verdict)
}

// Where a figure takes the dancers from places 1 to 6.
table destinations(figure: Figure) -> Str {
  :first_corners  => "623451"
  :second_corners => "153426"
  :middles        => "124356"
  :cross_over     => "214365"
  :half_hey       => "563412"
  :half_rounds    => "654321"
  :circle_left    => "315264"
  :circle_right   => "241635"
}

fn expected_strays(run: [Card]) -> List<Text> {
  var lines = List<Text>()
  for dancer in 1..=6 {
    var place = dancer
    for card in run { place = Int(destinations(card.figure)[place - 1] - '0') }
    if place != dancer { lines.push("Dancer {dancer} is stranded in place {place}.") }
  }

  lines
}

test "in whole games, each rejected lay or splice names exactly its strays" {
  var lays = 0, splices_seen = 0
  for seed in 0..15 {
    for step in whole_game(seed, :clumsy) {
      if not step.was_rejected() { continue }

      some(:lay(run) | :splice(_, run)) = step.move else panic("it was a meld")
      expect step.reply.filter(said => said.starts_with("Dancer")) == expected_strays(run)
      expect step.reply.has("All six are home.") == expected_strays(run).is_empty()
      if step.move is some(:lay(_)) { lays += 1 } else { splices_seen += 1 }
    }
  }

  expect lays >= 10 and splices_seen >= 10
}

// The card that would make a meld legal if it came last, whoever holds it.
fn legal_ending(move: Move, melds: [Meld]) -> Card? {
  match move {
    :lay(run) => playable_ending(run, none)
    :splice(at, woven) if melds[at].owner == :computer => playable_ending(woven, melds[at].dance)
    else => none
  }
}

test "in whole games, an ending is suggested just when it would make the meld legal" {
  set_time_limit(120s)
  var lays = 0, steals = 0
  for seed in 0..15 {
    var rng = random.new(seed)
    for step in whole_game(seed, :by_hints) {
      view = step.before.view()
      for most in [3, 3, 3, 8, 8, 8] {
        line = any_meld(view, edit rng, most)
        move = move_in(line, step.before)
        ending = legal_ending(move, view.melds)
        expected =
          ending.map(card => "Ending with {card.title()} would bring them home on the bar.")
        var trial = copy step.before
        rehearsed = reply_to(edit trial, as_rehearsal(line))
        expect rehearsed.first_where(said => said.starts_with("Ending")) == expected

        if view.phase == :drawing { continue }
        expect reply_to(edit trial, line).first_where(said => said.starts_with("Ending"))
          == expected
        if ending is none { continue }
        if move is :lay(_) { lays += 1 } else { steals += 1 }
      }
    }
  }

  expect lays >= 10 and steals >= 10
}

test "in whole games, a rehearsal foretells what the real meld would do" {
  set_time_limit(120s)
  var outcomes = Set<Text>()
  for seed in 0..15 {
    var rng = random.new(seed)
    for step in whole_game(seed, :by_hints) {
      view = step.before.view()
      if view.phase == :drawing { continue }

      for _ in 0..10 {
        line = any_meld(view, edit rng)
        var trial = copy step.before
        rehearsed = reply_to(edit trial, as_rehearsal(line))
        reply = reply_to(edit trial, line)
        if game_of(trial) != game_of(step.before) {
          expect rehearsed.last_items(2) is ["All six are home.", timing]
            and timing.contains("fill")
          outcomes.add("accepted")
        } else {
          expect if is_rejection(reply) {
            rehearsed == reply[1..]
          } else {
            rehearsed.last_items(reply.size) == reply
          }

          outcomes.add(reply[0])
        }
      }
    }
  }

  // Accepted, rejected, and refused for a finished dance, your own, or cards that are a dance.
  expect outcomes.size == 5
}

// Retypes a line for a hand with the same faces, choosing among look-alikes from the other end.
fn with_other_copies(line: Str, hand: [Card], other_hand: [Card]) -> Text {
  words = line.words().list()
  var retyped = "{words[0]}"
  for word in words[1..] {
    if word[0].is_digit() {
      retyped.add(" {word}")
      continue
    }

    at = Int(word[0] - 'a')
    title = hand[at].title()
    later = hand[at + 1..].count(card => card.title() == title)
    places = List
      .filled_by(other_hand.size, place => place)
      .filter(place => other_hand[place].title() == title)
    retyped.add(" {show.letter(places[later])}{word[1..]}")
  }

  retyped
}

fn rivals_moves(reply: [Text]) -> List<Text> { reply.filter(said => said.starts_with("The Fool")) }

test "in whole games, it makes no difference which of two look-alikes is played" {
  set_time_limit(120s)
  var differing_games = 0
  for seed in 0..40 {
    var twin = Session(seed, :fool)
    for step in whole_game(seed, :clumsy) {
      twin_line = with_other_copies(step.line, step.before.view().hand, twin.view().hand)
      expect rivals_moves(reply_to(edit twin, twin_line)) == rivals_moves(step.reply)
      expect computer_of(twin) == computer_of(step.after)
      if step.after.is_finished() and game_of(twin) != game_of(step.after) { differing_games += 1 }
    }
  }

  expect differing_games >= 10
}

// Plays the computer's turn, if it has one, and returns its discard with the view that led to it.
fn replay_turn(edit game: Game, rival: Computer) -> (Card, View)? {
  while game.turn == :computer and game.phase != :over {
    view = game.view(:computer)
    move = rival.choose(view)
    game.play(move)
    if move is :discard(card) { return (card, view) }
  }

  none
}

test "in whole games, no discard is needed more than a card that's kept" {
  set_time_limit(120s)
  (level, leader) = (each(Level.all), each(Player.all))
  var withheld = 0
  for seed in 0..10 {
    var onlooker = Onlooker {}
    for step in whole_game(seed, :clumsy, leader, level) {
      move = step.move else continue
      onlooker.watch(move, step.before.view(), step.reply)
      if step.was_rejected() { continue }

      rival = computer_of(step.after)
      var replay = game_of(step.before)
      replay.play(move)
      discard = replay_turn(edit replay, rival)
      expect replay == game_of(step.after)

      (thrown, view) = discard else continue
      need = onlooker.need(thrown, view.melds)
      for kept in view.hand {
        kept_need = onlooker.need(kept, view.melds)
        expect is_no_more_than(need, kept_need)
        expect rival.tells.need(kept.face(), view.melds) == kept_need
      }

      // It says that it holds a card back just when its first choice was needed more. A tie costs
      // it nothing, and goes to the first card of the hand.
      hand = [thrown] + view.hand.filter(card => card != thrown)
      :discard(first_choice) =
        Computer(level).choose(View { ..view, hand }) else panic("it has no play")
      is_withheld = onlooker.need(first_choice, view.melds) != need
      expect step.reply.any(said => said.ends_with("holds a card back.")) == is_withheld
      withheld += Int(is_withheld)
    }
  }

  expect withheld >= 5
}

test "in whole games, the ending that was named is kept before any other card, until it lapses" {
  set_time_limit(120s)
  every_face = deck().filter(card => card.copy_number == 1)
  var lays = 0, steals = 0
  for seed in 0..15 {
    var onlooker = Onlooker {}
    for step in whole_game(seed, :near_missing) {
      move = step.move else continue
      onlooker.watch(move, step.before.view(), step.reply)

      rival = computer_of(step.after)
      view = View { ..game_of(step.after).view(:computer), phase: :playing }
      ending = every_face.first_where(card => onlooker.was_told_to_find(card, view.melds))
      expect rival.tells.ending?.face == ending?.face()

      // The computer seldom holds the ending, so it's handed it, with each other card in turn.
      named = ending else continue
      for other in every_face.filter(card => card != named) {
        expect rival.choose(View { ..view, hand: [named, other] }) != :discard(named)
      }

      if onlooker.advice?.move is some(:lay(_)) { lays += 1 } else { steals += 1 }
    }
  }

  expect lays >= 20 and steals >= 20
}

test "in whole games, undo restores the table from before the lay, whose cards are remembered" {
  set_time_limit(120s)
  leader = each(Player.all)
  var undone = 0, under_another = 0, stood_by_steal = 0
  for seed in 0..20 {
    var onlooker = Onlooker {}, before_lays = List<Game>()
    for step in whole_game(seed, :hasty, leader) {
      (before, after) = (game_of(step.before), game_of(step.after))
      if step.line == "undo" {
        under_another += Int(before_lays.size > 1)
        expect (step.reply == ["There's no lay to take back."]) == before_lays.is_empty()
        expect after == (before_lays.pop() else before)
      } else if step.reply.any(said => said.starts_with("===")) {
        before_lays.clear()
      } else if step.reply[0].starts_with("You steal") {
        stood_by_steal += before_lays.size
        before_lays.clear()
      } else if step.reply[0].starts_with("You dance") {
        before_lays.push(before)
      }

      move = step.move else continue
      onlooker.watch(move, step.before.view(), step.reply)
      if move != :take_back { continue }

      undone += 1
      for card in after.view(:computer).hand {
        expect computer_of(step.after).tells.need(card.face(), after.melds)
          == onlooker.need(card, after.melds)
      }
    }
  }

  expect undone >= 20 and under_another >= 2 and stood_by_steal >= 2
}

test "in whole games, the ending after undo is that of a game without the lay" {
  set_time_limit(120s)
  leader = each(Player.all)
  var brought_back = 0, still_lapsed = 0, rejected_since = 0
  for seed in 0..20 {
    exchanges = whole_game(seed, :dithering, leader)

    // The moves of this turn, without the lays that were taken back.
    var turn_start = copy exchanges[0].before, moves = List<Move>(), lays = List<Size>()
    for step in exchanges {
      move = step.move else continue
      if step.after.view().phase != :playing {
        (turn_start, moves, lays) = (copy step.after, [], [])
        continue
      }

      if move != :take_back {
        if move is :lay(_) and not step.was_rejected() { lays.push(moves.size) }
        moves.push(move)
        continue
      }

      at = lays.pop() else panic("a lay was taken back")
      _ = moves.remove(at)
      expected = ending_after(turn_start, moves)
      expect computer_of(step.after).tells.ending == expected

      brought_back += Int(computer_of(step.before).tells.ending is none and expected is not none)
      rejected_since += Int(expected != ending_after(turn_start, moves[..at]))
      if lays.last() is some(earlier) and expected is none {
        still_lapsed += Int(ending_after(turn_start, moves[..earlier]) is not none)
      }
    }
  }

  expect brought_back >= 20 and still_lapsed >= 2 and rejected_since >= 20
}
