import random
import ./cards { Card, faces }
import ./figures { Figure }
import ./game { Meld }
import ./helpers { finished_rounds, playable_ending, run_of }
import ./onlooker { Onlooker, is_no_more_than, is_rejection }
import ./players { as_rehearsal }

// Follows a hint, which has to be a move that's accepted.
fn take_hint(edit session: Session) -> List<Text> {
  before = session.game
  reply = session.respond(players.by_hints(session))
  expect session.game != before
  reply
}

// A deal that's ready for the human's first line.
fn led_by(leader: Player, seed: Int, level: Level = :fool) -> Session {
  var session = Session(seed, level, leader)
  _ = session.computer_turn()
  session
}

test "the computer can lead, and its first turn is told" {
  var session = Session(2, :fool, :computer)
  expect session.computer_turn() == [
    "The Fool takes Circle Left/2.",
    "The Fool dances them home in 1 bar: Circle Right/2, Circle Left/2",
    "The Fool discards Circle Left/1.",
  ]
  expect session.view().hand == Session(2, :fool).view().hand
  expect session.look().last() == "draw (55 in the stock) or take (Circle Left/1)?"
  expect session.computer_turn() == []
}

test "every hint is a legal move, and the verdict follows the score" {
  set_time_limit(120s)
  var session = led_by(each(Player.all), each(0..15)), reply = List<Text>()
  while not session.is_finished() { reply = take_hint(edit session) }

  lead = session.view().score(:human) - session.view().score(:computer)
  verdict = if lead > 0 {
    "You win by {lead} "
  } else if lead < 0 {
    "The Fool wins by {-lead} "
  } else {
    "It's a tie"
  }

  expect reply[reply.size - 1].starts_with(verdict)
}

test "you're warned of a last turn when it's the computer who will empty the stock" {
  var session = Session(5, :fool)
  while session.view().stock_size > 11 { _ = take_hint(edit session) }
  expect session.view().phase == :drawing
  expect session.look().has("The music is ending. This could be your last turn.")

  _ = take_hint(edit session)
  while session.view().phase == :playing { _ = take_hint(edit session) }
  expect session.is_finished()
}

test "the warning starts once two turns could empty the stock" {
  (phase, stock_size, warnings) = each(
    (game.Phase.drawing, 17, 0),
    (game.Phase.drawing, 16, 1),
    (game.Phase.playing, 16, 0),
    (game.Phase.playing, 15, 1),
    (game.Phase.playing, 0, 1),
  )
  lines = narration.hand_and_prompt(View { ..Game.deal(1).view(:human), phase, stock_size })
  expect lines.count(line => line.ends_with("last turn.")) == warnings
}

test "the computer sees a rejected meld, but not a rehearsal" {
  var session = Session(1, :fool)
  for line in ["draw", "try a b"] { _ = session.respond(line) }
  expect session.computer.tells.held == []

  _ = session.respond("lay a b")
  expect session.computer.tells.held == faces(session.view().hand[..2])
}

test "the computer can't tell which of two look-alikes was discarded" {
  var first = Session(194, each(Level.all))
  _ = first.respond("take")
  expect first.view().hand[0].title() == first.view().hand[7].title()

  var second = copy first
  expect first.respond("discard a") == second.respond("discard h")
  expect first.computer == second.computer
}

test "a refused move says why, changes nothing and shows the computer nothing" {
  (typed, line, reason) = each(
    ("look", "lay a b", "First draw, or take the discard."),
    ("look", "discard a", "First draw, or take the discard."),
    ("draw", "take", "You've drawn already. Discard to end your turn."),
    ("draw", "lay a b a", "A card can only be danced once."),
    ("draw\nlay c e f", "splice 1 a0", "That dance is yours already."),
  )
  var session = Session(1, :fool)
  for earlier in typed.lines() { _ = session.respond(earlier) }

  before = session
  expect session.respond(line) == [reason]
  expect session == before
}

test "the top discard can be tried before it's taken" {
  var session = Session(1, :fool)
  expect session.respond("try h")[0].ends_with("> Circle Left/3")
  expect session.game == Game.deal(1)
}

test "rehearsing a splice warns if its cards are a dance of their own" {
  dance = dances.Dance.of(run_of("cross_over/1 cross_over/3"))
  woven = dance.cards + run_of("middles/1 middles/3")
  lines = narration.splice_rehearsal(Meld { owner: :computer, dance }, woven)
  expect lines[lines.size - 1] == narration.bad_splice(:dance_of_its_own)
}

test "only the rival's unfinished dance of Half Rounds gets the line on why it can't be stolen" {
  (owner, names, last_line) = each(
    (
      game.Player.computer,
      "half_rounds/1 half_rounds/3",
      "A dance of only Half Rounds can't be stolen.",
    ),
    (game.Player.human, "half_rounds/1 half_rounds/3", "That dance is yours already."),
    (game.Player.computer, finished_rounds, "That dance is finished, and can't be stolen."),
  )
  dance = dances.Dance.of(run_of(names))
  woven = dance.cards + run_of("middles/1")
  expect narration.splice_rehearsal(Meld { owner, dance }, woven).last() == last_line
}

test "rehearsing a splice warns if the dance is your own" {
  var session = Session(1, :fool)
  for line in ["draw", "lay c e f"] { _ = session.respond(line) }
  expect session.respond("try 1 a0").last() == "That dance is yours already."
}

const nothing_to_take_back = "There's no lay to take back."

fn after_typing(seed: Int, lines: [Str]) -> Session {
  var session = Session(seed, :fool)
  for line in lines { _ = session.respond(line) }
  session
}

fn expect_nothing_to_take_back(edit session: Session) {
  before = session
  expect session.respond("undo") == [nothing_to_take_back]
  expect session == before
}

fn Session.scores(self) -> (Int, Int) { (@view().score(:human), @view().score(:computer)) }

fn Session.titles(self) -> List<Text> { @view().hand.map(card => card.title()) }

test "undo takes back a hasty pair, and then the finished dance that it spoiled" {
  var session = Session(4, :fool)
  hand_and_prompt = session.respond("draw")[1..]
  expect session.titles() is [_, _, _, _, "Circle Right/1", _, _, "Circle Left/3"]
  expect hand_and_prompt.last() == "lay, splice, try, hint or discard?"

  _ = session.respond("lay e h")
  expect session.respond("undo")
    == ["You take back dance 1: Circle Right/1, Circle Left/3"] + hand_and_prompt
  expect session.respond("look")
    == ["", "=== Your turn. You have 0 bars and the Fool has 0. ==="] + hand_and_prompt

  expect session.respond("lay a c f g b d h")[0].starts_with("You dance them home in 4 bars:")
  expect session.respond("u")
    == [
      "You take back dance 1: Second Corners/3, Cross Over/2, Circle Right/2,",
      "    Circle Right/3, Middles/1, Half Hey/2, Circle Left/3",
    ] + hand_and_prompt
  expect_nothing_to_take_back(edit session)
  expect session.respond("draw") == ["You've drawn already. Discard to end your turn."]
}

test "undo goes back a lay at a time, whatever else was typed" {
  var session = after_typing(9, ["draw", "lay b c", "lay c d", "try a b", "hint", "lay z", "look"])
  expect session.respond("undo")[0] == "You take back dance 2: Half Rounds/2, Half Rounds/2"
  expect session.titles() is [_, _, "Half Rounds/2", "Half Rounds/2", _, _]
  expect session.scores() == (1, 0)

  expect session.respond("undo")[0] == "You take back dance 1: Second Corners/1, Second Corners/3"
  expect session.titles() is [_, "Second Corners/1", "Second Corners/3", _, _, _, _, _]
}

test "undo leaves the rival's dance, and a steal with the lay before it" {
  var session = after_typing(22, ["draw", "x a", "draw"])
  before = session.view()
  _ = session.respond("lay a b")
  expect session.respond("undo")[0] == "You take back dance 2: First Corners/2, First Corners/2"
  expect session.view() == before and before.melds.map(meld => meld.owner) == [:computer]

  for line in ["lay a b", "splice 1 a1 c2"] { _ = session.respond(line) }
  expect_nothing_to_take_back(edit session)
  expect session.view().melds.map(meld => meld.owner) == [:human, :human]
  expect session.scores() == (3, 0)
}

test "a rejected splice is no steal, so undo still takes back the lay before it" {
  var session = after_typing(22, ["draw", "x a", "draw", "lay a b"])
  expect is_rejection(session.respond("splice 1 a1"))
  expect session.respond("undo")[0] == "You take back dance 2: First Corners/2, First Corners/2"
}

test "a lay of your last card stands" {
  var session = after_typing(10, ["draw", "lay a c d f e b g h"])
  expect_nothing_to_take_back(edit session)
  _ = session.respond("draw")
  expect_nothing_to_take_back(edit session)
  expect session.scores() == (4, 2)
}

test "a take stands, and so does a lay once you've discarded" {
  var session = Session(4, :fool)
  expect_nothing_to_take_back(edit session)
  _ = session.respond("take")
  expect_nothing_to_take_back(edit session)
  expect session.titles().last() == "Half Hey/3"
  expect session.respond("undo 2") == ["I don't know that command. Type help for a list."]

  session = after_typing(4, ["draw", "lay e h", "x a"])
  expect_nothing_to_take_back(edit session)
}

type Small = Int where 0 <= it <= 8

type Step =
  | hinted
  | draw
  | pick_up
  | lay(List<Small>)
  | splice(Small, List<(Small, Small)>)
  | discard(Small)

fn take_step(edit session: Session, step: Step) -> List<Text> {
  session.respond(match step {
    :hinted => return take_hint(edit session)
    :draw => "draw"
    :pick_up => "take"
    :lay(held) => "lay " + held.map(at => "{show.letter(at)}").join(" ")
    :splice(number, parts) =>
      "splice {number} " + parts.map(((at, gap)) => "{show.letter(at)}{gap}").join(" ")
    :discard(at) => "discard {show.letter(at)}"
  })
}

test "whatever is typed, the cards that the computer has seen are in the human's hand" (
  seed: Int,
  steps: List<Step>,
) {
  var session = Session(seed, :fool)
  for step in steps {
    if session.is_finished() { return }
    expect not take_step(edit session, step).is_empty()
    (held, hand) = (session.computer.tells.held, faces(session.view().hand))
    expect held.all(
      face => held.count(other => other == face) <= hand.count(other => other == face)
    )
  }
}

// Where a figure takes the dancers from places 1 to 6.
table destinations(figure: Figure) -> Str {
  :first_corners  => "623451"
  :second_corners => "153426"
  :middles        => "124356"
  :cross_over     => "214365"
  :half_hey       => "563412"
  :half_rounds    => "654321"
  :circle_left    => "315264"
  :circle_right   => "241635"
}

fn expected_strays(run: [Card]) -> List<Text> {
  var lines = List<Text>()
  for dancer in 1..=6 {
    var place = dancer
    for card in run { place = Int(destinations(card.figure)[place - 1] - '0') }
    if place != dancer { lines.push("Dancer {dancer} is stranded in place {place}.") }
  }

  lines
}

test "in whole games, each rejected lay or splice names exactly its strays" {
  var lays = 0, splices_seen = 0
  for seed in 0..15 {
    var session = Session(seed, :fool), rng = random.new(seed)
    while not session.is_finished() {
      view = session.view()
      line = players.clumsy(view, edit rng)
      reply = session.respond(line)
      if not reply[0].starts_with("That's not a dance.") { continue }

      :move(:lay(run) | :splice(_, run)) = commands.parse(line, view) else panic("it was a meld")
      expect reply.filter(said => said.starts_with("Dancer")) == expected_strays(run)
      expect reply.has("All six are home.") == expected_strays(run).is_empty()
      if line.starts_with("lay") { lays += 1 } else { splices_seen += 1 }
    }
  }

  expect lays >= 10 and splices_seen >= 10
}

// The card that would make a meld legal if it came last, whoever holds it.
fn legal_ending(move: Move, melds: [Meld]) -> Card? {
  match move {
    :lay(run) => playable_ending(run, none)
    :splice(at, woven) if melds[at].owner == :computer => playable_ending(woven, melds[at].dance)
    else => none
  }
}

test "in whole games, an ending is suggested just when it would make the meld legal" {
  set_time_limit(120s)
  var lays = 0, steals = 0
  for seed in 0..15 {
    var session = Session(seed, :fool), rng = random.new(seed)
    while not session.is_finished() {
      view = session.view()
      for most in [3, 3, 3, 8, 8, 8] {
        line = players.any_meld(view, edit rng, most)
        :move(move) = commands.parse(line, view) else panic("it's a meld")
        ending = legal_ending(move, view.melds)
        expected =
          ending.map(card => "Ending with {card.title()} would bring them home on the bar.")
        rehearsed = session.respond(as_rehearsal(line))
        expect rehearsed.first_where(said => said.starts_with("Ending")) == expected

        if view.phase == :drawing { continue }
        var trial = copy session
        expect trial.respond(line).first_where(said => said.starts_with("Ending")) == expected
        if ending is none { continue }
        if move is :lay(_) { lays += 1 } else { steals += 1 }
      }

      _ = take_hint(edit session)
    }
  }

  expect lays >= 10 and steals >= 10
}

test "in whole games, a rehearsal foretells what the real meld would do" {
  set_time_limit(120s)
  var outcomes = Set<Text>()
  for seed in 0..15 {
    var session = Session(seed, :fool), rng = random.new(seed)
    while not session.is_finished() {
      for _ in 0..10 {
        if session.view().phase == :drawing { break }

        line = players.any_meld(session.view(), edit rng)
        rehearsed = session.respond(as_rehearsal(line))
        var trial = copy session
        reply = trial.respond(line)
        if trial.game != session.game {
          expect rehearsed.last_items(2) is ["All six are home.", timing]
            and timing.contains("fill")
          outcomes.add("accepted")
        } else {
          is_rejected = reply[0].starts_with("That's not a dance.")
          expect if is_rejected {
            rehearsed == reply[1..]
          } else {
            rehearsed.last_items(reply.size) == reply
          }

          outcomes.add(reply[0])
        }
      }

      _ = take_hint(edit session)
    }
  }

  // Accepted, rejected, and refused for a finished dance, your own, or cards that are a dance.
  expect outcomes.size == 5
}

// Retypes a line for a hand with the same faces, choosing among look-alikes from the other end.
fn with_other_copies(line: Str, hand: [Card], other_hand: [Card]) -> Text {
  words = line.words().list()
  var retyped = "{words[0]}"
  for word in words[1..] {
    if word[0].is_digit() {
      retyped.add(" {word}")
      continue
    }

    at = Int(word[0] - 'a')
    title = hand[at].title()
    later = hand[at + 1..].count(card => card.title() == title)
    places = List
      .filled_by(other_hand.size, place => place)
      .filter(place => other_hand[place].title() == title)
    retyped.add(" {show.letter(places[later])}{word[1..]}")
  }

  retyped
}

fn rivals_moves(reply: [Text]) -> List<Text> { reply.filter(said => said.starts_with("The Fool")) }

test "in whole games, it makes no difference which of two look-alikes is played" {
  set_time_limit(120s)
  var differing_games = 0
  for seed in 0..40 {
    var first = Session(seed, :fool), second = Session(seed, :fool), rng = random.new(seed)
    while not first.is_finished() {
      line = players.clumsy(first.view(), edit rng)
      other_line = with_other_copies(line, first.view().hand, second.view().hand)
      expect rivals_moves(first.respond(line)) == rivals_moves(second.respond(other_line))
      expect first.computer == second.computer
    }

    if first.game != second.game { differing_games += 1 }
  }

  expect differing_games >= 10
}

// Plays the computer's turn, if it has one, and returns its discard with the view that led to it.
fn replay_turn(edit game: Game, rival: Computer) -> (Card, View)? {
  while game.turn == :computer and game.phase != :over {
    view = game.view(:computer)
    move = rival.choose(view)
    game.play(move)
    if move is :discard(card) { return (card, view) }
  }

  none
}

test "in whole games, no discard is needed more than a card that's kept" {
  set_time_limit(120s)
  (level, leader) = (each(Level.all), each(Player.all))
  var withheld = 0
  for seed in 0..10 {
    var session = led_by(leader, seed, level), onlooker = Onlooker {}, rng = random.new(seed)
    while not session.is_finished() {
      before = session.view()
      var replay = copy session.game
      line = players.clumsy(before, edit rng)
      reply = session.respond(line)
      was_rejected = is_rejection(reply)
      if session.game == replay and not was_rejected { continue }

      :move(move) = commands.parse(line, before) else panic("it was a move")
      onlooker.watch(move, before, reply)
      if was_rejected { continue }

      replay.play(move)
      discard = replay_turn(edit replay, session.computer)
      expect replay == session.game

      (thrown, view) = discard else continue
      need = onlooker.need(thrown, view.melds)
      for kept in view.hand {
        kept_need = onlooker.need(kept, view.melds)
        expect is_no_more_than(need, kept_need)
        expect session.computer.tells.need(kept.face(), view.melds) == kept_need
      }

      // It says that it holds a card back just when its first choice was needed more. A tie costs
      // it nothing, and goes to the first card of the hand.
      hand = [thrown] + view.hand.filter(card => card != thrown)
      :discard(first_choice) =
        Computer(level).choose(View { ..view, hand }) else panic("it has no play")
      is_withheld = onlooker.need(first_choice, view.melds) != need
      expect reply.any(said => said.ends_with("holds a card back.")) == is_withheld
      withheld += Int(is_withheld)
    }
  }

  expect withheld >= 5
}

test "in whole games, the ending that was named is kept before any other card, until it lapses" {
  set_time_limit(120s)
  every_face = cards.deck().filter(card => card.copy_number == 1)
  var lays = 0, steals = 0
  for seed in 0..15 {
    var session = Session(seed, :fool), onlooker = Onlooker {}, rng = random.new(seed)
    while not session.is_finished() {
      before = session.view()
      line = players.near_missing(session, edit rng)
      reply = session.respond(line)
      if session.view() == before and not is_rejection(reply) { continue }

      :move(move) = commands.parse(line, before) else panic("it was a move")
      onlooker.watch(move, before, reply)
      view = View { ..session.game.view(:computer), phase: :playing }
      ending = every_face.first_where(card => onlooker.was_told_to_find(card, view.melds))
      expect session.computer.tells.ending?.face == ending?.face()

      // The computer seldom holds the ending, so it's handed it, with each other card in turn.
      named = ending else continue
      for other in every_face.filter(card => card != named) {
        expect session.computer.choose(View { ..view, hand: [named, other] }) != :discard(named)
      }

      if onlooker.advice?.move is some(:lay(_)) { lays += 1 } else { steals += 1 }
    }
  }

  expect lays >= 20 and steals >= 20
}

test "in whole games, undo restores the table from before the lay, whose cards are remembered" {
  set_time_limit(120s)
  leader = each(Player.all)
  var undone = 0, under_another = 0, stood_by_steal = 0
  for seed in 0..20 {
    var session = led_by(leader, seed), onlooker = Onlooker {}, rng = random.new(seed)
    var before_lays = List<Game>()
    while not session.is_finished() {
      (before, view) = (session.game, session.view())
      line = players.hasty(view, edit rng)
      reply = session.respond(line)
      if line == "undo" {
        under_another += Int(before_lays.size > 1)
        expect (reply == [nothing_to_take_back]) == before_lays.is_empty()
        expect session.game == (before_lays.pop() else before)
      } else if reply.any(said => said.starts_with("===")) {
        before_lays.clear()
      } else if reply[0].starts_with("You steal") {
        stood_by_steal += before_lays.size
        before_lays.clear()
      } else if reply[0].starts_with("You dance") {
        before_lays.push(before)
      }

      if session.game == before and not is_rejection(reply) { continue }
      :move(move) = commands.parse(line, view) else panic("it was a move")
      onlooker.watch(move, view, reply)
      if move != :take_back { continue }

      undone += 1
      for card in session.game.view(:computer).hand {
        expect session.computer.tells.need(card.face(), session.game.melds)
          == onlooker.need(card, session.game.melds)
      }
    }
  }

  expect undone >= 20 and under_another >= 2 and stood_by_steal >= 2
}

fn ending_after(take session: Session, moves: [Move]) -> Ending? {
  for move in moves {
    session.play_watched(move) catch NotADance(_) {}
  }

  session.computer.tells.ending
}

test "in whole games, the ending after undo is that of a game without the lay" {
  set_time_limit(120s)
  leader = each(Player.all)
  var brought_back = 0, still_lapsed = 0, rejected_since = 0
  for seed in 0..20 {
    var session = led_by(leader, seed), rng = random.new(seed)

    // The moves of this turn, without the lays that were taken back.
    var turn_start = copy session, moves = List<Move>(), lays = List<Size>()
    while not session.is_finished() {
      (view, had) = (session.view(), session.computer.tells.ending)
      line = players.dithering(view, edit rng)
      reply = session.respond(line)
      if session.view() == view and not is_rejection(reply) { continue }
      if session.view().phase != :playing {
        (turn_start, moves, lays) = (copy session, [], [])
        continue
      }

      :move(move) = commands.parse(line, view) else panic("it was a move")
      if move != :take_back {
        if move is :lay(_) and not is_rejection(reply) { lays.push(moves.size) }
        moves.push(move)
        continue
      }

      at = lays.pop() else panic("a lay was taken back")
      _ = moves.remove(at)
      expected = ending_after(turn_start, moves)
      expect session.computer.tells.ending == expected

      brought_back += Int(had is none and expected is not none)
      rejected_since += Int(expected != ending_after(turn_start, moves[..at]))
      if lays.last() is some(earlier) and expected is none {
        still_lapsed += Int(ending_after(turn_start, moves[..earlier]) is not none)
      }
    }
  }

  expect brought_back >= 20 and still_lapsed >= 2 and rejected_since >= 20
}

test "undo doesn't make the computer forget a meld that was rejected after the lay" {
  var session = after_typing(9, ["draw", "lay b c", "lay a e"])
  seen = session.computer.tells
  _ = session.respond("undo")
  expect session.computer.tells.held == seen.held + faces(session.view().hand[1..3])
  expect seen.held.size == 2 and session.computer.tells.ending == seen.ending
}

test "an ending that lapsed with a lay comes back when the lay is taken back" {
  var session = after_typing(9, ["draw", "lay b"])
  named = session.computer.tells.ending
  _ = session.respond("lay b c")
  expect named is not none and session.computer.tells.ending is none

  _ = session.respond("undo")
  expect session.computer.tells.ending == named
}

test "a rejected meld whose ending nobody could play counts as one without an ending" {
  (seed, earlier, line) =
    each((24, "lay a b d c f g h", "lay abcdefgh"), (147, "lay d", "lay d e h"))
  var session = after_typing(seed, ["draw", earlier])
  expect session.computer.tells.ending is not none
  expect is_rejection(session.respond(line)) and session.computer.tells.ending is none
}
