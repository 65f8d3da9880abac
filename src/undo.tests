// Taking back a lay, as it's typed.
import ./cards { faces }
import ./matches { reply_to }
import ./onlooker { is_rejection }
import ./players { after_typing }
import ./session { Session, computer_of }

fn expect_nothing_to_take_back(edit session: Session) {
  before = session
  expect reply_to(edit session, "undo") == ["There's no lay to take back."]
  expect session == before
}

fn Session.scores(self) -> (Int, Int) { (@view().score(:human), @view().score(:computer)) }

fn Session.titles(self) -> List<Text> { @view().hand.map(card => card.title()) }

test "undo takes back a hasty pair, and then the finished dance that it spoiled" {
  var session = Session(4, :fool)
  hand_and_prompt = reply_to(edit session, "draw")[1..]
  expect session.titles() is [_, _, _, _, "Circle Right/1", _, _, "Circle Left/3"]
  expect hand_and_prompt.last() == "lay, splice, try, hint or discard?"

  _ = reply_to(edit session, "lay e h")
  expect reply_to(edit session, "undo")
    == ["You take back dance 1: Circle Right/1, Circle Left/3"] + hand_and_prompt
  expect reply_to(edit session, "look")
    == ["", "=== Your turn. You have 0 bars and the Fool has 0. ==="] + hand_and_prompt

  expect reply_to(edit session, "lay a c f g b d h")[0]
    .starts_with("You dance them home in 4 bars:")
  expect reply_to(edit session, "u")
    == [
      "You take back dance 1: Second Corners/3, Cross Over/2, Circle Right/2,",
      "    Circle Right/3, Middles/1, Half Hey/2, Circle Left/3",
    ] + hand_and_prompt
  expect_nothing_to_take_back(edit session)
  expect reply_to(edit session, "draw") == ["You've drawn already. Discard to end your turn."]
}

test "undo goes back a lay at a time, whatever else was typed" {
  var session = after_typing(9, ["draw", "lay b c", "lay c d", "try a b", "hint", "lay z", "look"])
  expect reply_to(edit session, "undo")[0] == "You take back dance 2: Half Rounds/2, Half Rounds/2"
  expect session.titles() is [_, _, "Half Rounds/2", "Half Rounds/2", _, _]
  expect session.scores() == (1, 0)

  expect reply_to(edit session, "undo")[0]
    == "You take back dance 1: Second Corners/1, Second Corners/3"
  expect session.titles() is [_, "Second Corners/1", "Second Corners/3", _, _, _, _, _]
}

test "undo leaves the rival's dance, and a steal with the lay before it" {
  var session = after_typing(22, ["draw", "x a", "draw"])
  before = session.view()
  _ = reply_to(edit session, "lay a b")
  expect reply_to(edit session, "undo")[0]
    == "You take back dance 2: First Corners/2, First Corners/2"
  expect session.view() == before and before.melds.map(meld => meld.owner) == [:computer]

  for line in ["lay a b", "splice 1 a1 c2"] { _ = reply_to(edit session, line) }
  expect_nothing_to_take_back(edit session)
  expect session.view().melds.map(meld => meld.owner) == [:human, :human]
  expect session.scores() == (3, 0)
}

test "a rejected splice is no steal, so undo still takes back the lay before it" {
  var session = after_typing(22, ["draw", "x a", "draw", "lay a b"])
  expect is_rejection(reply_to(edit session, "splice 1 a1"))
  expect reply_to(edit session, "undo")[0]
    == "You take back dance 2: First Corners/2, First Corners/2"
}

test "a lay of your last card stands" {
  var session = after_typing(10, ["draw", "lay a c d f e b g h"])
  expect_nothing_to_take_back(edit session)
  _ = reply_to(edit session, "draw")
  expect_nothing_to_take_back(edit session)
  expect session.scores() == (4, 2)
}

test "a take stands, and so does a lay once you've discarded" {
  var session = Session(4, :fool)
  expect_nothing_to_take_back(edit session)
  _ = reply_to(edit session, "take")
  expect_nothing_to_take_back(edit session)
  expect session.titles().last() == "Half Hey/3"
  expect reply_to(edit session, "undo 2") == ["I don't know that command. Type help for a list."]

  session = after_typing(4, ["draw", "lay e h", "x a"])
  expect_nothing_to_take_back(edit session)
}

test "undo doesn't make the computer forget a meld that was rejected after the lay" {
  var session = after_typing(9, ["draw", "lay b c", "lay a e"])
  seen = computer_of(session).tells
  _ = reply_to(edit session, "undo")
  expect computer_of(session).tells.held == seen.held + faces(session.view().hand[1..3])
  expect seen.held.size == 2 and computer_of(session).tells.ending == seen.ending
}

test "an ending that lapsed with a lay comes back when the lay is taken back" {
  var session = after_typing(9, ["draw", "lay b"])
  named = computer_of(session).tells.ending
  _ = reply_to(edit session, "lay b c")
  expect named is not none and computer_of(session).tells.ending is none

  _ = reply_to(edit session, "undo")
  expect computer_of(session).tells.ending == named
}
