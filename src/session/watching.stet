// What the computer remembers of each of the human's moves.
part of session

// Makes the human's move while the computer looks on.
fn Session.play_watched(edit self, move: Move) {
  proved require @is_back_with_human()

  // The rules alone decide whether the move is made, and what it does.
  claim Game.play.calls.size == 1 and succeeds == Game.play returned _
  claim before Game.play(played, made) { identical(played, old @game) and made == move }
  claim every Game.play(played, _) returned _ { identical(@game, played) }

  // It remembers a card that's taken or taken back, and forgets one for each like it that leaves
  // the hand.
  claim if succeeds {
    every face: Face {
      taken = move is :pick_up and (old @game).top_discard() is some(top) and top.face() == face
      gone = copies(spent(move, old @game.melds), face)
      back = copies(taken_back(move, old @game.melds), face)
      @remembered(face) == max((old self).remembered(face) - gone, 0) + Int(taken) + back
    }
  }

  // It remembers a rejected meld's cards, but doesn't count one twice.
  claim if fails NotADance { .. } {
    every face: Face {
      @remembered(face)
        == max((old self).remembered(face), copies(spent(move, old @game.melds), face))
    }
  }

  // It remembers the ending of the latest rejected meld, with what that ending depends on.
  claim if fails NotADance { .. } and move is :lay(run) {
    @computer.tells.ending?.face == endings.of_lay(run)
  }

  claim if fails NotADance { .. } and move is :splice(at, woven) {
    @computer.tells.ending?.face == endings.of_splice(@game.melds[at].dance, woven)
  }

  claim if fails NotADance { .. } and @computer.tells.ending is some(ending) {
    belongs_to(ending, move, @game.melds)
  }

  // An accepted move only makes the ending lapse if it spends a card like one of that meld's, or
  // steals the dance that the meld was for.
  claim if succeeds and move != :take_back {
    had = old @computer.tells.ending
    has_lapsed = had is some(ending) and makes_lapse(move, old @game.melds, ending)
    @computer.tells.ending == if has_lapsed { none } else { had }
  }

  // Taking back a lay restores the ending from before it, unless a meld has been rejected since.
  claim if succeeds { tracks_endings(move, old @computer.tells, @computer.tells) }
  claim if fails NotADance { .. } { @computer.tells.earlier_endings.is_empty() }

  // A move that's refused for any other reason was never shown.
  claim if fails and not (fails NotADance { .. }) { identical(@computer, old @computer) }

  before = @game.view(:computer)
  @game.play(move) catch NotADance(rejected) {
    @computer.tells.note(sightings.rejected(move, before))
    fail rejected
  }

  seen = sightings.accepted(move, before)

  // Without this step, the claim on when an ending lapses needs a much longer search.
  prove if seen is :laid(gone) | :stole(gone, _) {
    every face: Face {
      gone.count_of(face) == copies(spent(move, before.melds), face)
    }
  }

  @computer.tells.note(seen)
}

spec fn Session.remembered(self, face: Face) -> Int { @computer.tells.held.count_of(face) }

spec fn taken_back(move: Move, melds: [Meld]) -> [Card] {
  if move is :take_back and melds.last() is some(meld) { meld.dance.cards } else { [] }
}

spec fn belongs_to(ending: Ending, move: Move, melds: [Meld]) -> Bool {
  every face: Face {
    ending.put_in.count_of(face) == copies(spent(move, melds), face)
  } and if move is :splice(at, _) { ending.dance == at } else { ending.dance is none }
}

spec fn makes_lapse(move: Move, melds: [Meld], ending: Ending) -> Bool {
  (move is :splice(at, _) and ending.dance == at) or any face: Face {
    ending.put_in.count_of(face) > 0 and copies(spent(move, melds), face) > 0
  }
}

spec fn tracks_endings(move: Move, before: Tells, after: Tells) -> Bool {
  match move {
    :lay(_) => after.earlier_endings == before.earlier_endings + [before.ending]
    :take_back if before.earlier_endings.is_empty() =>
      after.ending == before.ending and after.earlier_endings.is_empty()
    :take_back => before.earlier_endings == after.earlier_endings + [after.ending]
    :draw | :pick_up | :splice(_, _) | :discard(_) => after.earlier_endings.is_empty()
  }
}

type Outcome = accepted | rejected | refused

// This is `play_watched` with its failure as a value, for the proofs that compare two games.
fn Session.outcome(edit self, move: Move) -> Outcome {
  proved require @is_back_with_human()

  @play_watched(move) catch e {
    return if e is NotADance(_) { :rejected } else { :refused }
  }

  :accepted
}
