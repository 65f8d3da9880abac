// The two proofs that `undo` leaves things as if the lay had never been made: one for the game, and
// one for the named ending. No game runs this code. `undo` itself is `Game.take_back`.
part of session

// Taking back a lay leaves the whole game as it was, so the lay before it can be taken back in the
// same way.
pub fn taking_back_undoes_a_lay(edit game: Game, run: [Card]) -> ProofOnly<Bool> fails nothing {
  claim result

  before = game
  game.play(:lay(run)) catch _ { return proof_only(true) }
  if game.turn != before.turn { return proof_only(true) }

  game.play(:take_back) catch _ { return proof_only(false) }
  proof_only(identical(game, before))
}

// Makes a lay and takes it back, perhaps with a rejected meld in between. The computer is left with
// the same ending as in a game where that lay was never made. Its earlier endings are the same too,
// so this goes for the lay before as well.
pub fn undo_spares_the_ending(edit session: Session, run: [Card], between: Move?) -> ProofOnly<Bool>
    fails nothing {
  proved require session.is_back_with_human()
  claim result

  var never_laid = copy session
  if session.outcome(:lay(run)) != :accepted or session.game.turn != :human {
    return proof_only(true)
  }

  if between is some(meld) {
    if session.outcome(meld) != :rejected or never_laid.outcome(meld) != :rejected {
      return proof_only(true)
    }
  }

  undone = session.outcome(:take_back)
  (seen, expected) = (session.computer.tells, never_laid.computer.tells)
  proof_only(
    undone == :accepted
      and seen.ending == expected.ending
      and seen.earlier_endings == expected.earlier_endings
  )
}
