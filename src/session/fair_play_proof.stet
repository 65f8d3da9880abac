// The proof that the computer only remembers what could be seen across the table. No game runs
// this code.
part of session

// Makes a move in each of two games. Their hands, stocks and copy numbers may differ in any way,
// but if the tables, the moves and their outcomes look alike, the computer is left the same in
// both. Which gaps the cards of a rejected splice went into can only decide whether an ending is
// named.
pub fn remembers_only_what_shows(
  edit first: Session,
  edit second: Session,
  first_move: Move,
  second_move: Move,
) -> ProofOnly<Bool> fails nothing {
  proved require first.is_back_with_human() and second.is_back_with_human()
  proved require identical(first.computer, second.computer)
  proved require tables_look_alike(first.game.view(:computer), second.game.view(:computer))
  proved require moves_look_alike(first_move, second_move)
  claim result

  proof same_sightings(
    first_move,
    first.game.view(:computer),
    second_move,
    second.game.view(:computer),
  )

  spec same_gaps = spend_alike(first_move, first.game.melds, second_move, second.game.melds)
  first_outcome = first.outcome(first_move)
  second_outcome = second.outcome(second_move)
  proof_only(
    first_outcome != second_outcome
      or identical(first.computer, second.computer)
      or (first_outcome == :rejected
        and first_move is :splice(_, _)
        and not same_gaps
        and first.computer.level == second.computer.level
        and first.computer.tells.only_one_has_ending(second.computer.tells))
  )
}

proof fn same_sightings(move: Move, view: View, other_move: Move, other_view: View) {
  require moves_look_alike(move, other_move) and tables_look_alike(view, other_view)
  claim if sightings.accepted(move, view) returns seen
      and sightings.accepted(other_move, other_view) returns other {
    seen == other
  }

  claim if (move is not :splice(_, _)
        or spend_alike(move, view.melds, other_move, other_view.melds))
      and sightings.rejected(move, view) returns seen
      and sightings.rejected(other_move, other_view) returns other {
    seen == other
  }

  claim if sightings.rejected(move, view) returns :showed(shown, ending)
      and sightings.rejected(other_move, other_view) returns :showed(other_shown, other_ending) {
    shown == other_shown and (ending == other_ending or ending is none or other_ending is none)
  }
}

spec fn look_alike(a: Card, b: Card) -> Bool { a.figure == b.figure and a.hops == b.hops }

spec fn runs_look_alike(a: [Card], b: [Card]) -> Bool {
  a.size == b.size and every at in 0..a.size { look_alike(a[at], b[at]) }
}

spec fn tables_look_alike(a: View, b: View) -> Bool {
  tops_look_alike = match (a.top_discard, b.top_discard) {
    (some(top), some(other)) => look_alike(top, other)
    else => a.top_discard == b.top_discard
  }

  tops_look_alike and a.melds.size == b.melds.size and every at in 0..a.melds.size {
    runs_look_alike(a.melds[at].dance.cards, b.melds[at].dance.cards)
  }
}

spec fn spend_alike(a: Move, a_melds: [Meld], b: Move, b_melds: [Meld]) -> Bool {
  runs_look_alike(spent(a, a_melds), spent(b, b_melds))
}

spec fn moves_look_alike(a: Move, b: Move) -> Bool {
  match a {
    :draw | :pick_up | :take_back => a == b
    :lay(run) => b is :lay(other) and runs_look_alike(run, other)
    :splice(at, run) =>
      b is :splice(other_at, other) and at == other_at and runs_look_alike(run, other)
    :discard(card) => b is :discard(other) and look_alike(card, other)
  }
}
