// Scripted humans. Most of these functions return the next line that such a player would type.
import random
import ./game { View }
import ./hints
import ./matches { Match, reply_to }
import ./session { Session }
import ./show

// A game against the Fool, once these lines have been typed.
pub fn after_typing(seed: Int, lines: [Str]) -> Session {
  var session = Session(seed, :fool)
  for line in lines { _ = reply_to(edit session, line) }
  session
}

// The line that a hint suggests, unless it found no play.
fn suggestion(hint: Str) -> Str? { hint.strip_prefix("Hint: ") }

// Does what the hint says, or else discards.
pub fn following(hint: Str, spare_letter: Str = "a") -> Text {
  suggestion(hint) else "discard {spare_letter}"
}

// Asks for a hint and follows it, so it knows only what's printed.
pub fn by_hints(take session: Session) -> Text { following(reply_to(edit session, "hint")[0]) }

// Follows the hints in a match, and returns the reply that ends the deal.
pub fn play_by_hints(edit playing: Match) -> List<Text> {
  loop {
    reply = playing.respond(following(playing.respond("hint").lines[0])).lines
    if reply.any(said => said.starts_with("=== The music stops.")) { return reply }
  }
}

// Often takes the discard, and has melds rejected.
pub fn clumsy(view: View, edit rng: random.Rng) -> Text {
  if view.phase == :drawing and rng.below(8) > 0 {
    return if rng.below(2) == 0 { "draw" } else { "take" }
  }

  letters = some_letters(view, edit rng)
  match rng.below(8) {
    0 => "lay {letters.join(" ")}"
    1 => splice_line(view, letters, edit rng)
    2 => "try {letters.join(" ")}"
    3 | 4 => "discard {letters[0]}"
    else => following(hints.hint(view), letters[0])
  }
}

// Lays before looking for a steal, and types undo whether or not there's a lay to take back.
pub fn hasty(view: View, edit rng: random.Rng) -> Text {
  if rng.below(4) == 0 { return "undo" }
  suggestion(hint_without_steals(view)) else clumsy(view, edit rng)
}

// Often makes a lay without its last card, which names an ending that the whole lay would cost.
pub fn dithering(view: View, edit rng: random.Rng) -> Text {
  hint = hint_without_steals(view)
  if suggestion(hint) is some(line) and line.starts_with("lay ") and rng.below(3) == 0 {
    return line.cut_last(' ').0
  }

  match rng.below(6) {
    0 => "undo"
    1 => any_meld(view, edit rng)
    else => hasty(view, edit rng)
  }
}

fn hint_without_steals(view: View) -> Text { hints.hint(View { ..view, melds: [] }) }

// Often makes a meld of any length that's one card short, which the clumsy player seldom does.
pub fn near_missing(take session: Session, edit rng: random.Rng) -> Text {
  view = session.view()
  if view.phase == :playing and rng.below(3) == 0 {
    for _ in 0..20 {
      line = any_meld(view, edit rng, most: 7)
      if reply_to(edit session, as_rehearsal(line)).any(said => said.starts_with("Ending")) {
        return line
      }
    }
  }

  clumsy(view, edit rng)
}

pub fn as_rehearsal(line: Str) -> Text { line.replace("lay", "try").replace("splice", "try") }

// A lay, or a splice into any dance on the table.
pub fn any_meld(view: View, edit rng: random.Rng, most: Size = 3) -> Text {
  letters = some_letters(view, edit rng, most)
  if view.melds.is_empty() or rng.below(4) == 0 { return "lay {letters.join(" ")}" }
  splice_line(view, letters, edit rng)
}

fn some_letters(view: View, edit rng: random.Rng, most: Size = 3) -> List<Text> {
  var letters = List.filled_by(view.hand.size, at => "{show.letter(at)}")
  rng.shuffle(edit letters)
  letters.truncate(1 + rng.below(most))
  letters
}

fn splice_line(view: View, letters: [Text], edit rng: random.Rng) -> Text {
  if view.melds.is_empty() { return "splice 1 a0" }

  at = rng.below(view.melds.size)
  gaps = view.melds[at].dance.cards.size + 1
  "splice {at + 1} " + letters.map(letter => "{letter}{rng.below(gaps)}").join(" ")
}
