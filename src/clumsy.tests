// A scripted human for tests of whole games, who often takes the discard and has melds rejected.
import random
import ./game { View }
import ./hints
import ./show

pub fn next_line(view: View, edit rng: random.Rng) -> Text {
  if view.phase == :drawing and rng.below(8) > 0 {
    return if rng.below(2) == 0 { "draw" } else { "take" }
  }

  letters = some_letters(view, edit rng)
  match rng.below(8) {
    0 => "lay {letters.join(" ")}"
    1 => splice_line(view, letters, edit rng)
    2 => "try {letters.join(" ")}"
    3 | 4 => "discard {letters[0]}"
    else => hints.hint(view).strip_prefix("Hint: ") else "discard {letters[0]}"
  }
}

// The same player, who also lays in haste before looking for a steal, and types undo whether or not
// there's a lay to take back.
pub fn next_line_or_undo(view: View, edit rng: random.Rng) -> Text {
  if rng.below(4) == 0 { return "undo" }
  hasty = hints.hint(View { ..view, melds: [] })
  if hasty.strip_prefix("Hint: ") is some(line) { line } else { next_line(view, edit rng) }
}

// A lay, or a splice into any dance on the table.
pub fn any_meld(view: View, edit rng: random.Rng, most: Size = 3) -> Text {
  letters = some_letters(view, edit rng, most)
  if view.melds.is_empty() or rng.below(4) == 0 { return "lay {letters.join(" ")}" }
  splice_line(view, letters, edit rng)
}

fn some_letters(view: View, edit rng: random.Rng, most: Size = 3) -> List<Text> {
  var letters = List.filled_by(view.hand.size, at => "{show.letter(at)}")
  rng.shuffle(edit letters)
  letters.truncate(1 + rng.below(most))
  letters
}

fn splice_line(view: View, letters: [Text], edit rng: random.Rng) -> Text {
  if view.melds.is_empty() { return "splice 1 a0" }

  at = rng.below(view.melds.size)
  gaps = view.melds[at].dance.cards.size + 1
  "splice {at + 1} " + letters.map(letter => "{letter}{rng.below(gaps)}").join(" ")
}
