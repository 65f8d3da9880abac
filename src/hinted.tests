// A scripted human who follows the hints, and knows only what's printed.
import ./matches { Match }

// Returns the reply that ends the deal.
pub fn play_by_hints(edit playing: Match) -> List<Text> {
  loop {
    hint = playing.respond("hint")[0]
    reply = playing.respond(hint.strip_prefix("Hint: ") else "x a")
    if reply.any(said => said.starts_with("=== The music stops.")) { return reply }
  }
}
