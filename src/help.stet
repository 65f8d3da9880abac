// The instructions.
import ./figures { Figure }

pub const welcome = """
  Six dancers stand like this:   1 3 5
                                 2 4 6
  Each card rearranges them and takes some hops: Half Hey/3 takes three.
  Lay cards that bring everyone home on a whole bar of 4 hops, or splice cards
  into a rival's dance to steal it. Type help for commands, or rules for more.
  """

pub const commands = """
  draw, d             draw from the stock
  take, t             take the top discard
  lay c a f, l caf    lay those cards as a dance, in that order
  undo, u             take back your latest lay of this turn
  splice 2 c0 f1, s   steal dance 2, with card c in gap (0) and f in gap (1)
  try c a f           rehearse a run in private, or a splice: try 2 c0 f1
                      (before you draw, h stands for the top discard)
  discard c, x c      discard, and end your turn
  hint                point out a small play, which may not be your best
  look                show the table again
  score               in a match (--deals N), show the score sheet
  next, n             in a match, start the next deal once this one is over
  rules               explain the game
  quit, q             leave the game (start with --save FILE to come back to it)
  """

const how_to_play = """
  On your turn, draw a card or take the top discard. Then lay and splice as often
  as you can, and discard if a card is left. Your hand is topped up to seven.
  The game ends after the turn that empties the stock, and the most bars win.

  A dance is any run of cards that brings all six dancers home in a whole number
  of bars, at 4 hops to the bar. Here are three kinds to look for:
    Middles/1, Middles/3
    Cross Over/3, Half Hey/2, Half Rounds/3
    Circle Left/3, Cross Over/3, Circle Left/3, Cross Over/3

  To steal a dance, splice cards into its gaps so that it still comes home on a
  bar. Your cards can't be a dance by themselves, so use what its figures do.
  A Cross Over turns first corners into second corners, so this steals a pair:
    [First Corners/2], Cross Over/1, [Second Corners/2], Cross Over/3
  A dance of four bars or more is finished, and can't be stolen.
  A dance of only Half Rounds can't be stolen. It's marked (safe).

  Type undo to take back your latest lay of this turn, and again for the one
  before. A draw or a take stands. So does a steal, with every lay before it.

  Your rival watches what you take, and any meld that's rejected, and holds back
  the discards that you seem to need. It doesn't see what you try, but it does
  remember the cards of a lay that you take back.

  Start with --deals N for a match of up to 12 deals. You lead the odd ones, and
  your rival the even ones. It starts each deal remembering nothing. The most
  bars in all win the match.

  Start with --save FILE to keep a game or a match in that file as you play.
  Start with the same FILE to come back to it, even in the middle of a turn.

  A figure moves whoever stands in its places at the time. A card's picture shows
  what it does from home, with a dot for each dancer who stays put.
  """

pub fn rules() -> Text {
  calls = Figure.all.map(figure => "  {figure.title.pad_end(16)}{figure.call}")
  "{how_to_play}\n{calls.join("\n")}"
}
