# Notes

## Rules that must always hold
1. Every dance on the table, performed in order, brings all six dancers home on a whole number of
   bars, and any run of my cards that does so can be laid.
2. When my meld is rejected, I'm shown exactly who ended up in the wrong place, and where.
3. Every card is in exactly one hand, pile or dance.
4. A refused move leaves the cards and the turn as they were.
5. A dance only changes hands by a splice, which keeps its figures in their order.
6. A dance's gaps are numbered only if some cards of the deck could steal it.
7. The computer plays by my rules, and never sees my hand or the stock. It remembers, and judges my
   needs by, only what could be seen across the table.
8. The computer never discards a card that I seem to need more than one that it keeps.
9. An ending is only named if some hand of at most eight cards from the deck could make that meld
   with it.
10. After `undo`, the dances, the scores and my hand are exactly as they were before that lay, and
    my rival holds back the same named ending as if I had never made it. `undo` never takes back
    anything that my rival did, and never shows me a card that I hadn't seen.
11. Every rule of a single game holds in each deal of a match, whoever leads. The match's totals are
    the bars of its finished deals, each counted once.
12. A resumed game goes on exactly as if I'd never left, with all that the computer remembers,
    however the program was stopped.

## Other rules that a player would notice
**A deal**
- Equal bars are a tie, and cards left in a hand cost nothing.
- You lead a single game. Whoever leads may get one turn more than the other.
- You're warned whenever your turn and the computer's could empty the stock between them, which is
  from 16 cards before your draw, and 15 after it. So the warning usually comes a few turns early.
- Nobody can splice into their own dance.
- Playing the last card of a hand ends the turn, with no discard.
- A card that was just taken may be discarded again.
- An unfinished dance of only Half Rounds is marked `(safe)` whoever owns it. A `splice` or `try`
  into the rival's gets its usual reply, and then a line that says it can't be stolen. A typing
  mistake, or a splice before you've drawn, doesn't get that line.
- The rival's other unfinished dances have their gaps numbered, even once the game is over, and
  whether or not the cards for a steal are still to be had.
- `undo` also takes back a finished or safe lay, one made after a steal, and one made before a
  splice that was rejected or refused. With nothing to take back, even before your draw, the reply
  is `There's no lay to take back.`
- The end of input quits the game, with exit code 0.

**Rejected melds**
- A rejected meld costs nothing. A splice only counts as one when it's refused for not being a
  dance. Any other refusal shows no dancers, and isn't remembered.
- A rehearsal or a rejection names the ending, which is the card that would make the meld legal if
  it came last, whether or not a copy is still to be had. For a splice, it has to be able to steal,
  and that dance's own cards don't count toward the eight of rule 9. A rejection whose ending would
  be a ninth card or a fourth copy is like any other without an ending.

**The computer**
- The Fool looks for lays of up to 3 cards and splices of up to 2, as hints do. The Foreman looks
  for 4 and 3, and the Squire for 8 and 4. It only takes a discard to play it.
- It can't tell look-alike cards apart. It forgets a card that it saw in your hand when any like it
  leaves, and only counts two if you show them together or take the second. The cards of a lay that
  you take back count on top of what else it has seen, but not as taking a figure.
- You seem to need a card in this order, from most to least:
  1. A card like the ending that was named for your latest rejected meld.
  2. A card that makes a lay or a splice, of any length, with cards seen in your hand. The fewer
     cards from your hand its smallest such play takes, counting itself, the more you need it. A lay
     and a splice of the same count rank alike.
  3. A figure that you've taken, and haven't since discarded or passed over.
  4. Any other card.
- The named ending lapses, and ranks like any card, when a card like any that you put into its meld
  leaves your hand, when the dance that it was to steal changes, or when another of your melds is
  rejected, with or without an ending. Taking back a lay restores an ending that lapsed with it,
  unless a meld has been rejected since. Nothing else that the computer remembers depends on which
  gaps the cards of a rejected splice went into.
- Among cards that you need alike, it discards the one that's least use to itself. It says when it
  gives up a better card in order to hold one back.

**A match**
- A deal's seed gives each player the same cards, whoever leads. A seed too large for the last deal
  is a bad option. The title line always shows the first deal's seed.
- When the rival leads, its first turn is told once, before your table, and not again on resuming.
- Between deals, any move, `undo`, `try` or `hint`, however mistyped its cards, gets `This deal is
  over. Type next.` A line that's no command, such as `draw 2` or `undo 2`, gets its usual reply, as
  do `help` and `rules`. During a deal, `next` gets `Finish this deal first.`
- Quitting a match shows the bars of the deal on the table, and then the score sheet. An unfinished
  deal isn't on the sheet. `score` and `next` aren't commands in a single game.

**Saved games**
- A line that changes nothing, such as `quit`, writes nothing. A line whose save fails gets no
  reply.
- Resuming shows the title line, `Resumed.`, in a match the deal's opening line, and what `look`
  shows. A finished game shows the same, and exits with 0.
- An empty file, or one that's cut short, counts as damaged. A save fails if anything has changed or
  removed the file since this run last read or wrote it. Each refusal names the file on standard
  error.
- The lays in a save from before there was an `undo` stand, and `undo` says that there's no lay to
  take back. In a save from before `undo` could restore an ending, one that had lapsed stays lapsed.
