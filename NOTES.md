# Notes

## Open questions
None.

## Rules that must always hold
1. Every dance on the table, performed in order, brings all six dancers home on a whole number of
   bars, and any run of my cards that does so can be laid.
2. When my meld is rejected, I'm shown exactly who ended up in the wrong place, and where.
3. Every card is in exactly one hand, pile or dance.
4. A refused move leaves the cards and the turn as they were.
5. A dance only changes hands by a splice, which keeps its figures in their order.
6. The computer plays by my rules, and never sees my hand or the stock. It remembers only what could
   be seen across the table.
7. The computer never discards a card that I seem to need more than one that it keeps.
8. It judges my needs only from what could be seen across the table.
9. A dance's gaps are numbered only if some cards of the deck could steal it.
10. A resumed game goes on exactly as if I'd never left, with all that the computer remembers,
    however the program was stopped.
11. A match's totals are the bars of its finished deals, each counted once.
12. Every rule of a single game holds in each deal, whoever leads.
13. After `undo`, the dances, the scores and my hand are exactly as they were before that lay.
14. `undo` never takes back anything that my rival did, and never shows me a card that I hadn't
    seen.
15. After `undo`, my rival holds back the same named ending as it would if I had never made that
    lay.
16. An ending is only named if some hand of at most eight cards from the deck could make that meld
    with it.

## Other rules that a player would notice
- The deck has 72 cards: eight figures, at one, two or three hops, in three copies each.
- Hands are topped up, so nobody goes out. The game ends after the turn that empties the stock, and
  the most bars win. Equal bars are a tie, and cards left in a hand cost nothing.
- Whoever leads may get one turn more than the other. You lead a single game.
- You're warned whenever your turn and the computer's could empty the stock between them, which is
  from 16 cards before your draw, and 15 after it. So the warning usually comes a few turns early.
- A dance has no least length, so a pair will do. Nobody can splice into their own dance.
- Spliced cards can't be a dance by themselves. Four bars finish a dance, and it can't be stolen.
- An unfinished dance of only Half Rounds is safe, and is shown with `(safe)` and no gaps, whoever
  owns it. A `splice` or `try` into the rival's gets its usual reply, and then a line that says it
  can't be stolen. A typing mistake, or a splice before you've drawn, doesn't get that line.
- The rival's other unfinished dances have their gaps numbered, even once the game is over, and
  whether or not the cards for a steal are still to be had.
- Playing the last card of a hand ends the turn, with no discard.
- `undo` takes back your latest lay of this turn, even a finished or safe one, and then the one
  before. A steal makes every lay before it stand, and so does the end of the turn. A splice that's
  rejected or refused doesn't, and a lay after a steal can be taken back.
- With nothing to take back, even before your draw, the reply is `There's no lay to take back.`
- The computer remembers every card of a lay that you take back, on top of what else it has seen in
  your hand. That isn't taking a figure.
- A card that was just taken may be discarded again. The computer only takes one to play it.
- A rejected meld costs nothing, but the computer remembers its cards. It doesn't see a `try`.
- A splice is a rejected meld only when it's refused for not being a dance. Any other refusal shows
  no dancers, and isn't remembered.
- A rehearsal or a rejection names the ending, which is the card that would make the meld legal if
  it came last, whether or not a copy is still to be had. For a splice, it has to be able to steal.
- No ending is named if all three copies of it are in the run, or if the meld already has eight of
  your cards. The cards of the dance that you splice into don't count toward the eight. The computer
  treats such a rejection like any other without an ending.
- The computer can't tell look-alike cards apart. It forgets a card that it saw in your hand when
  any like it leaves, and only counts two if you show them together or take the second.
- The computer sees which gaps the cards of a rejected splice went into, but only the named ending
  may depend on them.
- You seem to need a card in this order, from most to least:
  1. A card like the ending that was named for your latest rejected meld.
  2. A card that makes a lay or a splice, of any length, with cards seen in your hand. The fewer
     cards from your hand its smallest such play takes, counting itself, the more you need it. A lay
     and a splice of the same count rank alike.
  3. A figure that you've taken, and haven't since discarded or passed over.
  4. Any other card.
- The named ending loses first place when another of your melds is rejected, with or without an
  ending, when a card like any that you put into that meld leaves your hand, or, for a splice, when
  that dance changes. It then ranks like any card.
- If a lay cost the ending its place, taking that lay back restores it, even after resuming. But if
  another meld has been rejected since the lay, that one counts, with or without an ending.
- Among cards that you need alike, the computer discards the one that's least use to itself.
- The computer says when it gives up a better card in order to hold one back.
- The Fool looks for lays of up to 3 cards and splices of up to 2, as hints do. The Foreman looks
  for 4 and 3, and the Squire for 8 and 4.
- The end of input quits the game, with exit code 0.
- With seed S, deal K of a match has the hands, discard and stock of `--seed` S+K-1, whoever leads.
  A seed too large for that is a bad option. The title line always shows S.
- The rival starts each deal remembering nothing. When it leads, its first turn is told once, before
  your table, and isn't told again when you resume.
- Between deals, any move, `undo`, `try` or `hint`, however mistyped its cards, gets `This deal is
  over. Type next.` A line that's no command, such as `draw 2` or `undo 2`, gets its usual reply, as
  do `help` and `rules`. During a deal, `next` gets `Finish this deal first.`
- Quitting a match shows the bars of the deal on the table, and then the score sheet. An unfinished
  deal isn't on the sheet. `score` and `next` aren't commands in a single game.
- With `--save`, a new game is saved before anything is shown, and whatever a line changes is saved
  before its reply. A line that changes nothing, such as `quit`, writes nothing.
- Resuming shows the title line, `Resumed.`, in a match the deal's opening line, and what `look`
  shows. A finished game shows the same, and exits with 0. Its file is kept.
- Lays can still be taken back after resuming. A save from before there was an `undo` has no record
  of them, so its lays stand, and `undo` says that there's no lay to take back. In a save from
  before `undo` could restore an ending, one that had already lapsed stays lapsed.
- A seed, rival or number of deals that differs from the file's exits with 2. A file that can't be
  read, or is empty, cut short, damaged or not a saved game, exits with 1. So does a failed save,
  and that line gets no reply. Each names the file on standard error, and leaves it as it was.
- If a disk fails in the last step of a save, and won't let it be undone, the file may hold that
  whole save. The program still stops with 1.
- A save also fails if the file has been changed or removed since this run last read or wrote it. So
  a game that was left open in another terminal can't overwrite later play.
