# Notes

## Open questions about the spec
- **May any splice steal?** Figures that are a dance by themselves fit into any gap of any dance, so
  every meld would also be a steal, with nothing to work out. Here such a splice is refused. One
  result is that a dance made only of Half Rounds can never be stolen, though its gaps are numbered.
- **Can a dance be stolen for ever?** If so, one dance swallows the table and the last thief wins.
  Here a dance of four bars or more is finished, and can't be stolen.
- **How does the game end?** Going out would leave players waiting with one or two cards and nothing
  to hunt for. Here hands are topped up, the game ends with the stock, and the most bars win.
- **Is a splice that's refused a "rejected meld"?** Here it's only one if it isn't a dance. A splice
  into a finished dance or your own, or of cards that are a dance by themselves, just gets that
  reason. No dancers are shown, and the computer doesn't see its cards. It could show both.
- **Should a card for a short meld be held back before one for a long meld?** Here they rank alike.
  So once most of your hand has been seen, all of the computer's cards may be needed, and it may
  discard the very one that your rejected meld lacked.

## Rules that must always hold
1. Every dance on the table, performed in order, brings all six dancers home on a whole number of
   bars, and any run of my cards that does so can be laid.
2. When my meld is rejected, I'm shown exactly who ended up in the wrong place, and where.
3. Every card is in exactly one hand, pile or dance.
4. A refused move leaves the cards and the turn as they were.
5. A dance only changes hands by a splice, which keeps its figures in their order.
6. The computer plays by my rules, and never sees my hand or the stock. It remembers only what could
   be seen across the table.
7. The computer doesn't discard a card that I seem to need while it holds one that I don't.

## Other rules that a player would notice
- The deck has 72 cards: eight figures, at one, two or three hops, in three copies each.
- The human goes first. The game ends after the turn that empties the stock, so the human may get
  one turn more than the computer. Equal bars are a tie, and cards left in a hand cost nothing.
- You're warned whenever your turn and the computer's could empty the stock between them, which is
  from 16 cards before your draw, and 15 after it. So the warning usually comes a few turns early.
- A dance has no least length, so a pair will do. Nobody can splice into their own dance.
- Playing the last card of a hand ends the turn, with no discard.
- A card that was just taken may be discarded again. The computer only takes one to play it.
- A rejected meld costs nothing, but the computer remembers its cards. It doesn't see a `try`.
- A rehearsal or a rejection names the card that would make the meld legal if it came last, if
  there is one, whether or not a copy is still to be had. For a splice, it has to be able to steal.
- The computer can't tell look-alike cards apart. It forgets a card that it saw in your hand when
  any like it leaves, and only counts two if you show them together or take the second.
- You seem to need a card most if it makes a lay or a splice, of any length, with cards seen in your
  hand. Next is a figure that you've taken, and haven't since discarded or passed over. Among cards
  that you need alike, the computer discards the one that's least use to itself.
- The computer says when it gives up a better card in order to hold one back.
- The Fool looks for lays of up to 3 cards and splices of up to 2, as hints do. The Foreman looks
  for 4 and 3, and the Squire for 8 and 4.
- The end of input quits the game, with exit code 0. Nothing is saved.
