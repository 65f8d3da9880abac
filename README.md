# Dance Them Home

A draw-and-discard card game against the computer, after morris dancing. Each card rearranges six
dancers and takes one to three hops. Lay cards that bring everyone home on a whole bar of four
hops, or splice cards into your rival's dance to steal it. When the stock runs out, the most bars
win.

    stet build
    tmp/main                   # play the Fool
    tmp/main --rival squire    # the foreman is harder, and the squire hardest
    tmp/main --seed 1          # play a deal again

## Playing
On your turn, `draw` or `take` the discard, then `lay` and `splice` as often as you can, and
`discard`. Your hand is topped up to seven. `try` rehearses a run in private, `hint` points out a
small play, and `help` and `rules` tell you the rest.

With `--seed 1`, type `draw` and then `lay c f`:

    That's not a dance. You take your cards back, but the Fool saw them.
      From home           > Cross Over/1      > Half Rounds/1
        1 3 5               2 4 6               5 3 1
        2 4 6               1 3 5               6 4 2
    Dancer 1 is stranded in place 5.
    Dancer 2 is stranded in place 6.
    Dancer 5 is stranded in place 1.
    Dancer 6 is stranded in place 2.
    It takes 2 hops, and stops 2 short of a whole bar.
    Ending with Half Hey/2 would bring them home on the bar.

You hold that card, so `lay c f e` scores a bar.

Your rival's dances are shown with their gaps numbered, and a splice names the dance, then each
card with its gap. The cards that you add can't be a dance by themselves. A dance of four bars or
more is finished, and can't be stolen.

## What's proved
- Every dance on the table brings all six dancers home on a whole number of bars. Once you've
  drawn, any run of your cards that does so can be laid.
- The dancers found out of place in a run are exactly those who are, with where each ended up.
  Printing them is only tested.
- Every card is in exactly one hand, pile or dance, from the deal to the end.
- A refused move leaves the cards and the turn as they were.
- A splice is accepted exactly when it follows the rules above and keeps the old figures in order.
  It gives that dance to its player, and no other move changes a dance that's been laid.
- The view of the game that a player is given doesn't depend on the cards in the other hand or the
  stock. The computer chooses from that view and its memory of the cards you've shown.
- Of the cards that the computer has rated for a discard, it picks one that you seem to need least.
  Rating them is only tested.

## What's only tested
Reading commands, all that's printed, the score, the hints, and the computer's memory and strategy.
Its search is compared with one that tries every order. Each of its moves is checked at run time by
the same rules as yours.
