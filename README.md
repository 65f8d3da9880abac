# Dance Them Home

A draw-and-discard card game against the computer, after morris dancing. Each card rearranges six
dancers and takes one to three hops. Lay cards that bring everyone home on a whole bar of four
hops, or splice cards into your rival's dance to steal it. When the stock runs out, the most bars
win.

    stet build
    tmp/main                   # play the Fool
    tmp/main --rival squire    # the foreman is harder, and the squire hardest
    tmp/main --seed 1          # play a deal again
    tmp/main --deals 4         # play a match, of up to 12 deals
    tmp/main --save game       # keep the game in a file, or come back to it

## Playing
On your turn, `draw` or `take` the discard, then `lay` and `splice` as often as you can, and
`discard`. Your hand is topped up to seven. `try` rehearses a run in private, `hint` points out a
small play, and `help` and `rules` tell you the rest.

With `--seed 1`, type `draw` and then `lay c f`:

    That's not a dance. You take your cards back, but the Fool saw them.
      From home           > Cross Over/1      > Half Rounds/1
        1 3 5               2 4 6               5 3 1
        2 4 6               1 3 5               6 4 2
    Dancer 1 is stranded in place 5.
    Dancer 2 is stranded in place 6.
    Dancer 5 is stranded in place 1.
    Dancer 6 is stranded in place 2.
    It takes 2 hops, and stops 2 short of a whole bar.
    Ending with Half Hey/2 would bring them home on the bar.

You hold that card, so `lay c f e` scores a bar.

`undo`, or `u`, takes back your latest lay of this turn, and another takes back the one before. Its
cards return to your hand with the letters that they had, though your rival remembers seeing them.
A draw or a take stands. So does a steal, with every lay before it, and a turn that has ended.

Your rival's dances are shown with their gaps numbered, and a splice names the dance, then each
card with its gap. The cards that you add can't be a dance by themselves. A dance of four bars or
more is finished, and can't be stolen. Nor can one of only Half Rounds, which is marked `(safe)` and
has no gaps.

The computer holds back what you seem to need: first the ending that was named for your latest
rejected meld, then cards that make a play with those it has seen, smallest play first, and then
figures that you collect. The ending loses first place if you part with a card of that meld, but a
lay that you take back doesn't count.

## A match
`--deals N` plays N deals, and the most bars in all win. You lead the odd deals, and your rival the
even ones. It starts each deal remembering nothing. With seed S, deal K has the cards of
`--seed` S+K-1. Each deal ends with the score sheet, and `next` starts another. `score` shows the
sheet at any time.

## Coming back
`--save FILE` keeps a game or a match in FILE, from the start and before each reply. However you
leave, the same option brings you back, even in the middle of a turn. The file supplies the seed,
the rival and the number of deals. A finished game shows its ending again, so name another file, or
remove that one, to start afresh.

The program exits with 2 if an option differs from the file's, and with 1 if the file can't be read,
is damaged or isn't a saved game. It also stops with 1 if saving fails, or if another run has saved
to the file in the meantime. The file is left as it was, with one exception: if a disk fails in the
last step of a save, and won't let it be undone, the file may hold that whole save. Without
`--save`, no file is touched.

## What's proved
The proofs cover what a move does once it reaches the deal. Reading your line, passing it to the
deal and printing the reply are only tested. The proofs don't rule out a crash. Those about a deal
hold whoever leads it, and after it's resumed.

**Dances**
- Every dance on the table brings all six dancers home on a whole number of bars. Once you've
  drawn, any run of your cards that does so can be laid.
- A lay or splice that you could otherwise make is rejected if it isn't a dance. For any run, the
  game works out exactly who ends up out of place, and where.
- Once you've drawn, a splice of your cards is accepted exactly when it turns your rival's
  unfinished dance into a longer one, with the old figures in order, and your cards aren't a dance
  by themselves. The dance is then yours. Only a splice or `undo` changes a dance that's been laid.
- No splice is accepted into a dance of only Half Rounds.
- An ending is worked out for a lay, or a splice into an unfinished dance, exactly when some hand of
  at most eight cards from the deck could make that meld with one more card at its end, and it's
  that card. So it's never a ninth card, or a fourth copy.

**Taking back a lay**
- `undo` is accepted exactly when you've a lay of this turn on the table, with no steal since. It
  takes back the latest, and leaves the dances, the scores and the order of your hand as they were
  before that lay. A lay in a save from before there was an `undo` doesn't count.
- It only removes a dance of your own, and only gives you that dance's cards. The stock, the
  discards and your rival's hand don't change, and your turn goes on.

**Cards and turns**
- Every card is in exactly one hand, pile or dance, from the deal of seven each to the end.
- A turn starts with one draw or take, which moves the top card of that pile to your hand. Then any
  card that you hold can be discarded, and goes on top of the discards. No move touches the other
  hand.
- The turn passes exactly when you discard or play your last card. Your hand is then filled to seven
  from the top of the stock, as far as it goes. The game ends exactly when a turn ends with the
  stock empty, and no move is accepted after that.
- A refused move leaves the cards and the turn as they were.
- A player's score is the number of bars in the dances that they own.
- If the game sees no need to warn you that a turn could be your last, you get another, whatever
  either of you plays.

**The computer**
- Each of its moves is chosen from its memory and its view of the game, and that view doesn't depend
  on the cards in your hand or the stock. You can never move on its turn.
- It only remembers what could be seen across the table: the faces of the cards in your move, the
  dances, the top discard, and how the move turned out. It also sees which gaps you used in a
  rejected splice, and those can change the ending that it remembers.
- It remembers the cards that you take, take back or show in a rejected meld, until cards like them
  leave your hand, and you really hold all that it remembers. It learns nothing from a rehearsal or
  a hint.
- It remembers the ending that's worked out for your latest rejected meld, or that there was none.
  It keeps that until you steal the dance that the meld was for, or a card like one of yours in that
  meld leaves your hand. That this ending is the one printed is only tested.
- After `undo`, it remembers the ending that it had before that lay, unless a meld has been rejected
  since, and then the latest such meld still counts. An older save has no record of the endings
  before its lays, so taking one of those back is only tested.
- It never discards a card that it rates as more needed than one that it keeps. A card like the
  ending that it remembers is rated above all others, and a smaller play above a larger one. A
  figure that it remembers you collecting is always rated as needed. Noticing which figures you
  collect, and finding the smallest play that a card would give you, are only tested.

**Matches**
- The sheet's scores are the bars of the finished deals, in order, each once. Adding them up is only
  tested.
- A deal that's under way only changes as a single game would for the same line. The next isn't
  dealt until it's finished, and a finished deal doesn't change.
- Each deal after the first is started with the next seed, the other leader and the same rival, who
  remembers nothing. That it gets the cards of that seed is only tested.

**Saved games**
- A save reads back as the match that was saved, with every card, every score, the lays that can be
  taken back and all that the computer remembers. That `--save` then resumes that match is only
  tested.
- A good save with any one byte changed is refused.
- With a save file open, whatever a line changes is written to it before the reply is printed. What
  a kill or a failing disk leaves in the file is only tested.

## What's checked at run time
- Each of the computer's moves goes through the same rules as yours, and an illegal one would stop
  the program.
- A saved game is only resumed if every card is in one place, every dance comes home on a bar, you
  hold all that the computer remembers, and `undo` could only return the cards of your own dances.
- The program can't touch any file but the one that `--save` names, and temporary ones beside it.

## What's only tested
- Reading commands, all that's printed, the verdict, the hints and the computer's strategy. Its
  search is compared with one that tries every order.
- That a rehearsal foretells what the real meld would do, and that an ending is suggested just when
  it would make the meld legal, over whole games.
- The dancers that are named for a rejected lay or splice, by example and over whole games.
- How the computer rates your needs, and when it says that it holds a card back. Both are compared
  with a slow model over whole games, against each rival. A card that would mend a meld that you
  showed is checked to be needed, for melds of every size. The size of a card's smallest play is
  compared with a list of every play, for hands of every size.
- That the ending which was printed is the one that's held back, until it lapses, over whole games.
- That the ending after each `undo` is the one from a replay of the turn without the lays that were
  taken back, over whole games.
- That a dance's gaps are numbered just when some cards could steal it, for random dances of one or
  two figures.
- That its moves, like its memory, are the same whichever of two look-alike cards you play. Whole
  games against the Fool are played both ways.
- That each deal of a match gets the replies that it would get alone, and that the totals are those
  of the printed tables, over whole matches.
- That a match which is left and resumed after every line gets the same replies.
- That a save from before there was an `undo` still opens, with its lays standing. In one from
  before `undo` could restore an ending, a lay can still be taken back, and an ending that had
  lapsed stays lapsed.
- That a kill, a power cut or a failing disk at any step leaves the old save or the new, that a file
  which is cut short is refused, and that two runs can't overwrite each other.
