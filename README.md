# Dance Them Home

Dance Them Home is a draw-and-discard card game that you play in a terminal, against the computer.
It's for card players who know sets and runs, and would like a new kind of meld to hunt for. As in
morris dancing, each card rearranges six dancers. You score by laying cards that bring them all
home, or by splicing cards into your rival's dance to steal it.

## Building and starting
Run `stet build` in this folder, and then start the game in one of these ways.

    tmp/main                   # play the Fool
    tmp/main --rival squire    # the foreman is harder, and the squire hardest
    tmp/main --seed 1          # play a deal again
    tmp/main --deals 4         # play a match, of up to 12 deals
    tmp/main --save game       # keep the game in a file, or come back to it

## The deck
The deck has 72 cards. There are eight figures, each comes at one, two or three hops, and there are
three copies of every card. Half Hey/2 is a Half Hey that takes two hops. The dancers start in the
six places on the left, and a figure moves whoever stands in its places at the time.

    1 3 5      First Corners   places 1 and 6 change
    2 4 6      Second Corners  places 2 and 5 change
               Middles         places 3 and 4 change
               Cross Over      the two rows change
               Half Hey        the two ends change
               Half Rounds     all go halfway round the ring
               Circle Left     all go one place clockwise
               Circle Right    all go one place anticlockwise

A *dance* is any run of cards that brings all six home in a whole number of bars, at four hops to
the bar. A pair such as Middles/1 and Middles/3 will do. A dance scores its bars for its owner.

## Playing a deal
You each hold seven cards, and yours are named by letters. On your turn, `draw` from the stock or
`take` the top discard. Then `lay` and `splice` as often as you can, and `discard` if a card is
left. Your hand is topped up to seven, as far as the stock goes. The deal ends after the turn that
empties the stock, and the most bars win.

`try` rehearses a run in private, `hint` points out a small play, and `help` and `rules` tell you
the rest.

### Laying a dance
Start `tmp/main --seed 1`, and type `draw` and then `lay c f`. The game shows what went wrong:

    That's not a dance. You take your cards back, but the Fool saw them.
      From home           > Cross Over/1      > Half Rounds/1
        1 3 5               2 4 6               5 3 1
        2 4 6               1 3 5               6 4 2
    Dancer 1 is stranded in place 5.
    Dancer 2 is stranded in place 6.
    Dancer 5 is stranded in place 1.
    Dancer 6 is stranded in place 2.
    It takes 2 hops, and stops 2 short of a whole bar.
    Ending with Half Hey/2 would bring them home on the bar.

The card in that last line is called the meld's *ending*. You hold it, so `lay c f e` scores a bar.

`undo`, or `u`, takes back your latest lay of this turn, and another takes back the one before. Its
cards return to your hand with the letters that they had, though your rival remembers seeing them.
A draw or a take stands. So does a steal, with every lay before it, and a turn that has ended.

### Stealing a dance
Start `tmp/main --seed 22`, and type `draw`, `discard a` and `draw`. The Fool has laid a dance,
which is shown with its gaps numbered:

      1 Fool 1 bar   (0) Circle Left/2 (1) Circle Right/2 (2)

Your card c is First Corners/3, and e is Second Corners/1. Type `splice 1 c1 e2` to put c in gap 1
of dance 1, and e in gap 2. Everyone still comes home on a bar, so the whole dance is now yours:

    You steal dance 1! It's now 2 bars: Circle Left/2, First Corners/3,
        Circle Right/2, Second Corners/1

The cards that you add can't be a dance by themselves. A dance of four bars or more is finished,
and can't be stolen. Nor can one of only Half Rounds, which is marked `(safe)` and has no gaps.

### Your rival
The computer remembers the cards that you take, take back or show in a rejected meld, and holds back
the discards that you seem to need. It keeps the ending of your latest rejected meld first, then
cards that make a play with those it has seen, smallest play first, and then figures that you
collect. The ending loses first place if you part with a card of that meld, but a lay that you take
back doesn't count.

## A match
`--deals N` plays N deals, and the most bars in all win. You lead the odd deals, and your rival the
even ones. It starts each deal remembering nothing. With seed S, deal K has the cards of
`--seed` S+K-1. Each deal ends with the score sheet, and `next` starts another. `score` shows the
sheet at any time.

## Coming back
`--save FILE` keeps a game or a match in FILE, from the start and before each reply. However you
leave, the same option brings you back, even in the middle of a turn. The file supplies the seed,
the rival and the number of deals. A finished game shows its ending again, so name another file, or
remove that one, to start afresh.

The program exits with 2 if an option differs from the file's, and with 1 if the file can't be read,
is damaged or isn't a saved game. It also stops with 1 if saving fails, or if another run has saved
to the file in the meantime. The file is left as it was, with one exception: if a disk fails in the
last step of a save, and won't let it be undone, the file may hold that whole save. Without
`--save`, no file is touched.

## What's proved
`stet prove` proves these for every deal, whoever leads it, and after it's resumed. The proofs don't
rule out a crash.

- **Dances.** Every dance on the table comes home on a bar. Once you've drawn, a lay or a splice of
  your cards is accepted exactly when the rules above allow it, and only a splice or `undo` changes
  a dance. For any run, the game works out exactly who ends up out of place, and where.
- **Endings.** One is worked out for a lay, or a splice into an unfinished dance, exactly when some
  hand of at most eight cards from the deck could make that meld with it.
- **Cards and turns.** Every card is in exactly one hand, pile or dance. Draws, discards, top-ups,
  scores and the end of the deal follow the rules above, and a refused move leaves the cards and the
  turn as they were. If the game sees no need to warn you of a last turn, you get another.
- **Undo.** It's accepted exactly when the game has a lay of this turn on record, with no steal
  since, and it leaves the cards as they were before that lay. If you make a lay and take it
  straight back, the computer remembers the same ending as if you hadn't.
- **The computer.** It chooses each move from its memory and a view that leaves out your hand and
  the stock. It remembers only what could be seen across the table, which includes the gaps of a
  rejected splice, and learns nothing from `try` or `hint`. You really hold each card that it
  remembers. It never discards a card that it rates as more needed than one that it keeps, and it
  rates the ending of your latest rejected meld highest, until that loses its place.
- **Matches.** Each finished deal is on the sheet once, with its bars. The next isn't dealt until
  then, and is started with the next seed, the other leader and a rival who remembers nothing.
- **Saves.** A save reads back as the match that was saved, and is refused if any one byte is
  changed. Whatever a line changes is written to the file before the reply is printed.

Three more things are checked as the program runs. An illegal move by the computer would stop it. A
save is only resumed if its cards, its dances and the computer's memory are consistent. And it can
touch no file but the one that `--save` names, and temporary ones beside it.

## What's only tested
`stet test --scripts` runs the tests. Many of them play whole games against slow models of the
rules.

- Reading your line is only tested, and so is all that's printed. That includes the stranded
  dancers, endings, numbered gaps, warnings, rehearsals, hints and verdicts.
- So is how the computer finds its plays, notices which figures you collect, finds the smallest play
  that a card would give you, and says that it holds a card back. The ending that it remembers after
  a long series of lays, rejections and undos is compared with a replay of the turn.
- In a match, the tests check the totals, and that each deal gets the cards of its seed.
- For `--save`, they check that it resumes the saved match, that saves from earlier releases open,
  and what `undo` does in those. They also check that a kill, a power cut or a failing disk leaves
  the old save or the new, that a file which is cut short is refused, and that two runs can't
  overwrite each other.
