# Reviews

## 2027-01-08, of 4b8002c: no bug found

### What was tried
All of it was on the built program.
- 4,200 random deals, alone and in matches of up to 12, against each rival. They were checked against
  a model written for this review, which knew both hands. It followed the dances, scores, letters,
  stranded dancers, endings, hints and last-turn warnings, through 16,000 undos and 80,000 rejected
  melds. Each of the rival's 36,000 discards was one that NOTES.md allows. No reply took over 70 ms.
- 63,000 kills and resumes between the lines of those games, and 200 signals while it was saving.
- A save cut short at each length, changed at each byte, doubled, and from before `undo`. A save
  that was removed or replaced during play, or whose disk failed. Links, and odd or long file names.
- Two runs on one file at once, 1,000 times. Neither overwrote the other's game.
- The least and greatest seeds, bad options, odd spacing and bytes, and the program piped into itself.

### For the owner to decide
NOTES.md allows each of these, so none is a bug, but a player could be caught out.
1. **A lay and `undo` make the rival give up the ending that it was holding back.** With `--seed 202`,
   type `draw` and `lay g a d`, which names First Corners/2. After `x h`, the Fool keeps that card and
   discards Half Rounds/2. Type `lay c g` and `undo` before the `x h`, and it discards First Corners/2,
   though it has seen every card of the meld go back to your hand. This is the open question in
   NOTES.md. Should `undo` bring the ending back?
2. **A rejected lay can name a card that doesn't exist.** With `--seed 147`, `draw` and `lay d e h`
   show all three copies of Cross Over/2, and the reply is `Ending with Cross Over/2 would bring them
   home on the bar.` A player may wait for a fourth. A splice names no ending in that case. Should a
   lay do the same?
3. **A move can be kept although its save was reported to fail.** With `--seed 4` saved, type `draw`,
   and make the run's third `fsync` and every later one fail. It says `can't save` and exits with 1,
   but the file holds the draw. Nothing is lost, though "Coming back" in README.md says that the file
   is left as it was. Is that exception acceptable?
4. **A lay in a save from before `undo` can't be taken back,** and the reply is only `There's no lay to
   take back.`, with that turn's lay on the table. It lasts for one turn of each such save.

## 2027-01-08, of d493b34: no bug found

### What was tried
This review looked where the one above didn't. All of it was on the built program.
- The rival's whole turn, in 1,200 deals against all three rivals, checked by a new model that read
  the save after each line. Each of its 11,900 plays was the best in its reach, and it played every
  card that it took. In 10,000 discards it never passed up a play, broke ties by use to itself, and
  said that it held a card back just when it did. The figures that it saw me collect were right too.
- 6,400 of those turns again, with my unseen cards swapped for others. The rival played the same.
- 600 of those deals, with no `undo`, on the release before it (8f841e6). The output was identical.
- 1,500 made-up tables against the Squire, who had seen my whole hand. They had up to 26 open dances,
  of up to 12 cards. Hints and splices were right, even for two-digit gaps, no line passed 80
  columns, and no reply took much over 0.1 s. The examples in `rules` are all legal.
- A real terminal: Ctrl-C and Ctrl-D in the middle of a line, a hang-up, a stop and continue, pasted
  lines and non-blocking input. Also closed input or output, a full output device, and CR LF.
- Saves with a good checksum but an impossible game. A doubled card, a wrong turn, a false memory, a
  false `undo`, an extra score and too large a seed were refused. A hand of 0 or 20 cards is accepted,
  and played without a crash. Only a forged file could hold one.
- A save that's locked by another program, over a size limit, used as the program's own input or
  output, or reached by a hard link, a dangling link or `..` through a link.

### For the owner to decide
The four cases above still stand, since no code has changed. This one is like the second.
1. **A meld of all eight cards can name an ending that nobody could play.** It would take nine cards,
   and a hand never holds more than eight. With `--seed 24`, `draw` and `lay a b c d e f g h` give
   `Ending with Cross Over/3 would bring them home on the bar.` With `--seed 41`, `draw`, `x a`, `draw`
   and `splice 1 a0 b0 c0 d0 e0 f0 g0 h1` name First Corners/3. The sentence is true of the dancers,
   and NOTES.md names an ending even when it can't be had, so this isn't counted as a bug. But NOTES.md
   also says that a splice's ending "has to be able to steal". Should eight cards get no ending?
