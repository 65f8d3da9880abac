# Reviews

## 2027-01-08, of 4b8002c: no bug found

### What was tried
All of it was on the built program.
- 4,200 random deals, alone and in matches of up to 12, against each rival. They were checked against
  a model written for this review, which knew both hands. It followed the dances, scores, letters,
  stranded dancers, endings, hints and last-turn warnings, through 16,000 undos and 80,000 rejected
  melds. Each of the rival's 36,000 discards was one that NOTES.md allows. No reply took over 70 ms.
- 63,000 kills and resumes between the lines of those games, and 200 signals while it was saving.
- A save cut short at each length, changed at each byte, doubled, and from before `undo`. A save
  that was removed or replaced during play, or whose disk failed. Links, and odd or long file names.
- Two runs on one file at once, 1,000 times. Neither overwrote the other's game.
- The least and greatest seeds, bad options, odd spacing and bytes, and the program piped into itself.

### For the owner to decide
NOTES.md allows each of these, so none is a bug, but a player could be caught out.
1. **A lay and `undo` make the rival give up the ending that it was holding back.** With `--seed 202`,
   type `draw` and `lay g a d`, which names First Corners/2. After `x h`, the Fool keeps that card and
   discards Half Rounds/2. Type `lay c g` and `undo` before the `x h`, and it discards First Corners/2,
   though it has seen every card of the meld go back to your hand. This is the open question in
   NOTES.md. Should `undo` bring the ending back?
2. **A rejected lay can name a card that doesn't exist.** With `--seed 147`, `draw` and `lay d e h`
   show all three copies of Cross Over/2, and the reply is `Ending with Cross Over/2 would bring them
   home on the bar.` A player may wait for a fourth. A splice names no ending in that case. Should a
   lay do the same?
3. **A move can be kept although its save was reported to fail.** With `--seed 4` saved, type `draw`,
   and make the run's third `fsync` and every later one fail. It says `can't save` and exits with 1,
   but the file holds the draw. Nothing is lost, though "Coming back" in README.md says that the file
   is left as it was. Is that exception acceptable?
4. **A lay in a save from before `undo` can't be taken back,** and the reply is only `There's no lay to
   take back.`, with that turn's lay on the table. It lasts for one turn of each such save.
