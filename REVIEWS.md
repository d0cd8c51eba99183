# Reviews

## 2027-01-09, at eb26a3d
No bug found.

### What was tried
- The built game on a terminal, in true color and under NO_COLOR: whole rounds in windows from 60 by
  16 to 480 by 135, a window shrunk to 1 by 1 and back, Ctrl-Z and `fg`, held keys, a paste, a
  terminal that stalls, and bad seeds.
- Sending a scout twice, all three to one place, and too late to arrive by noon.
- Random keys, waits and resizes over 40 seeds. In 29,000 frames nothing panicked or was cut off,
  and outside the book each had the same text as a fresh drawing of that game.
- The first round of 3,000 seeds. Every first sighting of their 7,492 trees is inside the picture.
- A full book at 60 by 16, with a note in each of the 360 minutes and 12 trips. Scrolling reaches
  all of it.

### For the owner to decide
1. **A connection that buffers can hide strikes.** NOTES.md names this gap. With `--seed 9` at 80 by
   24, I put a 2 MB buffer in front of a terminal that stalled for the storm's first ten seconds.
   Four strikes went into the buffer, and it played back in a tenth of a second. Their marks stay,
   but their ridges can't be seen again. With no buffer the storm waited. Should a player be able to
   see a bolt again?
2. **A scout who is still walking may be back 20 minutes before the time given.** NOTES.md has this,
   to avoid giving away a fire. With `--seed 9`, send Ada to 271° on Tamarack Ridge at 06:00. `1`
   says "Ada isn't back until 07:55.", but she's back at 07:35, as the line says once she has
   reported. For the same reason, Enter may name someone who isn't the first back. Should the words
   be "back by 07:55" until the report?
3. **A scout's initial can be covered.** With `--seed 12`, send Bo and then Ada to 310° on Cedar
   Ridge at 06:00. Her `A` hides his `B` until she turns for home. At 60 by 16, send just Ada to
   308° there. In the replay, tree 1's number hides her `A`. Should a covered initial move aside?
4. **One `q` ends the season.** It doesn't ask, nothing is saved, and it's next to `w`, `1`, `2` and
   Tab on the keyboard. The seed is shown only in the replay, so a player who quits before the first
   one never learns it. Should it ask first, or print the seed on leaving?
