# Reviews

## 2027-01-09, at eb26a3d
No bug found.

### What was tried
- The built game on a terminal, in true color and under NO_COLOR: whole rounds in windows from 60 by
  16 to 480 by 135, a window shrunk to 1 by 1 and back, Ctrl-Z and `fg`, held keys, a paste, a
  terminal that stalls, and bad seeds.
- Sending a scout twice, all three to one place, and too late to arrive by noon.
- Random keys, waits and resizes over 40 seeds. In 29,000 frames nothing panicked or was cut off,
  and outside the book each had the same text as a fresh drawing of that game.
- The first round of 3,000 seeds. Every first sighting of their 7,492 trees is inside the picture.
- A full book at 60 by 16, with a note in each of the 360 minutes and 12 trips. Scrolling reaches
  all of it.

### For the owner to decide
1. **A connection that buffers can hide strikes.** NOTES.md names this gap. With `--seed 9` at 80 by
   24, I put a 2 MB buffer in front of a terminal that stalled for the storm's first ten seconds.
   Four strikes went into the buffer, and it played back in a tenth of a second. Their marks stay,
   but their ridges can't be seen again. With no buffer the storm waited. Should a player be able to
   see a bolt again?
2. **A scout who is still walking may be back 20 minutes before the time given.** NOTES.md has this,
   to avoid giving away a fire. With `--seed 9`, send Ada to 271° on Tamarack Ridge at 06:00. `1`
   says "Ada isn't back until 07:55.", but she's back at 07:35, as the line says once she has
   reported. For the same reason, Enter may name someone who isn't the first back. Should the words
   be "back by 07:55" until the report?
3. **A scout's initial can be covered.** With `--seed 12`, send Bo and then Ada to 310° on Cedar
   Ridge at 06:00. Her `A` hides his `B` until she turns for home. At 60 by 16, send just Ada to
   308° there. In the replay, tree 1's number hides her `A`. Should a covered initial move aside?
4. **One `q` ends the season.** It doesn't ask, nothing is saved, and it's next to `w`, `1`, `2` and
   Tab on the keyboard. The seed is shown only in the replay, so a player who quits before the first
   one never learns it. Should it ask first, or print the seed on leaving?

## 2027-01-09, at 4a00f49
Two bugs found. This review looked at what the picture tells a player, in color, and at how the
program starts and stops. Each case is round 1 in the built game. The counts come from running the
game's own code over many seeds.

### Bugs
1. **In a window under 23 rows, a bolt can end on the wrong ridge.** README.md allows 60 by 16. It
   says that a star is on the ridge that was struck, and that any other bolt came down behind the
   crest where it stops. A player who goes by that loses a trip, and the book blames them. These
   cases are at 80 by 16, and are easiest to see with 256 colors.
   - `--seed 16`, bolt 10, at 216°. It struck Far Divide, so it should stop at Granite's crest, as
     it does at 80 by 24. It runs on down to Tamarack's crest, which means Granite. Pencil Granite
     and send Ada there at 06:00. The book says "wrong", and "wrong ridge: tree 3 was on Far Divide".
   - `--seed 468`, bolt 4, at 277°. The star should be on Tamarack, but it's on Cedar's color. Ada,
     sent to Cedar, gets "wrong ridge: tree 2 was on Tamarack Ridge".
   - `--seed 43`, bolt 4, at 216°. The star should be on Granite, but it's on Far Divide's color,
     and no Granite is drawn beside it on the left. Far Divide is marked "wrong".

   Of the 13,000 bolts of seeds 0 to 999, at 60 by 16, 542 are drawn just as a strike on another
   ridge would be. Over 40% of the storms have one. Of the 6,097 stars, 54 aren't on their own
   ridge's color. Both get rarer with height, and there were none at 80 by 23 or 80 by 24.
2. **Mist can come back to one root, as only smoke should.** README.md and the help say that mist
   lifts from a hollow once, and that smoke comes back to the same root. That's how a player tells
   them apart. With `--seed 92` at 80 by 24, watch the bottom row of the picture, right over the
   mark at 289° on Cedar Ridge. A wisp rises there from about 07:10 to 07:23, and shouldn't return.
   But it rises from the same cell from about 07:37 to 07:48, after a rest as long as a tree's. The
   book says "no fire". Both wisps come from the level floor of one hollow, half a degree apart.

   Of the first mornings of seeds 0 to 499, 249 have a hollow in plain sight that gives a second
   wisp from the same cell after the first has stopped. In 61 that's within a degree of a strike
   that lit nothing, and in 7 of those the rest is also as long as a tree's.

### What else was tried
- Ctrl-C, SIGTERM, SIGHUP, SIGINT and SIGQUIT each put the terminal back, and closing the terminal
  ends the game. With a stalled terminal, SIGTERM took 12 seconds. Stopping the process for eight
  seconds lost no strike.
- Redirected input and output are refused with a message. It starts with no TERM, with `dumb`,
  `vt100` or `linux`, and on a terminal that gives no size.
- Playing inside tmux, and whole rounds with 16 and 256 colors.
- Application-mode arrows and the keypad's Enter work. Function keys, Alt-1, mouse and focus
  reports, bad UTF-8 and half an escape sequence send nobody and leave the sight alone.
- Ten rounds of `--seed 4294967295` at 60 by 16, and resizing the open book. The count of fires adds
  up, and memory stays under 4 MB.
- Five rounds each of 500 seeds. About 3% of trees show too late to be reached, which README.md
  says is meant. Every morning had one that showed in time.

The last review's four questions for the owner still stand.
