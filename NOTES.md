# Notes

## Open questions about the spec
None.

## Rules that must always hold
1. Every fire begins at a strike that I was shown.
2. I see a wisp only where the land leaves me a line of sight to it.
3. Mist and smoke obey the same wind.
4. I can't send a scout again before they're back, and I can always send one who is.
5. Smoke keeps returning to one root. Mist rises from hollows, never comes back to where mist has
   risen and stopped, and is gone soon after the sun reaches it.
6. A scout who reaches a smoldering tree in time puts it out.
7. The replay shows me every smoldering tree, and the first moment when any of its smoke was in
   sight. Its cursor agrees with the times that it lists.
8. Mist and smoke look alike. Until a fire runs or a scout reports, only how a wisp behaves tells me
   which it is.
9. The morning never begins until I ask for it, and I can't ask until every strike has been shown.
10. Until the replay, the logbook tells me only what I wrote, saw or was told by a scout. It never
    gives away a ridge or a fire.
11. Writing in the book or reading it never sends a scout, or changes the storm or the fires.
12. The replay's corrections are true.
13. A scout stays for 35 minutes after putting out one tree or more, and otherwise for 15, and so is
    back 20 minutes sooner. No time that I'm given for a scout is too early. Each is rounded up to
    the minute, and until they arrive it allows for the longer stay, whatever is there, since a
    shorter time would give away that there's nothing to put out (rule 8).
14. In any window that the game plays in, I can tell each bolt's ridge while it's on the screen.
15. One `q` never ends a round that I'm watching, and being asked about quitting changes nothing in
    it.

## Other rules

### Rounds and time
- A storm has 13 strikes and leaves 2 or 3 fires in the first round, rising to 16 strikes and 4 or 5
  fires from the fourth. The player isn't told how many fires there are until the replay.
- Each round has new ridges. A seed gives the same rounds however they're played, and however long
  the night waits.
- Time stands still while the help is open or the window is too small.
- Pause and fast time end when the night, the morning or the replay does.
- The morning always lasts until noon, so that its end doesn't give away that every fire is out.

### The night
- A bolt's star may be moved up or down a little, so that it stands on the ridge that was struck.
- The line that names a bolt's ridge comes and goes with the window's height, even in the dark after
  that bolt. It pencils nothing.
- The morning is offered 15 beats after the last bolt has gone, which is 1.5 seconds at the usual
  pace, and it rains while the night waits. An `n` before then, or with the help or the book open,
  does nothing and isn't remembered. A key counts from when it reaches the game, so an `n` does
  count if it's typed while the offer is on its way to a slow terminal.

### Wisps
- To keep rule 5, wisps of mist from within a degree and a half on one ridge all overlap in time.
  One that wouldn't is moved earlier or later until it just does, and those beside strikes have
  first choice. It's left out only if no time before the sun reaches it will do, which is about one
  wisp in a hundred.
- Without true color, a wisp that has just cleared a crest is drawn in the row above that crest.

### Scouts
- Bearings are half a degree apart, and are shown rounded down. "Within three degrees", "within ten"
  and "nearest" go by the true bearings. Every column between the sight's brackets is searched, and
  the search may also reach under a bracket.
- Scouts can be sent while the game is paused. They can't be called back or sent on elsewhere.
- A scout finds a tree in the search area even if it isn't smoking just then. One who arrives at the
  moment that a fire runs is too late. Of two who arrive together, the one sent first puts it out.
- A scout's refusal is "Ada is out, and back by 07:55." until they report, and then turns to "Ada
  isn't back until 07:35."
- A scout's initial is on the ridge until they turn for home, in the morning and in the replay. It
  may cover a bracket, but a tree's number keeps its cell, and the scout sent first keeps a shared
  one. An initial that loses its cell goes left along its row to the first with no initial, number
  or bracket, or right if there's none. Those move in the order sent, and never take a cell that
  another scout has kept.

### The logbook
- The book can be written in while the game is paused, but not while it's open or in the replay. Its
  letters and counts stay on the scale through the replay.
- Pencilling another ridge replaces a strike's ridge.
- If there's no strike in the sight, `p` and `w` write nothing, and the sight's line says so until I
  aim or try to send. A `p` or a `w` takes the place of a scout's refusal on that line.
- In the book, only scrolling, closing it, the help and quitting work. It opens at its top, also on
  coming back from the help. `b` does nothing while the help is open.
- The book lists the strikes shown so far by rising bearing, and every trip in the order sent. A
  trip has its due time until the scout arrives, and then their report.

### The replay
- Seeking pauses the replay.
- A tree is first visible when one puff of its smoke is in sight, however faint, up to and including
  noon. So that time may be after it ran, and its timeline then has no `~`. "Never visible" means
  that neither pale nor black smoke showed.
- The cell under a timeline's cursor, and the color of the tree's number, give its state at the
  replay's time. That goes by whole minutes, as the listed times do, so it may turn half a minute
  before the picture does. Any other cell gives the state at the end of its stretch of time.
- The replay's book is the same wherever the replay is wound to. Its total counts only pencilled
  strikes, and is left out if there are none.
- A trip gets the first of these corrections that fits: still walking at noon (it arrives after
  12:00), put out, too late, already out, wrong ridge (a tree within three degrees), wide (a tree on
  that ridge within ten degrees), no fire near. It names every tree that it put out, or else the
  nearest that fits, with the lowest number on a tie.

### Quitting
- If the window gets too small while the game is asking about quitting, `y` and Esc do nothing until
  the question is back on the screen.
- After Esc answers that question, the beat that `q` interrupted starts again, as it does after a
  pause.

### Narrow windows
- A narrow window cuts nothing off. The book's lines wrap, and the sight's line and the scouts'
  reports use fewer words. Under 70 columns a tree's ending is shortened to "Ada 07:40" or
  "ran 10:35", to leave its timeline 12 cells.
