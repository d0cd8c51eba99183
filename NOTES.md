# Notes

## Open questions about the spec
None.

## Rules that must always hold
1. Every fire begins at a strike that I was shown.
2. I see a wisp only where the land leaves me a line of sight to it.
3. Mist and smoke obey the same wind.
4. I can't send a scout again before they're back, and I can always send one who is.
5. Smoke keeps returning to one root. Mist rises from hollows, and is gone soon after the sun
   reaches them.
6. A scout who reaches a smoldering tree in time puts it out.
7. The replay shows me every smoldering tree, and the first moment when any of its smoke was in
   sight. Its cursor agrees with the times that it lists.
8. Mist and smoke look alike. Until a fire runs or a scout reports, only how a wisp behaves tells me
   which it is.
9. The morning never begins until I ask for it, and I can't ask until every strike has been shown.

## Other rules
- A storm has 13 strikes and leaves 2 or 3 fires in the first round, rising to 16 strikes and 4 or 5
  fires from the fourth. The player isn't told how many fires there are until the replay.
- Each round has new ridges. A seed gives the same rounds however they're played, and however long
  the night waits.
- Time stands still while the help is open or the window is too small, and the storm can be hurried
  but not skipped. Time also waits for the terminal to take each frame. Frames that a connection
  has already buffered may still arrive in a rush.
- The morning is offered 15 beats after the last bolt has gone, which is 1.5 seconds at the usual
  pace. An `n` before then, or with the help open, does nothing and isn't remembered. A key counts
  from when it reaches the game, so an `n` does count if it's typed while the offer is on its way to
  a slow terminal. The rain goes on while the night waits.
- Every column between the sight's brackets is searched. The search may also reach under a bracket.
- Scouts can be sent while the game is paused. They can't be called back or sent on elsewhere.
- The times at which a scout is due and back are rounded up to the minute, so they're never late.
- A scout finds a tree in the search area even if it isn't smoking just then, and takes as long
  whatever is found. One who arrives at the moment that a fire runs is too late.
- The morning always lasts until noon, so that its end doesn't give away that every fire is out.
- A tree is first visible when one puff of its smoke is in sight, pale or black and however faint, up
  to and including noon. So that time may be after it ran, and its timeline then has no `~`. "Never
  visible" means that neither showed.
- A bolt's star may be moved up or down a little, so that it stands on the ridge that was struck.
- Without true color, a wisp that has just cleared a crest is drawn in the row above that crest.
- A narrow window gives the scouts' reports in fewer words. Every timeline has at least 12 cells, so
  under 70 columns a tree's ending is shortened to "Ada 07:40" or "ran 10:35".
- The cell under a timeline's cursor, and the color of the tree's number, give its state at the
  replay's time. That goes by whole minutes, as the listed times do, so it may turn half a minute
  before the picture does. Any other cell gives the state at the end of its stretch of time.
- Pause and fast time end when the night, the morning or the replay does. Seeking pauses the replay.
