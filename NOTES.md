# Notes

## Open questions about the spec
- It says that smoke "may stay hidden behind a ridge". That's taken at its word: now and then a fire
  never shows in time, and only the strike hints at it. Should every fire be catchable by sight?
- It gives no score and no ending. A round counts the fires that were caught, and rounds go on until
  the player quits. Nothing is saved.

## Rules that must always hold
1. Every fire begins at a strike that I was shown.
2. I see a wisp only where the land leaves me a line of sight to it.
3. Mist and smoke obey the same wind.
4. I can't send a scout again before they're back, and I can always send one who is.
5. Smoke keeps returning to one root. Mist rises from hollows, and is gone soon after the sun
   reaches them.
6. A scout who reaches a smoldering tree in time puts it out.
7. The replay shows me every smoldering tree, and the true time when I could first have seen it.
