# Notes

## Open questions about the spec
None.

## Rules that must always hold
1. No water is ever made or lost. It's counted in whole barrels.
2. Water crosses a ridge only when it has risen above it, and then it does cross.
3. Only the part of the giant or a stone that's under water raises the level.
4. Only confirming a warning that I've seen floods a village, and what I confirm is what I get. No undo, restart or answer about quitting ever does.
5. No millstone or barge ever vanishes or doubles.
6. Undo puts everything back as it was, water included.
7. Every voyage can be finished with every doorstep dry, and none counts as finished otherwise.
8. A restart never loses a dry position. Undo brings each one back exactly, water included.

## Other rules
- Levels are counted in tenths of an inch, and a barrel only runs to where it would lie lower. So two basins that are joined over a ridge can differ by a tenth.
- Where water stands above several ridges, the lowest spills first.
- Water flows round the giant and the stones, so neither can dam a channel or a ridge.
- Whether a push works depends on the water before it. So she can float a barge by standing in a deep place beside it, even if it grounds again as she follows.
- A stone rolls off a barge onto any dry square, even if the barge is aground. She stays where she is.
- A barge displaces no water, and nor does a stone on its deck.
- A stone won't roll while it stands in water, so it needs a dry ford or a barge.
- A square holds one thing, so a sunken stone blocks the giant and barges at any depth.
- A stone on a mill stays there. A voyage may have a spare stone, which needn't be delivered.
- Grass, mills and villages hold no water, however high it stands.
- A map's digits are depths below the usual waterline, and don't change with the level.
- While a warning is up, the key that raised it does nothing, so holding it down is harmless. Any other direction steps back.
- `y` does nothing until a fifth of a second after the warning is drawn, so one that's typed ahead floods nothing. The bottom line offers `y` from then on. The wait starts again on coming back from another voyage or from the question about quitting. The game doesn't wait for a terminal that lags.
- On a terminal smaller than 80 by 24 the game takes no keys but those for quitting, so that a warning can't be confirmed unseen.
- A flood ends the attempt, and can be undone. She takes no more steps once a voyage is won or flooded.
- A voyage counts as won only while it stands finished, so undoing or restarting it takes it off the count.
- At Steps 0, `u` takes back the last restart, and the message line says so. More presses go on back through that attempt, and through earlier restarts.
- Undoing a restart never brings back a warning or a flood. It gives the dry position just before that step.
- `r` at Steps 0 adds nothing to undo.
- Steps counts only the steps since the start or the restart, and par is judged by that.
- `q` asks first if any voyage has something to undo, even on the guide or a terminal that's too small. `y` then quits with status 0, and another `q` does nothing. Any other key only returns to the game, even Ctrl-Z or Ctrl-L. Ctrl-C always quits at once.
- `n` only means no, so it does nothing unless there's a question.
- Turning to another voyage works while a warning is up, and leaves it up.
- The guide always opens at its first page. The left and right arrows turn its pages too.
