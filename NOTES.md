# Notes

## Open questions about the spec
- **What follows a confirmed flood?** The spec says that a delivery needs dry doorsteps, so a flood ends the attempt. The player can undo it or start again.
- **Do barges displace water?** The spec names only the giant and stones, so a barge displaces none, and nor does a stone on its deck.
- **Why does a ford matter to a giant who can wade?** The spec doesn't say. Here a stone won't roll while it stands in water, so it needs a dry ford or a barge.
- **Must a warning be seen on a terminal that lags?** The wait for `y` counts from when the game sends the warning. If the terminal shows it late, a `y` that was typed blind still floods the village, though `u` takes that back. The alternative is to wait until the terminal acknowledges the frame.
- **May one key throw away progress?** The spec doesn't say. `r` restarts a voyage at once, even a won one, and `u` doesn't bring it back. `q`, which is beside `w` and `a`, quits at once, and nothing is saved. The alternative is to ask first, or to let `u` undo a restart.

## Rules that must always hold
1. No water is ever made or lost. It's counted in whole barrels.
2. Water crosses a ridge only when it has risen above it, and then it does cross.
3. Only the part of the giant or a stone that's under water raises the level.
4. I never flood a village without first seeing the result and confirming it, and what I confirm is what I get.
5. No millstone or barge ever vanishes or doubles.
6. Undo puts everything back as it was, water included.
7. Every voyage can be finished with every doorstep dry, and none counts as finished otherwise.

## Other rules
- Levels are counted in tenths of an inch, and a barrel only runs to where it would lie lower. So two basins that are joined over a ridge can differ by a tenth.
- Where water stands above several ridges, the lowest spills first.
- Water flows round the giant and the stones, so neither can dam a channel or a ridge.
- Whether a push works depends on the water before it. So she can float a barge by standing in a deep place beside it, even if it grounds again as she follows.
- A stone rolls off a barge onto any dry square, even if the barge is aground. She stays where she is.
- A square holds one thing, so a sunken stone blocks the giant and barges at any depth.
- A stone on a mill stays there. A voyage may have a spare stone, which needn't be delivered.
- Grass, mills and villages hold no water, however high it stands.
- A map's digits are depths below the usual waterline, and don't change with the level.
- While a warning is up, the key that raised it does nothing, so holding it down is harmless. Any other direction steps back.
- `y` does nothing until a fifth of a second after the warning is drawn, so one that's typed ahead floods nothing. The bottom line offers `y` from then on. The wait starts again on coming back from another voyage.
- On a terminal smaller than 80 by 24 the game takes no keys but quit, so that a warning can't be confirmed unseen.
- She takes no more steps once a voyage is won or flooded.
- A voyage counts as won only while it stands finished, so undoing or restarting it takes it off the count.
