# Notes

## Rules that must always hold
1. No water is ever made or lost. It's counted in whole barrels.
2. Water crosses a ridge only when it has risen above it, and then it does cross.
3. Only the part of the giant or a stone that's under water raises the level.
4. Only confirming a warning that I've seen floods a village, and what I confirm is what I get. No undo, redo, restart or answer about quitting ever does.
5. No millstone or barge ever vanishes or doubles.
6. Undo puts everything back as it was, water included.
7. Every voyage can be finished with every doorstep dry, and none counts as finished otherwise.
8. A restart never loses a dry position. Undo brings each one back exactly, water included.
9. Quitting and starting again gives back every best and every dry position exactly, water and undo included.
10. A best only ever falls, and only by a win with every doorstep dry.
11. Whatever a logbook holds, opening it never floods a village, or makes or loses water, a stone or a barge.
12. Redo gives back exactly what undo took away, water included. A flood comes back only as its warning, because of rule 4, and `y` then gives it back exactly.
13. Redo never changes a best, or another voyage.
14. `q` never quits without asking while a best or a dry position would be lost.
15. No hint delays a step, a save or quitting, and none is shown for a position that I've left.
16. What the screen says just happened did just happen.

## Other rules
These are the ones that neither SPEC.md nor README.md gives.

### The water and the pieces
- Levels are counted in tenths of an inch, so two basins that are joined over a ridge can differ by a tenth. A map's digits are depths below the usual waterline, and don't change with the level.
- Water flows round the giant and the stones, so neither can dam a channel or a ridge. Grass, mills and villages hold none, however high it stands.
- A barge displaces no water, and nor does a stone on its deck.
- Whether a push works depends on the water before it. So she can float a barge by standing in a deep place beside it, even if it grounds again as she follows.
- A stone rolls off a barge onto any dry square, even if the barge is aground. She stays where she is.
- A square holds one thing, so a sunken stone blocks the giant and barges at any depth.
- A voyage may have a spare stone, which needn't be delivered.

### Warnings
- While a warning is up, the key that raised it does nothing, so holding it down is harmless. Any other direction steps back. Turning to another voyage or opening the list leaves it up. `n` only means no, so it does nothing unless there's a question.
- Until a warning counts as seen, `y` does nothing, and the bottom line doesn't offer it. That wait starts again on coming back from another voyage, the list or the question about quitting.
- On a terminal that's too small, the game takes no keys but those for quitting, so that a warning can't be confirmed unseen.

### Undo and redo
- More presses of `u` go on back through earlier tries and restarts, and more of `x` go on forward, as far as the place where the undoing began. The message line says when a restart is undone or redone.
- Only a step that's taken, or a restart after Steps 0, empties a voyage's redo. Even the same step does, and one that would flood is only taken once it's confirmed.
- The bottom line offers `x` just when it would put something back. Otherwise `x` says "Nothing to redo.", unless the message line has a warning, a flood or a win to show.

### What the screen says
- A step's news, and the gauges' "up" and "down", show once it's taken or redone. They end at an undo, a restart, turning down a warning, or turning to a voyage, even the same one from the list. A key that changes nothing in the voyage, such as a refused step or a hint, leaves the gauges as they are, and only covers the news with any message of its own. A warning always shows how far the water would move.
- A win that beats an earlier best says so, with both numbers, until the next undo, restart or turn to a voyage. A first win, a tie or a redone win only shows as a win. The closing words follow a win once every voyage has a best.
- The message line is empty until a hint is ready. Another `h`, the list, the guide and the question about quitting leave the search going, and any other command drops it. However many hints have been asked for, quitting takes under half a second.
- The list opens with the current voyage chosen, and goes round at the ends. It calls a voyage under way if it has a step, and is neither won nor flooded.
- The guide always opens at its first page, and the left and right arrows turn its pages too. It opens by itself only when there's no logbook. One is first written when the guide is closed.

### Quitting and the logbook
- `q` tries to save before it asks, and goes by what the file holds then. It works even on the guide, the list or a terminal that's too small. At the question, `y` quits with status 0, Ctrl-C quits at once, and another `q` does nothing. Any other key only returns to the game, even Ctrl-Z or Ctrl-L.
- A logbook counts as damaged if it's empty or cut short, or holds a position that dry steps can't reach or a best that no dry route gives. It's also refused if its folder can't be looked into, since the game can't tell whether one is there. The line that refuses it gives its path.
- The game starts even if there's no place that it can write. It may then be unable to mark the logbook as in use, so a second game can start.
- A game never saves over what another game or anything else has put in the logbook, and says "Not saved" instead. The one exception, at a move or on quitting, is its own previous save. That means one that it wrote since it started, so a copy of the logbook that it opened counts as a replacement once it has saved.
