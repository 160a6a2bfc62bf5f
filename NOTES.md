# Notes

## Rules that must always hold
1. No water is ever made or lost. It's counted in whole barrels.
2. Water crosses a ridge only when it has risen above it, and then it does cross.
3. Only the part of the giant or a stone that's under water raises the level.
4. Only confirming a warning that I've seen floods a village, and what I confirm is what I get. No undo, redo, restart or answer about quitting ever does.
5. No millstone or barge ever vanishes or doubles.
6. Undo puts everything back as it was, water included.
7. Every voyage can be finished with every doorstep dry, and none counts as finished otherwise.
8. A restart never loses a dry position. Undo brings each one back exactly, water included.
9. Quitting and starting again gives back every best and every dry position exactly, water and undo included.
10. A best only ever falls, and only by a win with every doorstep dry.
11. Whatever a logbook holds, opening it never floods a village, or makes or loses water, a stone or a barge.
12. Redo gives back exactly what undo took away, water included. A flood comes back only as its warning, because of rule 4, and `y` then gives it back exactly.
13. Redo never changes a best, or another voyage.
14. `q` never quits without asking while a best or a dry position would be lost.
15. No hint delays a step, a save or quitting, and none is shown for a position that I've left.
16. What the screen says just happened did just happen.

## Other rules
- Levels are counted in tenths of an inch, and a barrel only runs to where it would lie lower. So two basins that are joined over a ridge can differ by a tenth.
- Where water stands above several ridges, the lowest spills first.
- Water flows round the giant and the stones, so neither can dam a channel or a ridge.
- Whether a push works depends on the water before it. So she can float a barge by standing in a deep place beside it, even if it grounds again as she follows.
- A stone rolls off a barge onto any dry square, even if the barge is aground. She stays where she is.
- A barge displaces no water, and nor does a stone on its deck.
- A stone won't roll while it stands in water, so it needs a dry ford or a barge.
- A square holds one thing, so a sunken stone blocks the giant and barges at any depth.
- A stone on a mill stays there. A voyage may have a spare stone, which needn't be delivered.
- Grass, mills and villages hold no water, however high it stands.
- A map's digits are depths below the usual waterline, and don't change with the level.
- While a warning is up, the key that raised it does nothing, so holding it down is harmless. Any other direction steps back.
- `y` does nothing until a fifth of a second after the warning is drawn, so one that's typed ahead floods nothing. The bottom line offers `y` from then on. The wait starts again on coming back from another voyage, the list or the question about quitting. The game doesn't wait for a terminal that lags.
- On a terminal smaller than 80 by 24 the game takes no keys but those for quitting, so that a warning can't be confirmed unseen.
- A flood ends the attempt, and can be undone. She takes no more steps once a voyage is won or flooded.
- A voyage's best is the fewest steps in which it has ever been won. The count of voyages, and the closing words after a win, go by the voyages that have a best.
- A win that beats an earlier best says so, with both numbers, until the next undo, restart or turn to a voyage. A first win or a tie doesn't.
- At Steps 0, `u` takes back the last restart, and the message line says so. More presses go on back through that attempt, and through earlier restarts.
- Undoing a restart never brings back a warning or a flood. It gives the dry position just before that step.
- `r` at Steps 0 adds nothing to undo.
- `x` puts back the last step or restart that undo took away. More presses go on forward, as far as the place where the undoing began, and undo can take each one back again.
- Each voyage has its own redo. Taking a new step empties it, even the same step, and so does a restart after Steps 0. Nothing else does. A step that would flood is only taken once it's confirmed.
- Turning down a warning adds nothing to redo, even by `u`. While a warning is up, `x` does nothing, so holding it down is harmless.
- With nothing to redo, `x` changes nothing. The message line says "Nothing to redo.", unless it has a warning, a flood or a win to show.
- A redone step gives its usual news, and a redone restart says "The restart is redone." A redone win shows as a win, but isn't a new best.
- The bottom line offers `x` just when it would put something back.
- The message line is empty until a hint is ready. Another `h`, the list, the guide and the question about quitting leave the search going. Any other command drops it.
- However many hints have been asked for, `q` and Ctrl-C quit within half a second.
- A step's news, and the gauges' "up" and "down", belong only to a step that has just been taken or redone. After an undo, a restart, turning down a warning, turning to a voyage (even the same one, from the list) or starting the game, neither shows until the next such step. A warning always shows how far the water would move.
- A key that changes nothing in the voyage, such as a refused step or a hint, leaves the last step's "up" or "down" on the gauges, and only covers its news with any message of its own.
- Steps counts only the steps since the start or the restart, and par is judged by that.
- `q` tries to save, and asks first only if some play is still unsaved, giving the reason. It does so even on the guide, the list or a terminal that's too small. `y` then quits with status 0, and another `q` does nothing. Any other key only returns to the game, even Ctrl-Z or Ctrl-L. Ctrl-C always quits at once.
- Quitting goes by what the file holds then. If it has been replaced, `q` asks, and no way of quitting writes over it, unless it's the game's own previous save (below). If it has been removed, any way of quitting writes it again, and `q` asks only if that fails.
- `n` only means no, so it does nothing unless there's a question.
- Turning to another voyage or opening the list works while a warning is up, and leaves it up.
- The list opens with the current voyage chosen, and goes round at the ends. An attempt is under way if it has a step, and is neither won nor flooded.
- The guide always opens at its first page. The left and right arrows turn its pages too.
- The guide opens by itself only when there's no logbook. One is first written when the guide is closed.
- A warning or a flood isn't saved. That voyage opens at the dry position just before that step.
- What has been redone is saved like any other play. What's still waiting to be redone isn't saved.
- Closing the terminal or killing the game, even during a save, loses at most the last second's play. Play that's unsaved at Ctrl-Z may stay so for as long as the game is stopped.
- With 10,000 steps to undo, starting takes under a second and the keys don't lag.
- After a save fails, play goes on, and the screen says "Not saved" until one succeeds. The game tries again at each change and on quitting. It starts even if there's no place that it can write.
- A logbook is refused if it can't be read, is empty, cut short or some other file, holds a position that dry steps can't reach or a best that no dry route gives, or is in use by another game. The game prints one line with the path and what's wrong, exits with status 1, and leaves the file untouched.
- A logbook is also refused if its folder can't be looked into, since the game can't tell whether one is there.
- A game that can't write to the logbook's folder may be unable to mark it as in use, so a second one can start. Neither then saves over what the other has written, and nor does a game whose logbook is replaced while it runs. It says "Not saved".
- A game may save over a copy of its own previous save, at a move or on quitting. That means one that it wrote since it started, so a copy of the logbook that it opened counts as a replacement once it has saved.
