# Reviews

## 2027-01-09, at 630d0a6 (redo)
I found no bug in the water, the steps, undo, redo or the bests. The three below are in quitting and the keys.

### What I tried
All of it was on the built program, through a terminal.
- About 87,000 keys of wins, floods, restarts, undos, redos and new sittings on the ten voyages, against a separate model. The steps, bests, barrels, levels, the giant's square, the warnings and the offer of `x` all matched. The model's search of every position gave the same ten pars.
- `y` typed ahead of a warning that `x` raised, and after the list, the guide, another voyage and Ctrl-Z. `x` at a warning and at a win. Odd keys, a paste, and screens from 0 by 0 to 500 by 200.
- 10,000 steps that each spill over a ridge, on voyages 4, 6 and 10. Starting took under 0.1 s, and an undo about 4 ms.
- Logbooks behind links, with odd names, in use, replaced or removed during play, and with each bit after the header flipped. A pipe, a device and a folder as the logbook. Signals, a kill and a closed terminal.

I didn't try files that may not be read or written, since I ran as root, or Windows.

### Bugs
Each begins with no logbook, on voyage 1, past the guide.

**1. After the logbook is replaced, `q` quits without asking, and the play is lost, even while the screen says "Not saved".**
- Input: quit, and copy the logbook to `old`. Start again, and win with `wdddwddsdsddss`. In another terminal, copy `old` over the logbook, as a restore or a syncing program might. Type `u`, `x` and `q`.
- Right answer: `q` asks first and gives the reason, since the win is in no file. NOTES.md says that `q` tries to save and asks if some play is still unsaved, and rule 9 says that quitting gives back every best.
- What it did: it showed "Not saved" after `u` and `x`, and then `q` exited with status 0 and no question. The next start had Steps 0, no best and Voyages 0/10. With just `q` after the copy, the same is lost, and "Not saved" never shows.

**2. Ctrl-C waits for every hint that was asked for before it.**
- Input: `<` for voyage 10, then `whuhxhuhxh` at five keys a second, then Ctrl-C.
- Right answer: it quits at once, as NOTES.md says that Ctrl-C always does.
- What it did: it quit 2.2 to 3.5 s later. A hint there takes up to 1.2 s, and each one adds to the wait. Steps wait too: a kill 1.5 s after `whshwhshwh` gave back Steps 1, 2 or 4 of the 5 that were typed, though NOTES.md says that a kill loses at most the last second's play.

**3. Backspace doesn't undo on a terminal where that key sends Ctrl-H.**
- Input: after `stty erase ^H`, type `wd` and Backspace (the byte 8).
- Right answer: Steps 1, since README.md lists Backspace for undo.
- What it did: nothing, at Steps 2. The byte 127 does undo, and so does `u`.

### For the owner to decide
- Should `q` write the logbook again if it was removed during play? Win, remove it and press `q`: the game exits with no question and no logbook, so every best is gone. One more move before `q` would have written it all again.
- Is it all right to save over a logbook that was replaced by the game's own save from one move earlier? Type `w`, copy the logbook, type `d`, put the copy back and type `d`. The copy is saved over, though NOTES.md says that a replaced logbook never is. Nothing is lost that undo can't bring back.
- Should `LOCALAPPDATA` count only on Windows? With it set on Linux, and no `XDG_STATE_HOME`, the logbook goes there and not in `~/.local/state`. A player who sometimes has it set would seem to lose their bests.
- Is a checksum wanted? README.md names this gap. Of 1,096 flipped bits, 4 went unnoticed, and each only opened another voyage.
- Should `x` redo a flood? NOTES.md asks this. It does as the notes say: the warning comes back, and only a `y` after the wait floods.
