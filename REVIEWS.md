# Reviews

## 2027-01-09, at 630d0a6 (redo)
I found no bug in the water, the steps, undo, redo or the bests. The three below are in quitting and the keys.

### What I tried
All of it was on the built program, through a terminal.
- About 87,000 keys of wins, floods, restarts, undos, redos and new sittings on the ten voyages, against a separate model. The steps, bests, barrels, levels, the giant's square, the warnings and the offer of `x` all matched. The model's search of every position gave the same ten pars.
- `y` typed ahead of a warning that `x` raised, and after the list, the guide, another voyage and Ctrl-Z. `x` at a warning and at a win. Odd keys, a paste, and screens from 0 by 0 to 500 by 200.
- 10,000 steps that each spill over a ridge, on voyages 4, 6 and 10. Starting took under 0.1 s, and an undo about 4 ms.
- Logbooks behind links, with odd names, in use, replaced or removed during play, and with each bit after the header flipped. A pipe, a device and a folder as the logbook. Signals, a kill and a closed terminal.

I didn't try files that may not be read or written, since I ran as root, or Windows.

### Bugs
Each begins with no logbook, on voyage 1, past the guide.

**1. After the logbook is replaced, `q` quits without asking, and the play is lost, even while the screen says "Not saved".**
- Input: quit, and copy the logbook to `old`. Start again, and win with `wdddwddsdsddss`. In another terminal, copy `old` over the logbook, as a restore or a syncing program might. Type `u`, `x` and `q`.
- Right answer: `q` asks first and gives the reason, since the win is in no file. NOTES.md says that `q` tries to save and asks if some play is still unsaved, and rule 9 says that quitting gives back every best.
- What it did: it showed "Not saved" after `u` and `x`, and then `q` exited with status 0 and no question. The next start had Steps 0, no best and Voyages 0/10. With just `q` after the copy, the same is lost, and "Not saved" never shows.

**2. Ctrl-C waits for every hint that was asked for before it.**
- Input: `<` for voyage 10, then `whuhxhuhxh` at five keys a second, then Ctrl-C.
- Right answer: it quits at once, as NOTES.md says that Ctrl-C always does.
- What it did: it quit 2.2 to 3.5 s later. A hint there takes up to 1.2 s, and each one adds to the wait. Steps wait too: a kill 1.5 s after `whshwhshwh` gave back Steps 1, 2 or 4 of the 5 that were typed, though NOTES.md says that a kill loses at most the last second's play.

**3. Backspace doesn't undo on a terminal where that key sends Ctrl-H.**
- Input: after `stty erase ^H`, type `wd` and Backspace (the byte 8).
- Right answer: Steps 1, since README.md lists Backspace for undo.
- What it did: nothing, at Steps 2. The byte 127 does undo, and so does `u`.

### For the owner to decide
- Should `q` write the logbook again if it was removed during play? Win, remove it and press `q`: the game exits with no question and no logbook, so every best is gone. One more move before `q` would have written it all again.
- Is it all right to save over a logbook that was replaced by the game's own save from one move earlier? Type `w`, copy the logbook, type `d`, put the copy back and type `d`. The copy is saved over, though NOTES.md says that a replaced logbook never is. Nothing is lost that undo can't bring back.
- Should `LOCALAPPDATA` count only on Windows? With it set on Linux, and no `XDG_STATE_HOME`, the logbook goes there and not in `~/.local/state`. A player who sometimes has it set would seem to lose their bests.
- Is a checksum wanted? README.md names this gap. Of 1,096 flipped bits, 4 went unnoticed, and each only opened another voyage.
- Should `x` redo a flood? NOTES.md asks this. It does as the notes say: the warning comes back, and only a `y` after the wait floods.

## 2027-01-09, at 7c445c2 (a second look)
The code hasn't changed since the review above, so its bugs and questions still stand. I looked where it didn't, and found one small bug, in the keys.

### What I tried
All of it was on the built program, through a terminal.
- Hints, news, gauges, the red `!` marks, and stuck barges and sunken stones, against a separate model of every position. I chose about 1,200 steps on the ten voyages, each a different mix of spills, fords, barges and floods. All matched but one, which is the barge below. On each voyage I also asked for a hint farthest from a win, and at large dead ends. The slowest took 0.1 s.
- A logbook, its lock and its folder that may not be read or written, with root's power to override that given up. A full disk, a failing or slow sync, no locks, and a pipe, a folder or an empty file put in the logbook's place during play. Each time it saved, refused to start, or said "Not saved" and asked on `q`.
- A logbook from the build before redo, with ten wins and ten restarts. A logbook written twice into one file, and one with 10,000 restarts.
- Odd values of `--logbook`, `HOME` and `XDG_STATE_HOME`, and input or output that's piped or closed.
- Ctrl-Z under a shell, and then `fg`, a resize, a kill or a closed terminal. Other terminals' keys, and 2,800 arrows queued among hints.
- 16, 256 and all colors, and `NO_COLOR`, by measuring contrast and not by eye.

I didn't try Windows, or two users with one logbook.

### Bugs
**1. If an arrow key's bytes arrive apart, as on a poor connection, Left steps right and Up steps left.**
- Input: with no logbook, on voyage 1, past the guide, type `wdu`. Send the first two bytes of Left (Escape and `[`), and 0.1 s later the third (`D`).
- Right answer: she steps left, since README.md says that the arrows step. At worst the key is dropped, and nothing changes.
- What it did: she stepped right, and the redo was emptied. Up, split in the same way, stepped left, and Down did nothing. A gap of 60 ms is enough, and 30 ms isn't. I made the gap by hand, and `u` takes the wrong step back.

### For the owner to decide
- Should an undo tell the news of the step before it? On voyage 4, the last `u` of `ddsssdddwwuu` takes the pan from 400 barrels to 414, and says "Salt Pan gains 414 barrels over the ridge." On voyage 1, the `u` of `wdddu` lowers the water from +0.6 to +0.3 in, and the gauge says "up 0.3". It's the screen as it was at that step, but it reads as what has just happened.
- Should Ctrl-Z wait for a save? Send `wddd` and Ctrl-Z together, and kill the stopped game with SIGKILL 2 s later: it opens at Steps 0. They were the last second's play, but they stay unsaved for as long as the game is stopped. With 0.1 s before the Ctrl-Z, or with `fg`, a plain `kill` or a closed terminal, nothing is lost.
- Should a missing folder be made behind a link? If `--logbook` names a link to `sync/lb` and there's no `sync`, every save fails, though README.md says that missing folders are made. The reason that `q` gives is "access is denied", which doesn't lead the player to the folder.
- Should a relative `XDG_STATE_HOME` be ignored, as the XDG standard says? With `XDG_STATE_HOME=rel`, the logbook goes under the folder that the game is started in, so the bests would seem lost from any other.
- Should there be news when a barge grounds as it's pushed? On voyage 10, the last step of `wdwdsswddddwasdddswaaaaaaaasdsdawdwwdd` leaves it stuck on the sandbank. The map says "stuck", but the message line is empty. One that grounds without moving gets "The barge settles on the bottom."
