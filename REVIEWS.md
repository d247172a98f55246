# Reviews

## 2027-01-08, at a5b0f02

### Bugs, worst first
1. **A signal loses the score if the terminal has stopped reading,** as it does when a remote connection freezes.
   - Input: put `5` in b, and run `tmp/main --seed 101689 --best b` on an 80 by 24 pseudo-terminal. Type Space, 3 and Space, which earns 20 points, and go on from the trails. Keep the terminal open, but read nothing from it for 5 s or more. Then send SIGHUP or SIGTERM.
   - Right answer: b holds `20`. NOTES.md says that "a signal that asks the game to stop saves as quitting does", and nothing is wrong with the file.
   - What happened: the game hung for about 12 s and died by the signal, and b still held `5`. It's the same with output stopped by `tcflow`. Whatever was earned since the last closing card is lost. The score is saved if the stall is only 2 s, or if the terminal is closed outright.
2. **On night 3, the darkling can be slower than NOTES.md allows.** This is slight, and the note may be what's wrong.
   - Input: in a test, a calm darkling on night 3 that heads along a diagonal, for 1 s.
   - Right answer: 258 mm or more, since its speed is 0.28 m/s, and NOTES.md says "up to 8% less" on a slant.
   - What happened: 254 mm, which is 9% less. Every other kind and night is within 8%.

### For the owner to decide
These look deliberate, but could hurt a player.
- **A best that wasn't saved is never tried again once a new run starts.** With `--best x/b` and no folder x, I earned 20, and the card at dawn said "Best not saved." I made x, pressed Enter, saw "Best 20" in the guide, and quit. There was no x/b. So one locked second at a run's last card can cost its score, if the player goes on and doesn't quit there.
- **A save that fails on quitting says nothing.** With the same missing folder, I earned 20 and pressed q during the night. The game printed nothing, and exited with 0. A player who mistypes the path isn't warned unless a night ends.
- **A second stay in the very same place gets no number,** if there was no stop in between. With seed 3, I listened for 2 s, stepped, turned around and stepped back, and listened for 10 s. The trails had only stop 1, dated by the first stay. NOTES.md says that the fox has stopped "wherever it stays for 0.8 s and hears a scratch".

### Tried, with nothing wrong
- Stopping with an unsaved score by q, Ctrl-C, SIGTERM, SIGHUP, SIGINT and SIGQUIT, and by closing the terminal: with and without a shell, and after Ctrl-Z.
- Best files with signs, separators, a byte order mark, CRLF, NUL, other scripts' digits, nine and ten digits, and 50 MB of space. A dangling link, a loop of links, a link to a device, and mode 600. Bad options.
- Four games of four minutes each in the built program, with random keys, pastes, pauses and resizes down to 0 by 0. None panicked.
- Terminals of up to 480 by 130 with a key held down, where the clock kept time. `NO_COLOR`, with two beetles, a startled scratch and its trails.
- A startled scratch one tick after an ordinary one. Both pulsed in full.

I ran as root, so I didn't try a file that the player may not write. Nights 2 to 5 were only read and tried in a test, and not played in the built program.

## 2027-01-08, a second look, at 008189c
The code hasn't changed since the review above, so I left its findings alone. All of this was in the built program at 80 by 24, unless it says otherwise. Times are from leaving the first guide.

### Bugs, worst first
1. **While the terminal isn't reading, the night runs on unseen, and the closing card can be skipped.** A frozen remote connection would do this. Unlike the first bug above, it takes no signal.
   - Input: run `tmp/main --seed 3` on a pseudo-terminal, and type Space. (a) At 2.3 s, stop reading its output for 24 s. (b) In another game, stop reading at 150 s, type Enter at 185 s, and read again 0.5 s later.
   - Right answer: every scratch is shown, and so is the card, for 2 s. SPEC.md says that "every sound is fully shown on screen", and rules 2 and 8 in NOTES.md make no exception. The night does wait for a terminal that's too small.
   - What happened: (a) the clock lost the whole 24 s, and only 2 of 21 scratches were ever sent to the terminal. (b) "The sun is up." was never sent at all, and a new run was under way at 3:00. Both also happen with output stopped by `tcflow`.
2. **A crowded number doesn't always take the nearest room.** This is slight, and the words may be what's wrong.
   - Input: with `--seed 16`, step at 2, 4, 6 and 8 s, and pounce at 10 s.
   - Right answer: counting the sand's cells from 0, the trail's `2` belongs in column 47 of row 0, where it would run into the `1`. NOTES.md and README.md say that it takes the nearest room, which is column 46 of row 1.
   - What happened: it's in column 45 of row 1, and column 46 has only trail dots. In a test of 640 such walks, 28 left a number farther off than a free room.

### For the owner to decide
- **A second tap of Space on the trails is a pounce.** With seed 101689, I typed Space, 3 and Space, and caught the darkling. Then I went on with two taps 0.15 s apart. The second was a blind leap, which missed and cost the ×2. From night 2 on, it would use up a miss too, and could end the run.
- **On the trails, one beetle can hide another.** With seed 676, turn right twice, and make a long leap at 5 s. Go on, and leap again 5.5 s later. Both beetles end in one cell, and only the scarab is drawn. Both trails are there.
- **"A new best!" can be untrue if the file can't be read.** With `900` in a file of mode 200, a score of 20 got "Best 20" and "A new best!", though also "Best not saved." The file was unharmed.

### Tried, with nothing wrong
- A whole run of five nights with seed 7, with all three leaps and kinds, and down to the last miss on nights 2 to 5. The points and the misses left were right after all 40 pounces, and so was the file at each card, up to 2524. Enter then began a new run at 0.
- File modes, with root's capabilities dropped so that they applied: a read-only best that's lower, one that's higher, and a read-only folder. Each file was left alone, and the card said "Best not saved." just when a save was needed.
- A save cut short by a file size limit of 0 or 1 byte, which left the old best and no stray file. Names of 255 bytes, with spaces, or not in UTF-8. A file with two scores. Starting with `HOME` unset, empty, relative or missing.
- A stop every 1.2 s for nearly a whole night, all in one corner, and then the trails.
- Steps 0.51 s apart by the real clock, which were always soft. Being stopped by SIGSTOP for 10 s, which cost no time.
- Keys typed before the first frame, the up arrow in application mode, Ctrl-S, Ctrl-D and Ctrl-\\. `TERM` as linux, screen, vt100, dumb or unset.
- In a test, the fox of balance.tests, which goes by ear, filled its belly on 76, 60, 38, 21 and 13 of 100 tries at nights 1 to 5. So each can be won, and is harder than the last.
