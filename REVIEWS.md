# Reviews

## 2027-01-08, at a5b0f02

### Bugs, worst first
1. **A signal loses the score if the terminal has stopped reading,** as it does when a remote connection freezes.
   - Input: put `5` in b, and run `tmp/main --seed 101689 --best b` on an 80 by 24 pseudo-terminal. Type Space, 3 and Space, which earns 20 points, and go on from the trails. Keep the terminal open, but read nothing from it for 5 s or more. Then send SIGHUP or SIGTERM.
   - Right answer: b holds `20`. NOTES.md says that "a signal that asks the game to stop saves as quitting does", and nothing is wrong with the file.
   - What happened: the game hung for about 12 s and died by the signal, and b still held `5`. It's the same with output stopped by `tcflow`. Whatever was earned since the last closing card is lost. The score is saved if the stall is only 2 s, or if the terminal is closed outright.
2. **On night 3, the darkling can be slower than NOTES.md allows.** This is slight, and the note may be what's wrong.
   - Input: in a test, a calm darkling on night 3 that heads along a diagonal, for 1 s.
   - Right answer: 258 mm or more, since its speed is 0.28 m/s, and NOTES.md says "up to 8% less" on a slant.
   - What happened: 254 mm, which is 9% less. Every other kind and night is within 8%.

### For the owner to decide
These look deliberate, but could hurt a player.
- **A best that wasn't saved is never tried again once a new run starts.** With `--best x/b` and no folder x, I earned 20, and the card at dawn said "Best not saved." I made x, pressed Enter, saw "Best 20" in the guide, and quit. There was no x/b. So one locked second at a run's last card can cost its score, if the player goes on and doesn't quit there.
- **A save that fails on quitting says nothing.** With the same missing folder, I earned 20 and pressed q during the night. The game printed nothing, and exited with 0. A player who mistypes the path isn't warned unless a night ends.
- **A second stay in the very same place gets no number,** if there was no stop in between. With seed 3, I listened for 2 s, stepped, turned around and stepped back, and listened for 10 s. The trails had only stop 1, dated by the first stay. NOTES.md says that the fox has stopped "wherever it stays for 0.8 s and hears a scratch".

### Tried, with nothing wrong
- Stopping with an unsaved score by q, Ctrl-C, SIGTERM, SIGHUP, SIGINT and SIGQUIT, and by closing the terminal: with and without a shell, and after Ctrl-Z.
- Best files with signs, separators, a byte order mark, CRLF, NUL, other scripts' digits, nine and ten digits, and 50 MB of space. A dangling link, a loop of links, a link to a device, and mode 600. Bad options.
- Four games of four minutes each in the built program, with random keys, pastes, pauses and resizes down to 0 by 0. None panicked.
- Terminals of up to 480 by 130 with a key held down, where the clock kept time. `NO_COLOR`, with two beetles, a startled scratch and its trails.
- A startled scratch one tick after an ordinary one. Both pulsed in full.

I ran as root, so I didn't try a file that the player may not write. Nights 2 to 5 were only read and tried in a test, and not played in the built program.
