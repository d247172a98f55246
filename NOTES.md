# Notes

## Rules that must always hold
1. My ears never lie. Both readings come from where the beetle really is, and the nearer ear responds sooner and more strongly.
2. I see every sound in full. No scratch or footstep is dropped, cut short or hidden by another.
3. A beetle bolts only from a footstep that's loud enough to reach it, and never toward that footstep.
4. One pounce catches one beetle at most, and only one that's under my paws as I land.
5. Once I leap, I can't steer.
6. I see no beetle until I've pounced. Then I see its true trail, beside the places where I stopped to listen.
7. The star marks where the quarry truly was at its last scratch before I leapt, and hides no number, stop or beetle.
8. Unless I quit, I see every night's closing card for 2 s at least.
9. My first step after the trails is never a hurried one.
10. My score is exactly what this run's catches and spare seconds earned, each counted once.
11. Only a full belly takes me to the next night, and a worn-out fox never pounces again that night.
12. My saved best never goes down, and a file that holds something else is never changed.
13. I hear from every calm beetle that my step scares.
14. A beetle that my footstep doesn't reach takes no notice, and scratches just when it would have.
15. When a beetle scratches has no bearing on where it goes. The same keys at the same moments send it along the same path.
16. A terminal that refuses output costs me no time, no sound and no closing card, within the limits in README.md. Time that the game spends on its own work is no such wait, and is never a reason to drop a key.
17. Tapping or holding Space to go on never makes me leap, while the presses are under half a second apart.
18. When I leave, my best score is saved if it can be. If it can't, I'm told, where the terminal allows.
19. Holding a key doesn't slow my night, so long as the machine and the terminal can manage one picture a tick, and the key's pictures don't fill the link between them.

## Other rules

### The fox
- The fox hears while it moves. It can't step over the edge of the sand, and a leap stops short there.
- A step carries 1.4 m after half a second's rest, and up to 4.55 m if it's hurried. A step within 0.15 s of the last is ignored.
- The paws cover 0.45 m around the landing.
- The fox has stopped to listen wherever it stays for 0.8 s and hears a scratch at any time in that stay. Time on the trails counts, so the first scratch that it hears there after them makes a stop at once. Coming back to exactly the place of its latest stop makes no new one.

### The beetles
- The night starts with a darkling beetle (1 bite). The first catch wakes a scarab (2), and the second a tiger beetle (3). A caught beetle is replaced by one of its kind, at least 3.5 m from the fox.
- A beetle's speed is exact when it heads straight across or down the sand. On a slant it's up to 10% less, since each tick's move is cut to whole millimeters.
- A beetle bolts for a second and a half, and can be caught while it does.
- A calm beetle rebounds from the edge of the sand. A bolting one slides along it, or stays put if it's cornered or met it head on.
- A startled scratch stands for any that was due in its tick. One that was heard before the step, however shortly, doesn't stand for it. If the fox leaps before that tick, it hears the scratch in the air.
- A startled scratch shares its beetle's bar in each ear with the previous one, until that's over. The previous one is on the left, and each has its own height. The note is the startled one's.

### The trails
- The quarry is the beetle nearest the landing. Its trail is bright, and has the star and the stops' numbers. Where two beetles end in one cell, one is drawn. The first 1.2 s of the trails can't be skipped.
- The plain marks of stops before the latest nine are one to a cell. If a number or a mark would cover another, the fox's landing or a beetle, or run into a digit or off the edge, it goes to the nearest room that no later mark needs, however far that is. A crowd has no label of its own.
- A scratch can have the star whether or not the fox had stopped to listen. Scratches heard in the air or at the instant of landing don't count, nor do those from before the last landing. If that leaves none, there's no star.
- The star also makes way for a mark's brackets and for the fox. A beetle that's being replayed passes over it.

### The night and the score
- The night stands still while the trails or the guide are shown, and while the terminal is too small. So a beetle that a landing scared has its whole bolt to run after the trails.
- A leap that begins before dawn still counts.
- The miss that wears the fox out shows its trails. Going on ends the night with "Too tired to pounce.", even after dawn.
- The closing card appears once the last footstep's ring has faded. An Enter before its 2 s are up is dropped. Time with the guide open, or the terminal too small or refusing output, doesn't count toward them.
- A catch is scored by the leap chosen at take-off, even if the edge cuts it short. Bites beyond the eighth count. Seconds to spare are rounded up, as on the card, and aren't among the points in the catch's message.

### The best
- The best that's shown is brought up to date when the game starts and at each save. It never drops while the game is open, even if it wasn't saved, or the file is lowered or removed.
- "A new best!" is on every card of the run that set it, until another game beats it. A tie sets nothing. A file that can't be read as a score counts as 0 for this.
- A file of nothing but space counts as empty. Leading zeros count among the nine digits.
- A score of 0 needs no save. A save fails if another game has kept the file locked for a second.
- Closing the terminal saves as quitting does.
- The line about an unsaved score waits for the screen to be restored, even if standard error goes elsewhere, and then for standard error to take it. Control characters in the path are escaped, to keep it to one line.

### Waiting for the terminal
- A wait begins when the game has something to draw and it's refused, and lasts until the terminal has taken that. The time isn't rest for the fox.
- Output is heavy while it's 8 KB or more ahead of a terminal that reads 80 KB a second. A heavy frame is no wait if the terminal takes its first byte at once and the rest within a tick. If it has just been slow over another, it has two ticks for the whole frame. A frame that takes longer is a wait from its first refusal.
- A picture that's drawn during a wait isn't part of it, if the terminal takes what it had refused within as long again, and within a tick.
- A key in a wait's first second is carried out in the instant where the game stands, however long the wait turns out to be. So of two steps there, the second comes too soon. A key that the game was too busy to read counts as typed at the earliest that it could have been.
- In a wait, q and Ctrl-C save at once, but the game only exits when the terminal has taken the rest of its output. Ctrl-Z needs the terminal, and is dropped if the wait reaches a second.
- Space's half second is real time, even while the night waits, apart from moments when keys are left unread so that the terminal can take output. Every Space starts it again, including one that's dropped because the terminal is frozen or too small. No other key ends it.
