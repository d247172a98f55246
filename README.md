# Ears Above the Sand

This is a terminal game in which you hunt by ear. You're a fennec fox, with a three-minute night to find eight bites of supper among the beetles that dig unseen under the sand. Try to last five nights, and to beat your best score.

## Your first night
You need a UTF-8 terminal of at least 80 by 24. Build the game, and start a night that has an easy first catch:

    stet build
    tmp/main --seed 101689

Press Enter to leave the guide, and then press 3 and Space straight away. The fox makes a long leap, and the game says "Crunch! A darkling beetle: 1 bite, 20 points." Once the beetle's trail has been drawn, press Enter to go on, and find the next one by ear.

The same seed always gives the same nights. Run `tmp/main` by itself for new ones.

| Key | What it does |
|-|-|
| ← → or a d | Turn, silently. |
| ↑ or w | Take a step. Tap slowly, since hurried steps carry farther. |
| 1 2 3 | Choose a short, middle or long leap. |
| Space | Pounce, or go on from the trails or the guide. |
| Enter | Go on from the trails or the guide, or from a night's closing card once it has been up for 2 s. |
| p or ? | Pause, and show the guide. |
| q | Quit. |

1. **Listen.** Each scratch pulses in both ears, sooner and higher in the nearer one.
2. **Turn** toward that ear until the two are even. Two ears can't tell in front from behind, but turning this way settles it.
3. **Creep** until the pulses reach the leap line. A ring shows how far each step carries. A calm beetle that it reaches bolts and scratches at once, and its note under the ears says "scurrying!"
4. **Pounce.** Keep still, see which way the needle drifts, and leap to where the sound will be.
5. **Read the trails** that appear after each pounce. `(1)` is where you stopped to listen, and `1` is where the beetle was then. Stops before the latest nine are marked `(·)`. The star, `*`, is where the nearest beetle was at its last scratch before you leapt, which shows how far to lead it.

A double tap of Space to go on isn't a pounce. After Space takes you on from the trails or the guide, it does nothing more until half a second passes without one. Other keys work at once, and going on by another key doesn't hold Space off.

## The run and the score
Each bite earns 10 points with the short leap, 15 with the middle and 20 with the long. The second catch in a row earns double, and later ones triple, until a miss or a new night. Filling your belly also earns a point for each second to spare.

A run has up to five nights. A full belly ends the night and leads to the next, and any other ending finishes the run. Each night the beetles dig faster, and fewer misses wear you out.

| Night | 1 | 2 | 3 | 4 | 5 |
|-|-|-|-|-|-|
| Added to a calm beetle's speed, in m/s | 0 | 0.04 | 0.08 | 0.12 | 0.16 |
| Misses that end the night | no limit | 6 | 5 | 4 | 3 |

## Your best score
The best score is kept in `.ears-best` in your home folder, or in the file that you name, as in `tmp/main --best b`. With `--seed` and no `--best`, it only lasts until you quit.

The game saves when a night ends, when you quit or suspend it, and when a signal stops it, even with the terminal frozen. It writes your score if that beats what the file holds then. A missing or empty file means 0.

A save fails, and leaves the file as it is, if the file can't be read or written, or holds anything but a score of up to nine digits. The highest unsaved score is then tried again at every later save, in any run, until it's written or the file is seen to match or beat it. Until then, each closing card says "Best not saved."

If you leave with a score unsaved, the game restores the screen and prints a line such as `ears: score 20 not saved to x/b` on standard error. With no home folder, the line ends at `saved`. Quitting by q then exits with 1, and otherwise with 0. Ctrl-C always exits with 130, and a signal ends the game by that signal.

## Frozen, slow and large terminals
While the terminal won't take the game's output, as when a remote connection freezes, everything waits, and then goes on from where it stood. Once a wait has lasted a second, keys other than q and Ctrl-C are dropped until it's over.

Holding a key doesn't usually slow the night. Keys act in order, and one picture may show the effect of several.

These are the limits:
- Output that the terminal has accepted counts as shown. So if a frozen connection goes on filling a buffer, the night runs until that's full.
- A freeze of up to 0.05 or 0.1 s in heavy output may cost its time, since it looks just like a terminal that's busy reading.
- The night runs slow if your machine can't draw a picture every 0.05 s, or the terminal can't read that fast. A smaller terminal helps. For a guide, one server core kept time at 720 by 200, and fell behind at 960 by 260.
- A held key slows the night on a link that its pictures fill, even one that could carry a picture every 0.05 s. At 160 by 50 in true color and 500 KB a second, 26 s of night passed in 30 s. At 1000 KB a second it kept time.
- On a slow terminal with another key held, Space's half second can be longer.

## What's proved, and what's only tested
`stet prove` proves the rules for every input, and `stet test --scripts` runs the tests, which try some inputs. The proofs count time in the game's ticks of 0.05 s. They don't cover the drawing, apart from the room for each mark and the beetles' staying unseen, so the tests read the rest back off the screen. Arithmetic and indexes are checked as the game runs, wherever the compiler couldn't prove them safe.

### Hearing
These are proved:
- Each scratch's reading is made from where the beetle and the fox are at that moment. The nearer ear is sooner and stronger, and ears that are equally near agree.
- The nearer ear's strength is 900 / (9 + d²) at d meters, rounded down, so it's never stronger from farther away. The far ear is up to 360 ms later and 60% weaker, in proportion to the sideways share of the way to the beetle. The fox's 24 headings are 15 degrees apart.
- No sound is lost or made up. The ears are given every beetle's last scratch, and its previous one if that's still pulsing. Within a night, a scratch is kept until both of its pulses are over, and each pulse holds its full strength for at least 0.3 s.
- Every calm beetle that a step reaches is heard scurrying in the next tick, and neither the trails nor dawn can come first. Any other scratch comes just when the beetle's usual interval has passed since its last. When a beetle scratches has no bearing on how it moves.

These are only tested:
- The sideways share gives the true angle to about 5 degrees, and each kind of beetle has the right interval.
- The nearer ear's bar is sooner and higher, however slight the angle.
- Each pulse is shown at its full height and each beetle has its own note, even with three scratching, or when a startled scratch overlaps the previous one. Starting another night cuts no sound short.

### Footsteps
These are proved:
- A step or a landing scares every beetle that it reaches, and nothing else starts a bolt. A bolt never brings a beetle nearer to the footstep that started it, and a calm beetle goes 0.6 m a second at most.
- A step carries between 1 and 5 m, and after half a second's rest it carries less far than the short leap. A landing carries 3 m. Each footstep's ring lasts at least half a second.
- The fox counts as keeping still when a night begins and when it goes on from the trails, until it steps or leaps. That step carries 1.4 m.

These are only tested:
- The fox's rest is timed correctly, and gives each step its exact reach.
- Each ring is drawn whole and at its true reach, even where rings overlap.
- The beetles follow their habits at each night's exact speeds, and a bolting one gains ground unless the edge stops it.

### Leaping and catching
These are proved:
- While hunting, a fox on the ground can always pounce. No move changes a leap that has begun, and it lands on the spot that was chosen at take-off.
- A landing adds exactly one beetle to the supper if any are under the paws, and it's the nearest. Nothing else adds to it. When the hunt goes on, that beetle is gone, and the others and their readings are as they were.

It's only tested that the spot is straight ahead, at the leap's length or the sand's edge, and that the leap line and the paws show it.

### The trails
These are proved:
- Except while the trails are shown, nothing on the sand depends on where the hidden beetles are. Nor do the sky, the supper, the score line, the message or the closing card. A stop's mark and the opening hint show only that something has been heard.
- A trail holds where its beetle was in every tick since the last pounce. A stop is where the fox listened, and is dated by a scratch that it heard there.
- Every landing hands all the beetles and their trails over to be drawn, and nothing else does. You can't go on until the replay is over.
- Each trail notes its own beetle's last scratch between the landing before and this leap, or that there was none. If the beetle nearest the landing has one, the star gets a cell that no number or stop is in, and where no beetle ends up.

The room for each number, mark and star is checked as it's placed, and it's proved that those checks give them rooms that don't overlap. During the hunt, the fox is still drawn over them.

These are only tested:
- The screen as a whole gives no beetle away, except through the readings in the ears.
- A stop takes 0.8 s of keeping still, and is dated by the first scratch heard there.
- The trails, the beetles and the stops are all drawn where they belong, unless one beetle covers another. A crowded number takes the nearest room that no later mark needs.
- The star is in the cell of its scratch or the nearest free one, appears when the replay gets there, and moves or hides no other mark.
- There's always room for a mark. Drawing would panic if there were none.

### The score and the run
These are proved:
- A run starts at 0. A landing that catches adds exactly the points for its bites, its leap and its place in the row, and the seconds to spare if it fills the belly. Nothing else changes the score, there's no more hunting on a full belly, and the next night begins with the same score and a fresh row.
- A full belly on nights 1 to 4 leads to the next night, and any other ending to a new run. The misses in the table wear the fox out, and no fewer do. A worn-out fox never hunts or leaps again that night, and hasn't a full belly.
- Asking for another night does nothing until 2 s of the closing card have been counted.

These are only tested:
- Each beetle gives the right number of bites, the night ends when it should, and a fox that plays by ear can win the first night.
- The card's 2 s are counted correctly however the night ends, and a slow save takes none of them. Enter is offered just when it works, and starts the night that should follow.
- The screen shows the night, the score, the multiplier, the misses left, a catch's points and the best.

### Saving
These are proved:
- If a save writes the file, it writes the higher of the score that it was given and the one that the file holds at that moment. It writes nothing over a file that doesn't read as a score, and the game writes files in no other way.
- A save that fails forgets neither your score nor another that's still unsaved.

These are only tested:
- The right file is saved at the right times, only a score reads as one, and an unsaved score gets written in the end.
- The best survives several games saving at once, a failing disk and a power cut. A signal saves your score, however the terminal has frozen.
- The card says "A new best!" or "Best not saved." when it should. However you leave, you're told of an unsaved score, and the exit status is right.

### The keys and the terminal
All of this is only tested:
- Each key does what the table says, and tapping or holding Space to go on makes no leap, even through a freeze.
- The game keeps pace with a real clock within the limits above, even with a key held. Its own work is no wait, and drops no key.
- However the terminal freezes under light output, it gets every frame, each for its full time, and only the right keys are dropped. A freeze between large frames is a wait too, however short, if the terminal was taking them at once.
