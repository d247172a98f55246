# Ears Above the Sand

A terminal game. You're a fennec fox with a three-minute night to find eight bites of supper under the sand, by ear alone. Last five nights, and beat your best score.

    stet build
    tmp/main             # a new run
    tmp/main --seed 3    # the same nights each time
    tmp/main --best b    # keep the best score in the file b

It needs a UTF-8 terminal of at least 80 by 24.

| Key | What it does |
|-|-|
| ← → or a d | Turn, silently |
| ↑ or w | Take a step. Tap slowly, since hurried steps carry farther |
| 1 2 3 | Choose a short, middle or long leap |
| Space | Pounce, or go on from the trails |
| p or ? | Pause, and show the guide |
| Enter | Go on from the trails, or start the next night or a new run once the closing card has been up for 2 s |
| q | Quit |

When Space takes you on from the trails or the guide, it does nothing more until half a second passes without one. So a double tap isn't a pounce. Other keys work at once, and going on by another key starts no such wait.

Each scratch pulses in both ears, sooner and higher in the nearer one. Turn until they're even, and creep until they reach the leap line. Then keep still, see which way the needle drifts, and leap to where the sound will be. If your step scares a calm beetle, it scratches at once, and its note says "scurrying!" After each pounce you see the beetles' trails: `(1)` is where you stopped to listen, and `1` is where the beetle was then. Stops before the latest nine are marked `(·)`. Coming back to exactly the place of your latest stop makes no new one, and where two beetles end in one cell, one is drawn. The `*` is where the nearest beetle was at its last scratch before you leapt, which shows how far to lead it.

While the terminal won't take the game's output, as when a remote connection freezes, everything waits, and then goes on from where it stood. Once a wait has lasted a second, keys other than q and Ctrl-C are dropped until it's over. Output that the terminal has accepted counts as shown. So if a frozen connection goes on filling a buffer, the night runs until that's full. A terminal that's just busy reading a large frame isn't waited for, unless that takes more than 0.05 s, or 0.1 s if it's behind with the one before. So a freeze that short, in heavy output, may cost its time.

Holding a key doesn't slow the night. Keys act in order, and one picture may show the effect of several. The limit is one picture every 0.05 s. If your machine can't draw that fast at your terminal's size, or the terminal can't read that fast, the night runs slow, and a smaller terminal helps. For a guide, one server core kept time at 720 by 200, and fell behind at 960 by 260.

A held key also slows the night on a link that its pictures fill, even one that could carry a picture every 0.05 s. At 160 by 50 in true color and 500 KB a second, 26 s of night passed in 30 s. At 1000 KB a second it kept time. On a slow terminal with another key held, Space's half second can be longer.

## The run and the score
A run has up to five nights. A full belly leads to the next, and any other ending finishes the run. Each night the beetles dig faster, and fewer misses wear you out.

| Night | 1 | 2 | 3 | 4 | 5 |
|-|-|-|-|-|-|
| Added to a calm beetle's speed, in m/s | 0 | 0.04 | 0.08 | 0.12 | 0.16 |
| Misses that end the night | no limit | 6 | 5 | 4 | 3 |

A beetle on a slant is up to 10% slower.

Each bite earns 10 points with the short leap, 15 with the middle and 20 with the long. The second catch in a row earns double, and later ones triple, until a miss or a new night. Filling your belly also earns a point for each second to spare.

The best score is kept in `.ears-best` in your home folder, or in the file that `--best FILE` names. With `--seed` and no `--best`, it only lasts until you quit. Your score is saved when a night ends and when you quit or suspend the game, or a signal stops it, even with the terminal frozen. It's written if it beats what the file holds then. A missing or empty file means 0. One that holds anything but a score of up to nine digits, or can't be read or written, is left as it is, and the save fails. One that can't be read as a score counts as 0 for "A new best!"

A score whose save failed is tried again at every later save, in any run, until it's written or the file is seen to match or beat it. Of several, the highest counts. Each card says "Best not saved." just when one is still unsaved. If one is when you leave, the game restores the screen and prints a line such as `ears: score 20 not saved to x/b` on standard error. With no home folder, the line ends at `saved`. Then q exits with 1. Ctrl-C always exits with 130, and a signal ends the game by that signal.

## What's proved
The game counts time in ticks of 0.05 s, and the times below are by that count. That it keeps pace with a real clock is only tested.

- **The ears.** Each scratch's reading is made from where the beetle and the fox are at that moment. The nearer ear is sooner and stronger, and ears that are equally near agree.
  - The nearer ear's strength is 900 / (9 + d²) at d meters, rounded down. It's never stronger from farther away.
  - The far ear is up to 360 ms later and 60% weaker, in proportion to the sideways share of the way to the beetle. The 24 headings are 15 degrees apart, clockwise from the east.
- **No sound is lost.** The ears are given every beetle's latest scratch, and the one before if that's still pulsing. None is made up. Within a night, a scratch is kept until both of its pulses are over. Each pulse holds its full strength for at least 0.3 s, and a footstep's ring lasts at least half a second.
- **Footsteps.** A step or a landing scares every beetle that it reaches, and nothing else starts a bolt. A bolt never brings a beetle nearer to the footstep that started it, and a calm beetle goes 0.6 m a second at most. Every step makes a noise that carries between 1 and 5 m, and after half a second's rest it carries less far than the short leap. Timing that rest is only tested. A landing carries 3 m.
- **The startled scratch.** Every calm beetle that a step reaches is heard scurrying in the next tick, and neither the trails nor dawn can come first. Any other scratch comes just when the beetle's usual interval has passed since its last. So a landing brings no extra scratch, nor does a step if the beetle is out of reach or already bolting. A beetle's rhythm has no bearing on how it moves.
- **Resting.** The fox is frozen when a night begins and when it goes on from the trails, and stays so until it steps or leaps. That step carries 1.4 m.
- **Catching.** A landing adds exactly one beetle to the supper if any are under the paws, and it's the nearest. Nothing else adds to it. When the hunt goes on, that beetle is gone, and the others and their readings are as they were.
- **Leaping.** While hunting, a fox on the ground can always pounce. No move changes a leap that has begun, and it lands on the spot that was chosen at take-off. That this spot is straight ahead, at the leap's length or the sand's edge, is only tested.
- **The trails.** A trail holds where its beetle was in every tick since the last pounce. A stop is where the fox listened, and is dated by a scratch that it heard there. Every landing hands all the beetles and their trails over to be drawn, and nothing else does. You can't go on until the replay is over.
- **The last scratch.** Each trail notes its own beetle's last scratch after the previous landing and before the leap, or that there was none. If the beetle nearest the landing has one, the `*` gets a cell that no number or stop is in, and where no beetle ends up. That it's the right cell is only tested.
- **The score.** A run starts at 0. A landing that catches adds exactly the points for its bites, its leap and its place in the row, and the seconds to spare if it fills the belly. Nothing else changes the score, there's no more hunting on a full belly, and the next night begins with the same score and a fresh row. How many bites each beetle gives is only tested.
- **The run.** A full belly on nights 1 to 4 leads to the next night, and any other ending to a new run. The misses in the table wear the fox out, and no fewer do. A worn-out fox never hunts or leaps again that night, and hasn't a full belly.
- **The best.** If a save writes the file, it writes the higher of the score that it was given and the one that the file holds at that moment. It writes nothing over a file that doesn't read as a score, and the game writes files in no other way. A save that fails forgets neither your score nor an earlier one that's unsaved. That they get written in the end is only tested, as is which texts read as a score.
- **Staying unseen.** Except while the trails are shown, nothing on the sand depends on where the hidden beetles are. Nor do the sky, the supper, the score line, the message or the closing card. A stop's mark and the opening hint show only that something has been heard.

## What's only tested
Apart from staying unseen and the room for the `*`, the rules above don't cover the drawing. Tests read these back off the screen:
- That each pulse is held at its full height, and each beetle has its own note, even with three scratching.
- That a startled scratch and the one before it both pulse in full, side by side if they overlap.
- That the nearer ear's bar is sooner and higher, however slight the angle.
- That the leap line and the paws show where the fox would land.
- That each footstep's ring is whole and at its true reach, even where rings overlap.
- That the trails, the beetles and the stops' numbers are drawn where they belong, after any pounce and with three beetles, unless one beetle covers another. That a crowded number takes the nearest room that no later mark needs, and that no older stop is hidden.
- That the `*` is in the cell of its scratch or the nearest free one, appears when the replay gets there, and moves or hides no other mark.
- That the screen as a whole gives no beetle away, except through the readings in the ears.
- That starting another night cuts no sound short.
- That the closing card stays for 2 s however the night ends, and that Enter is offered just when it works. It's proved that asking for another night does nothing until 2 s have been counted, but the counting is only tested. A slow save takes none of that time.
- That the night, the score, the multiplier, the misses left, a catch's points and the best are shown, and when the card says "A new best!" or "Best not saved."

These are only tested too:
- That however the terminal freezes under light output, it gets every frame, each for its full time, and which keys a wait drops. That a freeze between large frames is a wait too, however short, if the terminal was taking them at once.
- That a held key doesn't slow the night within the limit above, and that the game's own work is no wait and drops no key.
- That tapping or holding Space to go on makes no leap, even through a freeze.
- That the sideways share gives the true angle to about 5 degrees.
- Exactly how far a step carries, and that a bolting beetle gains ground unless the edge stops it.
- How long the fox must keep still for a stop, and that it's dated by the first scratch heard there.
- That the same moves give the same paths as they did before there were startled scratches.
- Each night's exact speeds, and that Enter starts the night that should follow.
- Which file keeps the best, and when it's saved. That the best survives several games saving at once, a failing disk and a power cut. That a signal saves your score, however the terminal has frozen. That you're told of an unsaved score however you leave, and the exit status.
- The keys, the beetles' habits and the length of each kind's interval between scratches, the end of the night, and that a fox that plays by ear can win the first night.

## What's checked at run time
- The room for each number, mark and `*` is checked as it's placed, and it's proved that those checks give them rooms that don't overlap. During the hunt, the fox is still drawn over them. That there's always room is only tested, and drawing would panic if there were none.
- Arithmetic and indexes are checked wherever the compiler couldn't prove them safe.
