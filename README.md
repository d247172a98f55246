# Ears Above the Sand

A terminal game. You're a fennec fox with a three-minute night to find eight bites of supper under the sand, by ear alone. Last five nights, and beat your best score.

    stet build
    tmp/main             # a new run
    tmp/main --seed 3    # the same nights each time
    tmp/main --best b    # keep the best score in the file b

It needs a UTF-8 terminal of at least 80 by 24.

| Key | What it does |
|-|-|
| ← → or a d | Turn, silently |
| ↑ or w | Take a step. Tap slowly, since hurried steps carry farther |
| 1 2 3 | Choose a short, middle or long leap |
| Space | Pounce, or go on from the trails |
| p or ? | Pause, and show the guide |
| Enter | Go on from the trails, or start the next night or a new run once the closing card has been up for 2 s |
| q | Quit |

Each scratch pulses in both ears, sooner and higher in the nearer one. Turn until they're even, and creep until they reach the leap line. Then keep still, see which way the needle drifts, and leap to where the sound will be. If your step scares a calm beetle, it scratches at once, and its note says "scurrying!" After each pounce you see the beetles' trails: `(1)` is where you stopped to listen, and `1` is where the beetle was then. Stops before the latest nine are marked `(·)`. The `*` is where the nearest beetle was at its last scratch before you leapt, which shows how far to lead it.

## The run and the score
A run has up to five nights. A full belly leads to the next, and any other ending finishes the run. Each night the beetles dig faster, and fewer misses wear you out.

| Night | 1 | 2 | 3 | 4 | 5 |
|-|-|-|-|-|-|
| Added to a calm beetle's speed, in m/s | 0 | 0.04 | 0.08 | 0.12 | 0.16 |
| Misses that end the night | no limit | 6 | 5 | 4 | 3 |

Each bite earns 10 points with the short leap, 15 with the middle and 20 with the long. The second catch in a row earns double, and later ones triple, until a miss or a new night. Filling your belly also earns a point for each second to spare.

The best score is kept in `.ears-best` in your home folder, or in the file that `--best FILE` names. With `--seed` and no `--best`, it only lasts until you quit. Your score is saved when a night ends and when you quit, if it beats what the file holds then. A missing or empty file means 0. One that holds anything but a score of up to nine digits, or can't be read or written, is left as it is, and the card says "Best not saved."

## What's proved
- **The ears.** Each scratch's reading is made from where the beetle and the fox are at that moment. The nearer ear is sooner and stronger, and ears that are equally near agree.
  - The nearer ear's strength is 900 / (9 + d²) at d meters, rounded down. It's never stronger from farther away.
  - The far ear is up to 360 ms later and 60% weaker, in proportion to the sideways share of the way to the beetle. The 24 headings are 15 degrees apart, clockwise from the east.
- **No sound is lost.** The hunt hands over every beetle's latest scratch, the one before if that's still pulsing, and no other. Within a night, a scratch isn't dropped until both of its pulses are over, each pulse holds its full strength for at least 0.3 s, and a footstep's ripple lasts at least half a second.
- **Footsteps.** A step or a landing scares every beetle that it reaches, and nothing else starts a bolt. A bolt never brings a beetle nearer to the footstep that started it, and a calm beetle goes 0.6 m a second at most. Every step makes a noise that carries between 1 and 5 m, and after half a second's rest it carries less far than the short leap. A landing carries 3 m.
- **The startled scratch.** Every calm beetle that a step reaches is heard scurrying in the next tick, and the hunt can't stop before that. Any other scratch comes just when the beetle's usual interval has passed since its last. So a landing changes no beetle's timing, nor does a step change that of one that's out of reach or already bolting. A beetle's rhythm has no bearing on how it moves.
- **Resting.** The fox is frozen when a night begins and when it goes on from the trails, and stays so until it steps or leaps. That step carries 1.4 m.
- **Catching.** A landing adds exactly one beetle to the supper if any are under the paws, and it's the nearest. Nothing else adds to it. When the hunt goes on, that beetle is gone, and the others and their readings are as they were.
- **Leaping.** While hunting, a fox on the ground can always pounce. No move changes a leap that has begun, and it lands where the fox was aiming.
- **The trails.** A trail holds where its beetle was in every tick since the last pounce. A stop holds where the fox listened, and is as far back in the trails as a scratch that was heard there. A landing hands over all the beetles with those trails, and nothing else starts a reveal. It can't be left until its time is up.
- **The last scratch.** Each trail notes its own beetle's last scratch after the previous landing and before the leap, or that there was none. If the quarry has one, the `*` is given a cell that isn't a number's or a stop's, or where a beetle ends up. That it's the right cell is only tested.
- **The score.** A run starts at 0. A landing that catches adds exactly the points for its bites, its leap and its place in the row, and the seconds to spare if it fills the belly. Nothing else changes the score, there's no more hunting on a full belly, and the next night begins with the same score and a fresh row.
- **The run.** The night that follows is the next of the five just when the belly is full and it wasn't the fifth. Otherwise it's a new run. The misses in the table wear the fox out, and no fewer do. A worn-out fox never hunts or leaps again that night, and hasn't a full belly.
- **The best.** What a save writes reads back as the higher of your score and the one that the file holds at that moment. It writes nothing over a file that doesn't read as a score, and the game writes files in no other way. Which texts read as a score is only tested.
- **Staying unseen.** Outside a reveal, no dot, mark or color in the picture of the sand depends on the hidden beetles. Nor do the sky, the supper, the score line, the message or the closing card, apart from a hint once something has been heard.

## What's only tested
The proofs stop at what's handed to the drawing code, apart from the last one. These are read back off the screen:
- That each pulse is held at its full height, and each beetle has its own note, even with three scratching.
- That a startled scratch and the one before it both pulse in full, side by side if they overlap.
- That the nearer ear's bar is sooner and higher, however slight the angle.
- That the leap line and the paws show where the fox would land.
- That each footstep's ring is whole and at its true reach, even where rings overlap.
- That the trails, the beetles and the stops' numbers are drawn where they belong, after any pounce and with three beetles, that a crowded number takes the nearest room, and that no older stop is hidden.
- That the `*` is in the cell of its scratch or the nearest free one, appears when the replay gets there, and moves or hides no other mark.
- That the screen as a whole gives no beetle away, except through the readings in the ears.
- That starting another night cuts no sound short.
- That the closing card stays for 2 s however the night ends, and that Enter is offered just when it works. It's proved that asking for another night does nothing until 2 s have been counted, but the counting is only tested. A slow save takes none of that time.
- That the night, the score, the multiplier, the misses left, a catch's points and the best are shown, and when the card says "A new best!" or "Best not saved."

These are only tested too:
- That the sideways share gives the true angle to about 5 degrees.
- Exactly how far a step carries, and that a bolting beetle gains ground unless the edge stops it.
- How long the fox must keep still for a stop, and that it's dated by the first scratch heard there.
- That the same moves give the same paths as they did before there were startled scratches.
- Each night's exact speeds, and that Enter starts the night that should follow.
- Which file keeps the best, and when it's saved. That the best survives several games saving at once, a failing disk and a power cut.
- The keys, the beetles' habits and the length of each kind's interval between scratches, the end of the night, and that a fox that plays by ear can win the first night.

## What's checked at run time
- The room for each number, mark and `*` is checked as it's placed, and it's proved that those checks give them rooms that don't overlap. During the hunt, the fox is still drawn over them. That there's always room is only tested, and drawing would panic if there were none.
- Arithmetic and indexes are checked wherever the compiler couldn't prove them safe.
