# Ears Above the Sand

A terminal game. You're a fennec fox with a three-minute night to find eight bites of supper under the sand, by ear alone.

    stet build
    tmp/main             # a new night
    tmp/main --seed 3    # the same nights each time

It needs a UTF-8 terminal of at least 80 by 24.

| Key | What it does |
|-|-|
| ← → or a d | Turn, silently |
| ↑ or w | Take a step. Tap slowly, since hurried steps carry farther |
| 1 2 3 | Choose a short, middle or long leap |
| Space | Pounce, or go on from the trails |
| p or ? | Pause, and show the guide |
| Enter | Start another night, once one is over |
| q | Quit |

Each scratch pulses in both ears, sooner and higher in the nearer one. Turn until they're even, and creep until they reach the leap line. Then keep still, see which way the needle drifts, and leap to where the sound will be. After each pounce you see the beetles' trails: `(1)` is where you stopped to listen, and `1` is where the beetle was then.

## What's proved
- Each scratch's reading is made from where the beetle and the fox are at that moment. The nearer ear is sooner and stronger, and ears that are equally near agree. The stronger pulse depends only on the distance, and is never stronger from farther away.
- A beetle starts to bolt only when a step or a landing reaches it. The fox never takes a step without a noise.
- A landing adds exactly one beetle to the supper if any are under the paws, and it's one of those. Nothing else adds to it.
- No move changes a leap that has begun, and it lands on the place that was fixed at takeoff.

## What's only tested
- All that's drawn: that each pulse is held at its full height even with three beetles scratching, that a footstep's ring shows its reach, and that the trails are hidden until a pounce and then shown beside the stops.
- That the lag between the ears gives the angle to about 5 degrees, and that the headings point the right way.
- That only the caught beetle leaves the sand.
- The keys, the beetles' habits and the end of the night, and that a fox that plays by ear can win.

Arithmetic and indexes are checked at run time wherever the compiler couldn't prove them safe.
