# Notes

## Open questions
- Is the landing of a pounce a footstep? It's taken to be one: it's drawn like any other, and the beetles that it reaches bolt.
- "Every footstep warns the prey", yet they flee only from those that reach them. So every footstep makes a noise, and a beetle beyond its reach takes no notice.
- Does the fox hear while it moves? "Every sound is fully shown", so it does. Freezing makes the next step quiet, and shows which way a sound is drifting.

## Rules that must always hold
1. My ears never lie. Both readings come from where the beetle really is, and the nearer ear responds sooner and more strongly.
2. I see every sound in full. No scratch or footstep is dropped, cut short or hidden by another.
3. A beetle bolts only from a footstep that's loud enough to reach it.
4. One pounce catches one beetle at most, and only one that's under my paws as I land.
5. Once I leap, I can't steer.
6. I see no beetle until I've pounced. Then I see its true trail, beside the places where I stopped to listen.
