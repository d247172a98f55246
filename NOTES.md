# Notes

## Open questions
- Is the landing of a pounce a footstep? It's taken to be one: it's drawn like any other, and the beetles that it reaches bolt.
- "Every footstep warns the prey", yet they flee only from those that reach them. So every footstep makes a noise, and a beetle beyond its reach takes no notice.
- Does the fox hear while it moves? "Every sound is fully shown", so it does. Freezing makes the next step quiet, and shows which way a sound is drifting.
- Where does a stop's number go when stops are closer together than the screen can show? I put being readable before being exact, so it moves aside. That's usually one cell or two, but nine stops in one corner can push a number over a meter from its place. The alternative is one label for a crowd, such as `(1-9)`.
- What does a beetle do when it flees into the edge? It slides along it, so one that's cornered or meets it head on stays there, and is easier to catch. The alternative is to let it leave the sand.
- Should time spent looking at the trails count as rest? It doesn't, so a step within half a second of going on is a hurried one, however long the trails were shown.
- Should a long stay put more than one number on the trail? It has one, at the first scratch, though a player aims by the last. The alternative is to mark every scratch heard there.

## Rules that must always hold
1. My ears never lie. Both readings come from where the beetle really is, and the nearer ear responds sooner and more strongly.
2. I see every sound in full. No scratch or footstep is dropped, cut short or hidden by another.
3. A beetle bolts only from a footstep that's loud enough to reach it, and never toward that footstep.
4. One pounce catches one beetle at most, and only one that's under my paws as I land.
5. Once I leap, I can't steer.
6. I see no beetle until I've pounced. Then I see its true trail, beside the places where I stopped to listen.

## Other rules
- Two ears can't tell in front from behind. Turning toward the earlier ear settles it.
- The night starts with a darkling beetle (1 bite). The first catch wakes a scarab (2), and the second a tiger beetle (3). A caught beetle is replaced by one of its kind, at least 3.5 m from the fox.
- A calm beetle rebounds from the edge of the sand. A bolting one slides along it, or stays there if it's cornered or met it head on. The fox can't step over it, and a leap stops short there.
- A step carries 1.4 m after half a second's rest, and up to 4.55 m if it's hurried. A step within 0.15 s of the last is ignored. A landing carries 3 m.
- A beetle bolts away from the footstep for a second and a half, and can be caught while it does.
- The paws cover 0.45 m around the landing. If several beetles are there, the nearest is caught.
- The fox has stopped to listen wherever it stays for 0.8 s and hears a scratch at any time in that stay. The number on the trail is where the beetle was at the stay's first scratch. Only the latest nine stops are numbered.
- Older stops have a plain mark, one to a cell. A number or a mark is drawn in the cell of its place. If it would cover another, the fox's landing or a beetle there, or run into a digit or off the edge, it goes to the nearest room instead.
- A pounce reveals every beetle's trail since the last pounce. The one nearest the landing is bright, and has the stops' numbers. The first 1.2 s of that can't be skipped.
- The night stands still while the trails or the guide are shown, and while the terminal is too small.
- A full belly ends the night early. A leap that begins before dawn still counts.
- Another night can't be started until the last one's sounds have played out, which takes a second at most.
- Nothing is saved between runs.
