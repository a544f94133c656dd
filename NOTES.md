# Notes

## Open questions
- SPEC.md doesn't say who takes over when the two caps behind the leader are equally strong. For now it's the one on the upper wing.
- It says that flying behind a neighbor "saves" strength. For now a cap that's sheltered by enough neighbors also slowly gets strength back, so that calling one to the back feels worth it.
- It doesn't say what counts as hitting a steeple. For now it's only where a cap is at the end of a tick. A cap that's moving up a row covers a column and a half in a tick, so it can pass through the thin tip of a spire unhurt. The alternative is to charge for each column that it crosses.
- It doesn't mention a commentary. For now, when caps settle close together, only the latest farewell is shown, and only one for those that settle in the same tick. The alternative is to queue them, which would hold up warnings.

## Rules that must always hold
1. No two caps are ever assigned the same place in the formation.
2. When the leader drops back, the strongest cap in the next row takes over. A row that has worn out with the leader doesn't count.
3. A cap's effort is decided by where it really is behind its neighbors, and flying just behind one saves strength.
4. Every change of places leaves someone in rough air, and only briefly.
5. An exhausted cap settles on a statue, and a cap with strength left never does.
6. The journey always ends, and the roll call names everyone in the class exactly once.
7. Every route can be flown without touching a steeple or a squall.

## Other rules
- When a cap is called back, those behind it on its wing each move up a row. If the other wing is longer, it then trades with that wing's last cap.
- Calling a cap that's in the last row already does nothing, and Enter passes over that row.
- Everyone whose place changed is in rough air for 1.6 seconds. Another change starts that time again.
- A steeple or a squall costs strength for as long as a cap's crown is in it, and a squall also blows the cap about. Neither stops the flock.
- An exhausted cap takes the first statue that isn't behind it, and never rejoins. Several can share a statue. The last statue, the Registrar, doesn't count as reaching Cape Gown.
- The route's number also decides how much strength each cap starts with, which is at least three quarters.
- A wing flattens against the top or bottom of the sky, and the caps that it pushes out of line lose much of their shelter.
- In a flock of three or fewer, nobody has enough shelter to rest.
- The commentary tells one story at a time, for up to three seconds: a cap settling comes before a warning, and a warning before chatter. A story that's at least as pressing replaces it at once. What loses out isn't told later.
- The game waits while the window is too small. Quitting in flight skips the roll call, and nothing is saved.
