# Notes

## Open questions
- SPEC.md doesn't say who takes over when the two caps behind the leader are equally strong. For now it's the one on the upper wing.
- It says that flying behind a neighbor "saves" strength. For now a cap that's sheltered by enough neighbors also slowly gets strength back, so that calling one to the back feels worth it.

## Rules that must always hold
1. No two caps are ever assigned the same place in the formation.
2. When the leader drops back, the strongest cap in the next row takes over.
3. A cap's effort is decided by where it really is behind its neighbors, and flying just behind one saves strength.
4. Every change of places leaves someone in rough air, and only briefly.
5. An exhausted cap settles on a statue, and a cap with strength left never does.
6. The journey always ends, and the roll call names everyone in the class exactly once.
7. Every route can be flown without touching a steeple or a squall.
