# Notes

## Open questions
- What should a "nearly spent" say if it's still on the line when its cap reaches Cape Gown? It's to stay like any other warning, and its advice is to fit, but the keys do nothing there. For now it stays without advice: "Cleo is nearly spent!" The alternative is to let "Cape Gown!" replace it.
- Is still air "a wind that wants the other width", when the point of the V has left a crosswind that a cap is still in? For now it isn't, as it gets no warning either, so that cap is told "Fly tight, and press…" with no "for now".

## Rules that must always hold
1. No two caps are ever assigned the same place in the formation.
2. When the leader drops back, the strongest cap in the next row takes over, and the upper wing wins a tie. A row that has worn out with the leader doesn't count.
3. In every wind, a cap's effort is decided by where it really is, and flying just behind a neighbor costs less than flying unsheltered in that wind. A cap that's sheltered by enough neighbors regains strength.
4. Every change of places leaves someone in rough air, and only briefly.
5. An exhausted cap settles on a statue, and a cap with strength left never does.
6. The journey always ends, and the roll call names everyone in the class exactly once.
7. Every route can be flown without touching a steeple or a squall.
8. Only where a cap ends a tick can hurt it, so one that's moving up a row can pass through the tip of a spire.
9. Farewells don't queue. The latest replaces the one before, and caps that settle in the same tick get one between them.
10. At Bachelor's, the same route and keys give the same flight and landings as before there were degrees.
11. Every route has exactly its degree's winds, with a still first leg and no two headwinds adjoining. Bachelor's has none, Master's has three headwinds and one crosswind, and Doctorate has five and three.
12. A route has the same steeples, squalls and starting strengths at every degree.
13. No wind moves a cap, or changes the tolls for rough air, squalls and steeples.
14. A wind's warning that loses the commentary's line goes on the grass just above it, until the leg begins.
15. The mile on the screen and the winds' warnings go by the point of the V, so each warning comes once. The wind that's named on the top line is the one that the leading cap really feels.
16. Sparing a cap doesn't change who gets which place in that change.
17. A spared cap still pays in full for where it is, for the wind, and for squalls and steeples.
18. When every cap that moves is red, and none is in rough air, the strongest takes it, even if that finishes it. Leaving a rescue so late has a price.
19. While any cap is owed its warning, the line shows an owed warning or a farewell.
20. The advice on the line always fits where its cap is now.
21. The commentary and the picture never change the flight, the landings or the mark that a route, a degree and some keys give.

## Other rules
- When a cap is called back, those behind it on its wing each move up a row. If the other wing is longer, it then trades with that wing's last cap.
- Calling a cap that's in the last row already does nothing, and Enter passes over that row.
- Everyone whose place changed, and who isn't spared, is in rough air for 1.6 seconds. Another change starts that time again.
- At Master's and Doctorate, a cap that has a quarter of full strength or less at the moment of a change is spared, whether a key or a settling moved it. Rough air that it already had runs down as usual, even if it turned red in it.
- Of equally strong caps, rule 18 falls on the one whose new place comes first. Caps that settle in the same tick make one change, and only those that fly on count.
- A steeple or a squall costs strength for as long as a cap's crown is in it, and a squall also blows the cap about. Neither stops the flock.
- An exhausted cap takes the first statue that isn't behind it, and never rejoins. Several can share a statue. The last statue, the Registrar, doesn't count as reaching Cape Gown.
- The route's number also decides how much strength each cap starts with, which is at least three quarters.
- A wing flattens against the top or bottom of the sky, and the caps that it pushes out of line lose much of their shelter.
- In a flock of three or fewer, no place has enough shelter for a rest, though a cap in a flock of three may rest for a moment while the flock closes up.
- The 1,440 miles make twelve legs of 120, and the air outside them is still. The route's number and the degree decide which legs are windy, and each crosswind's direction. A cap feels the wind at its own mile.
- A headwind doubles a cap's effort after shelter, if that's above zero.
- A crosswind from below bends the wakes that a cap rides upward, and one from above bends them downward, by three quarters of a level for each row behind the neighbor, and in proportion between rows.
- P tosses the caps, as Space does.
- The degree can only be changed before the toss. R and N keep it.
- The sky's wind marks never hide a cap or a hazard, and everything about the winds reads without color.
- In 16 colors too, each cell of a squall shows its cloud, rain or lightning, on a background unlike the clear sky's at that level, and a squall reads without color. A cap stands out in one, so a settling cap's gray crown is paler there.
- Thirty miles before each windy leg, the commentary names the wind and the width that suits it: wide for a headwind, and tight for a crosswind.
- When a wind's warning and the route's number don't both fit on the grass, with a blank between them, "Route" and its number are left out, and the degree and the mile stay.
- Advice to a fading cap is for the wind at that cap's own mile, and only promises a rest that the cap would get. If the width that suits it changes in the next thirty miles, a cap at the back is told both.
- While "nearly spent" is on the line, its advice is what that cap would be given at that moment, in its present place and wind. A change of words doesn't restart its time.
- From a wind's warning until the cap itself has entered that wind, advice that names only the other width says "for now" after that width. For a cap at the back it's a little shorter, to fit the line: "Fly tight for now, level in mid-sky, to let them rest."
- The commentary tells one story at a time, for up to three seconds: a cap settling comes before a warning, and a warning before chatter. Owed warnings aside, a story that's at least as pressing replaces it at once, and what loses out isn't told later.
- A cap that turns red is owed its "nearly spent" until that has had the line for 15 ticks in a row. It's owed nothing once it's no longer red, has settled or has reached Cape Gown. If it turns red again, it's owed a new warning, whose time starts afresh.
- An owed warning takes the line at once from anything but a farewell or another owed warning. Only a farewell cuts it short, and then it's still owed its whole 15 ticks. Once it's no longer owed, it stays like any other warning, for up to three seconds in all.
- Of several warnings that are waiting, the weakest cap's goes next, and of equals, the one whose place comes first.
- The mark is five for each cap at Cape Gown, plus 45 times their total strength divided by that of eleven caps at full strength, rounded down. It counts toward the best for its route and degree as soon as the roll call opens.
- Pausing leaves the picture, the commentary and the roster in view.
- The game waits while the window is too small. Quitting in flight skips the roll call, and nothing is saved.
