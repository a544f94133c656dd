# Notes

## Open questions
None.

## Rules that must always hold
1. **Places.** No two caps are ever assigned the same place in the formation.
2. **The lead.** When the leader drops back, the strongest cap in the next row takes over, and the upper wing wins a tie. A row that has worn out with the leader doesn't count.
3. **Effort.** In every wind, a cap's effort is decided by where it really is, and flying just behind a neighbor costs less than flying unsheltered in that wind. A cap that's sheltered by enough neighbors regains strength.
4. **Rough air.** Every change of places leaves someone in rough air, and only briefly.
5. **Sparing.** At Master's and Doctorate, a cap that's red at the moment of a change is spared that change's rough air, whether a key or a settling moved it.
   - It's spared nothing else. Everyone gets the same place, rough air that it already had runs down as usual, and it pays in full for where it is, the wind, squalls and steeples.
   - If every cap that moves is red, and none is in rough air, the strongest takes it, even if that finishes it. Of equals, it's the one whose new place comes first. Caps that settle in the same tick make one change, and only those that fly on count.
6. **Settling.** An exhausted cap settles on a statue, and a cap with strength left never does.
7. **The end.** The journey always ends, and the roll call names everyone in the class exactly once.
8. **Steeples and squalls.** Every route can be flown without touching one. Only where a cap ends a tick can hurt it, so one that's moving up a row can pass through the tip of a spire.
9. **Degrees.** A route has the same steeples, squalls and starting strengths at every degree. It has exactly its degree's winds, with a still first leg and no two headwinds adjoining. Bachelor's has none, Master's has three headwinds and one crosswind, and Doctorate has five and three.
10. **Winds.** No wind moves a cap, or changes the tolls for rough air, squalls and steeples.
11. **Forecasts.** Thirty miles before each windy leg, a warning names the wind and the width that suits it: wide for a headwind, and tight for a crosswind. It goes by the point of the V, as the mile on the screen does, so it comes once. If it loses the commentary's line, it goes on the grass just above, until the leg begins.
12. **The top line.** The wind that it names is the one that the leading cap really feels.
13. **One story at a time.** A story has the line for up to three seconds. A farewell comes before a warning, and a warning before chatter. Owed warnings aside, a story that's at least as pressing replaces it at once, and what loses out isn't told later. So farewells don't queue, and caps that settle in the same tick get one between them.
14. **Owed warnings.** While any cap is owed its warning, the line shows an owed warning or a farewell.
    - A cap that turns red is owed its "nearly spent" until that has had the line for 15 ticks in a row, or the cap is no longer red, has settled or has reached Cape Gown. If it turns red again, it's owed a new warning, whose time starts afresh.
    - An owed warning takes the line at once from anything but a farewell or another owed warning. Of several that are waiting, the weakest cap's goes next, and of equals, the one whose place comes first.
    - Only a farewell cuts it short, and then it's still owed its whole 15 ticks. Once it's no longer owed, it stays like any other warning, for up to three seconds in all.
15. **Advice.** The advice on the line always fits where its cap is now, in its present place and the wind at its own mile, and only promises a rest that the cap would get. A change of words doesn't restart the warning's time.
    - From a wind's forecast until the cap itself has entered that wind, advice that names only the other width says "for now" after that width. Still air at the point of the V adds no "for now".
    - For a cap at the back that's a little shorter, to fit the line: "Fly tight for now, level in mid-sky, to let them rest." If the width that suits such a cap changes in its own next thirty miles, it's told both.
    - A warning that's still up at Cape Gown stays without advice, since the keys do nothing there: "Cleo is nearly spent!"
16. **The screen.** The commentary and the picture never change the flight, the landings or the mark that a route, a degree and some keys give.

## Other rules
- When a cap is called back, those behind it on its wing each move up a row. If the other wing is longer, it then trades with that wing's last cap.
- A steeple or a squall costs strength for as long as a cap's crown is in it, and a squall also blows the cap about. Neither stops the flock.
- Several caps can share a statue. The last statue, the Registrar, doesn't count as reaching Cape Gown.
- A wing flattens against the top or bottom of the sky, and the caps that it pushes out of line lose much of their shelter.
- In a flock of three or fewer, no place has enough shelter for a rest, though a cap in a flock of three may rest for a moment while the flock closes up.
- A crosswind bends the wakes that a cap rides by three quarters of a level for each row behind the neighbor, and in proportion between rows.
- The sky's wind marks never hide a cap or a hazard, and everything about the winds reads without color.
- In 16 colors too, each cell of a squall shows its cloud, rain or lightning, on a background unlike the clear sky's at that level, and a squall reads without color. A cap stands out in one, so a settling cap's gray crown is paler there.
- When a forecast and the route's number don't both fit on the grass, with a blank between them, "Route" and its number are left out, and the degree and the mile stay.
- Pausing leaves the picture, the commentary and the roster in view.
- The game waits while the window is too small. Quitting in flight skips the roll call, and nothing is saved.
