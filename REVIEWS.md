# Reviews

## 2027-01-07, at 35a048a
No bug found. There are two questions for the owner, and a few small things.

### For the owner to decide
1. **Should a rescue still be able to finish a red cap?** This is the open question in NOTES.md, and it does hurt. Take the ticket's case 3 (Doctorate, Dev has 300, D is pressed), but give Finn, Hana and Jo 299 each. Dev gets the rough air and settles on the Founder six ticks later, while the three weaker caps recover. Spared, as in case 3, he has 2,695 after 40 ticks. The ticket spares every red cap, and SPEC.md says that every change leaves someone in rough air, so one of them has to give. README.md and the instructions both state the exception.
2. **Should "for now" advice stay up after the wind has changed?** Run `--route 11 --degree master`, toss, and press nothing more. At mile 600 the crosswind begins and "Fly tight" leaves the grass. Until mile 612 the only advice is "Finn is nearly spent! Fly wide for now, and press F to call them back.", though Finn is in the crosswind, where wide is the wrong width. On route 35, Gus's lasts until mile 618. The advice was right when it was given, and NOTES.md lets a story stay for three seconds.

### Small things
- NOTES.md says that nobody can rest in a flock of three or fewer. A cap can, for a moment, while the flock closes up: left alone at Master's, route 59 shows "3 aloft" and "Hana+" at mile 948. The program follows SPEC.md here, since effort goes by real positions, so it's the note that's too broad.
- P tosses the caps from the instructions, which only list it as pause.
- At 80 columns, a warning on the grass covers the start of a very long route number, such as -9223372036854775808.
- README.md said that a pilot that stays tight at Doctorate brings home fewer than six. That depends on the test's pace, a trade every 45 miles. Trading every 30 brings home 7.2 on the same 40 routes. Reading the winds is still well ahead.

### What was tried
- The built program on a real terminal: odd options, no terminal, stray keys in the instructions, a held arrow, P and Space several times at once, Ctrl-Z and back, windows of 60 by 20 and 500 by 120 in flight, and Ctrl-C.
- 2,400 flights through `App`, at all three degrees, with no keys, held Space, held Enter, random calls, regular calls and late rescues. About 1.5 million called changes were checked for who leads, who gets rough air and who's spared. Every tick was checked for commentary that's too long, or that clashes with a warning without "for now". Holding Space or Enter brought nobody home.
- README.md's gap about finishing every route. On all 9,999 routes that the game can pick, the wind-reading pilot brings home all eleven at Bachelor's and at least five at Master's. At Doctorate it brings nobody home on 701, 5876 and 9990, but another pace of trading brings home seven or more on each.

## 2027-01-07, at b4a4bed
A second look at the same code, where the review above didn't go: colors, the clock, the endings and a second flight. No bug found. There are two more questions for the owner.

### For the owner to decide
1. **Should a red cap's warning be told late, if it lost the line?** NOTES.md says that what loses out isn't told later, so a cap can be red for a long time and settle with no "nearly spent". Run `--route 7`, toss, and press nothing more. Cleo turns red at mile 584, as the line says "BONG! Cleo has found a steeple." She flies on for 24 seconds, in which the line is twice empty for about three, and isn't named again until she settles at mile 824. On routes 1 to 100 at Doctorate, this was so for 332 of the 1,100 caps lost with no keys, 157 of the 1,091 lost by a pilot that steers and trades every 100 miles, and 2 of the 58 lost by the wind-reading pilot. So it mostly hurts a beginner. The crown and the roster do still show it.
2. **Should squalls stand out in 16 colors, as the statues now do?** With `TERM=xterm`, a squall's thundercloud is blue on blue, so it's never seen. From mile 1,080 much of the sky is that blue too, and there only the rain shows where a squall is. The worst case is a shallow one at the end. At mile 1,400 of `--route 27`, the last squall is a notch in the top row and seven marks of rain, and two cells that hurt look just like clear sky. Steeples, caps and crowns keep a color apart from what's behind them.

### Small things
- The instructions say that "red caps" are spared, but not what makes a cap red. Only README.md says that.
- A mark of 100 can't be had. Whoever is in front pays for the last mile, so the ticket's formula gives at most 99. This was worked out, and not flown.

### What was tried
- Seven whole flights of the built program on a real terminal. Two were flown by a script that only read the screen, and each brought all eleven home in 148 seconds. R with a worse flight kept the best mark, R with another degree showed a best of 0, and N kept the degree.
- The clock, after a pause, under 100 keys a second, after SIGSTOP and in a window 2,000 columns wide. It kept ten ticks a second, and never jumped to catch up.
- Keys typed before the program starts, during a pause and while the window is too small. A paste, Home, End, function keys, Alt, Shift with an arrow and broken UTF-8 called no cap back. A window of 1 by 1, a closed terminal, `NO_COLOR` and five other values of `TERM`.
- Each ink against its background in 16 colors, at every tenth mile of a flight at Doctorate.
- The last picture and the roll call of 720 flights, at all degrees and with six ways of playing. Each cap in view was on its own statue or the beach, with up to seven on a statue and 233 in all on the Registrar. No line was cut short, each mark was right, and R gave the same start again.
- All four widths in each wind: the advised one costs the flock least. Ties among red caps go as NOTES.md says.
