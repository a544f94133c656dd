# Reviews

## 2027-01-07, at 35a048a
No bug found. There are two questions for the owner, and a few small things.

### For the owner to decide
1. **Should a rescue still be able to finish a red cap?** This is the open question in NOTES.md, and it does hurt. Take the ticket's case 3 (Doctorate, Dev has 300, D is pressed), but give Finn, Hana and Jo 299 each. Dev gets the rough air and settles on the Founder six ticks later, while the three weaker caps recover. Spared, as in case 3, he has 2,695 after 40 ticks. The ticket spares every red cap, and SPEC.md says that every change leaves someone in rough air, so one of them has to give. README.md and the instructions both state the exception.
2. **Should "for now" advice stay up after the wind has changed?** Run `--route 11 --degree master`, toss, and press nothing more. At mile 600 the crosswind begins and "Fly tight" leaves the grass. Until mile 612 the only advice is "Finn is nearly spent! Fly wide for now, and press F to call them back.", though Finn is in the crosswind, where wide is the wrong width. On route 35, Gus's lasts until mile 618. The advice was right when it was given, and NOTES.md lets a story stay for three seconds.

### Small things
- NOTES.md says that nobody can rest in a flock of three or fewer. A cap can, for a moment, while the flock closes up: left alone at Master's, route 59 shows "3 aloft" and "Hana+" at mile 948. The program follows SPEC.md here, since effort goes by real positions, so it's the note that's too broad.
- P tosses the caps from the instructions, which only list it as pause.
- At 80 columns, a warning on the grass covers the start of a very long route number, such as -9223372036854775808.
- README.md said that a pilot that stays tight at Doctorate brings home fewer than six. That depends on the test's pace, a trade every 45 miles. Trading every 30 brings home 7.2 on the same 40 routes. Reading the winds is still well ahead.

### What was tried
- The built program on a real terminal: odd options, no terminal, stray keys in the instructions, a held arrow, P and Space several times at once, Ctrl-Z and back, windows of 60 by 20 and 500 by 120 in flight, and Ctrl-C.
- 2,400 flights through `App`, at all three degrees, with no keys, held Space, held Enter, random calls, regular calls and late rescues. About 1.5 million called changes were checked for who leads, who gets rough air and who's spared. Every tick was checked for commentary that's too long, or that clashes with a warning without "for now". Holding Space or Enter brought nobody home.
- README.md's gap about finishing every route. On all 9,999 routes that the game can pick, the wind-reading pilot brings home all eleven at Bachelor's and at least five at Master's. At Doctorate it brings nobody home on 701, 5876 and 9990, but another pace of trading brings home seven or more on each.
