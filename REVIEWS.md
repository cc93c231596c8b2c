# Reviews

## 2027-01-07, of commit 9c62f95
One bug, and five things for the owner to decide. Settings are the defaults unless given.

### What was tried
All of it was from a separate program that added the package, and none of it found anything but what's below.
- 10,000 random ladders, each as a period and as a survey, with the results reordered, with and without a lowest strength, and saved and opened. They were checked against a separate model of the rules in NOTES.md. Uncertainties ran from 0 to 1,000,000.
- Surveys of about a million votes among 20,000 photos in 22 shapes, such as Swiss, knockout, sorting and a crowd with a heavy chain. The slowest took 7.4 s. One contestant with a million opponents took under 3 s.
- Saved ladders that were cut short at every byte, doubled, or had an id twice or a part missing. All were refused.
- Nine types of id, odd text, strengths up to 1e308, the longest `skip`, and README.md's examples.

### Bug: under a lowest strength, one more win can cost 300 points
**Input.** The lowest strength is 1200. Set R to 900 ± 0, and A, B, C and D to 800 ± 50, as a club does that brings in its old ratings. Rate one period, in which each plays only R:

| | Wins | Losses | Draws | The program gave |
|-|-|-|-|-|
| A | 2 | 3 | 0 | 1200 |
| B | 3 | 3 | 0 | **900** |
| C | 0 | 4 | 1 | 1200 |
| D | 5 | 1 | 0 | **1179.588** |

**The right answer** is exactly 1200 for all four. The ticket says that anyone who would come out below the lowest strength comes out at it. And whichever way that's read, B has A's results and one more win, so B can't be the weaker.

**What the program did.** It ranked them A, C, D, R, B. C, who won nothing, is above D, who won five of six, and has an 84% chance against B. With one win and four losses a player gets 1200, and with one win and five losses they stay at 800.

This exception for busy periods is deliberate: README.md gives it, and it's part of the open question in NOTES.md. Neither says that it puts a worse record above a better one.

### For the owner to decide
Each of these follows the rules as they're written, and could hurt a user.

1. **A survey can establish a large batch at the wrong level.** Set R to 1900 ± 0. Each pair among 200 newcomers wins one vote each, and 20 of them also win one and lose one against R. The votes show them all level with R, but all come out established, at about 1554 ± 84, with a 13% chance against it. If 100 of them split with R, those read 1691 ± 34. The 200 starting ratings of 1500 outweigh the votes against R, and the uncertainty doesn't show it. In a simulation of 200 entries and ten yardsticks around 1800, with 50 votes between the two, none was within two uncertainties. A second survey can't mend it, since it leaves out votes among the established. README.md recommends surveys for a batch, says that the uncertainty covers the tie to the yardsticks, and doesn't give this limit. Should such a batch stay provisional, or is a warning enough?
2. **One vote can make a gap look sure.** A and B win 500 each, and so do C and D. A beats C once. All four are established at ± 30, with A 183 points above C. README.md names this limit, but the survey's answer gives no sign of it.
3. **Someone who was set below the lowest strength and only loses is never lifted.** With a lowest strength of 1200, set the ticket's beginner to 787 ± 120. After 20 more periods of five losses, they're still at 787. The ticket says 1200, and rule 2 says that losing never adds strength. This is the open question in NOTES.md. A club is likely to meet it, as no call changes a ladder's settings, so it has to copy its ratings to a new ladder or edit the saved one.
4. **A lowest strength keeps inflating the whole ladder.** Take 100 players whose true strengths are from 1000 to 1990, with about eight games each in a period. With a lowest strength of 1200, the mean rating is 1536 after 10 periods, 1575 after 50 and 1690 after 400. With none, it stays at 1496. README.md warns only that beating those who are held up earns too much.
5. **In a very busy period, easy wins can lower the outcome.** A is 1500 ± 100, and has 40 wins and 10 losses against a bot at 1700 ± 0, which gives 1837. If A also beats 100 players at 1000 ± 150 in that period, it gives 1773, because those games shrink A's share.
