# Reviews

## 2027-01-07, of commit 9c62f95
One bug, and five things for the owner to decide. Settings are the defaults unless given.

### What was tried
All of it was from a separate program that added the package, and none of it found anything but what's below.
- 10,000 random ladders, each as a period and as a survey, with the results reordered, with and without a lowest strength, and saved and opened. They were checked against a separate model of the rules in NOTES.md. Uncertainties ran from 0 to 1,000,000.
- Surveys of about a million votes among 20,000 photos in 22 shapes, such as Swiss, knockout, sorting and a crowd with a heavy chain. The slowest took 7.4 s. One contestant with a million opponents took under 3 s.
- Saved ladders that were cut short at every byte, doubled, or had an id twice or a part missing. All were refused.
- Nine types of id, odd text, strengths up to 1e308, the longest `skip`, and README.md's examples.

### Bug: under a lowest strength, one more win can cost 300 points
**Input.** The lowest strength is 1200. Set R to 900 ± 0, and A, B, C and D to 800 ± 50, as a club does that brings in its old ratings. Rate one period, in which each plays only R:

| | Wins | Losses | Draws | The program gave |
|-|-|-|-|-|
| A | 2 | 3 | 0 | 1200 |
| B | 3 | 3 | 0 | **900** |
| C | 0 | 4 | 1 | 1200 |
| D | 5 | 1 | 0 | **1179.588** |

**The right answer** is exactly 1200 for all four. The ticket says that anyone who would come out below the lowest strength comes out at it. And whichever way that's read, B has A's results and one more win, so B can't be the weaker.

**What the program did.** It ranked them A, C, D, R, B. C, who won nothing, is above D, who won five of six, and has an 84% chance against B. With one win and four losses a player gets 1200, and with one win and five losses they stay at 800.

This exception for busy periods is deliberate: README.md gives it, and it's part of the open question in NOTES.md. Neither says that it puts a worse record above a better one.

### For the owner to decide
Each of these follows the rules as they're written, and could hurt a user.

1. **A survey can establish a large batch at the wrong level.** Set R to 1900 ± 0. Each pair among 200 newcomers wins one vote each, and 20 of them also win one and lose one against R. The votes show them all level with R, but all come out established, at about 1554 ± 84, with a 13% chance against it. If 100 of them split with R, those read 1691 ± 34. The 200 starting ratings of 1500 outweigh the votes against R, and the uncertainty doesn't show it. In a simulation of 200 entries and ten yardsticks around 1800, with 50 votes between the two, none was within two uncertainties. A second survey can't mend it, since it leaves out votes among the established. README.md recommends surveys for a batch, says that the uncertainty covers the tie to the yardsticks, and doesn't give this limit. Should such a batch stay provisional, or is a warning enough?
2. **One vote can make a gap look sure.** A and B win 500 each, and so do C and D. A beats C once. All four are established at ± 30, with A 183 points above C. README.md names this limit, but the survey's answer gives no sign of it.
3. **Someone who was set below the lowest strength and only loses is never lifted.** With a lowest strength of 1200, set the ticket's beginner to 787 ± 120. After 20 more periods of five losses, they're still at 787. The ticket says 1200, and rule 2 says that losing never adds strength. This is the open question in NOTES.md. A club is likely to meet it, as no call changes a ladder's settings, so it has to copy its ratings to a new ladder or edit the saved one.
4. **A lowest strength keeps inflating the whole ladder.** Take 100 players whose true strengths are from 1000 to 1990, with about eight games each in a period. With a lowest strength of 1200, the mean rating is 1536 after 10 periods, 1575 after 50 and 1690 after 400. With none, it stays at 1496. README.md warns only that beating those who are held up earns too much.
5. **In a very busy period, easy wins can lower the outcome.** A is 1500 ± 100, and has 40 wins and 10 losses against a bot at 1700 ± 0, which gives 1837. If A also beats 100 players at 1000 ± 150 in that period, it gives 1773, because those games shrink A's share.

## 2027-01-07, of commit 6862c14
A second look at the same code, mostly at ladders over many periods and at calls that follow one another. One more bug, and four more things for the owner to decide. Settings are the defaults unless given.

### What was tried
All of it was from separate programs that added the package, and none of it found anything but what's below.
- Leagues with known strengths for up to 1,000 periods, paired at random and by rating. Two camps with gaps between their meetings, lopsided odds and other settings.
- 30,000 records with one win or one loss added, as a period and as a survey, with no lowest strength. No win lowered a strength, and no loss raised one.
- 2,000 runs of 40 mixed calls, with newcomers from ± 0.001 to ± 1,000,000. A twin that was saved and opened after every call stayed identical, and the ranking's order was right, with ties and removals.
- A million contestants with four kinds of id, which were rated, ranked, saved, opened and removed in under 2 s each. That program also passed `stet release`.
- Surveys with 300,000 groups or clusters, with starting ratings that were far off, and with a few contestants at ± 1,000,000. The slowest took 3.4 s.

### Bug: two camps that meet after long gaps swing for years, and look sure
**Input.** A ladder has daily periods and a yearly contest. 400 solvers each try the same 400 puzzles once. Solver `s` loses to puzzle `p` if `(s + p) % 4 == 0` and otherwise wins, so everyone's score is that of a 75% chance. Rate that period, read a solver's chance against a puzzle, call `skip(364)`, and repeat.

**The right answer** is about 75% from the fourth contest on. README.md says that only the first period overshoots, and not to rely on the odds "until the fourth period". The ticket that stopped two camps swinging asked for 74% to 76% from then on, and without the `skip` that's what they get.

**What the program did.** The same results gave 96%, 51%, 96%, 52%, 96%, 53% and so on, and the 19th and 20th contests still gave 95% and 60%. A solver went from 1783 to 1504 to 1779, each time at ± 30, with nobody provisional.

With `skip(270)` it's 96%, 60%, 94%, 67%. With a drift of 35, camps of 100 with four games for each pair swing as widely after `skip(100)`. With a drift of 350 and no gap, camps of 20 with 200 games for each pair read 95%, 31%, 95%, 32%, so the stronger camp is the underdog every other time.

NOTES.md's exact rule allows this, as it holds back nobody who is as uncertain as a newcomer. I call it a bug because README.md rules it out, and it's the fault that the owner asked to have stopped.

### For the owner to decide
Each of these follows the rules as they're written, and could hurt a user.

1. **Under a lowest strength, losing is a way up the ranking.** The lowest strength is 1200, R is 1200 ± 0, and A, B and C are 1200 ± 100. In one period against R, A loses all 20 games, B goes 1-1 and C goes 3-2. The established ranking has **A above C above B**, with cautious strengths of 1059, 1050 and 1012. With no lowest strength, A is last. At the lowest strength a loss costs nothing, and still narrows the uncertainty. That's what the ticket asks for, but README.md doesn't warn that a player can climb by throwing games.
2. **Pairing players by rating keeps stretching the ladder.** Take 200 players whose true strengths are from 1000 to 1995 and don't change. For each of eight games in a period, sort them by strength plus a random error of ± 30, and pair neighbors, much as a game's matchmaking does. A true gap of 300 reads as about 350 after 100 periods and 455 after 400, when the ratings run from 570 to 2430. Everyone is about ± 48, but only half of the true strengths are within two uncertainties. With random pairs it stays at about 306. Plain Glicko stretches nearly as much, and it's much less when strengths really wander by the drift. The settings that README.md gives for photos hardly stretch, but end at ± 6 with errors of about 32. README.md's figures for accuracy are for random pairs, and don't say so.
3. **After a break, an unrelated survey can take over the ladder.** Set 20 members to strengths from 1300 to 1680, at ± 60, and `skip(22)`, which leaves them all just provisional. Survey two newcomers who only met each other, 120 votes to 80. It's accepted, and those two are the whole established ranking, at 1535 and 1465 ± 30, though nothing compares them with the members. A survey among the 20 members is now refused, and would have been accepted if it had come first.
4. **A misspelled or missing setting in a saved ladder is silently the default.** One with `"lowest_strenght":1200` opens with no lowest strength, and one with `"settings":{}` opens with a drift of 20. It takes an edit by hand, but that's one of only two ways to change a ladder's settings.
