# Notes

## Rules that must always hold
1. Every result in a period is judged against the ratings held when it began. The order of the results changes no rating, in a period or in a survey.
2. A contestant who only won never loses strength, and one who only lost never gains any, in a period or in a survey.
3. Absence changes only uncertainty, and never lowers it. Playing in a period never leaves anyone more uncertain than absence would have, and neither a survey nor a period with no drift ever raises an uncertainty.
4. Total wins equal total losses, and the two sides' chances in a pairing add up to one.
5. Anyone too uncertain is listed as provisional, and everyone is listed exactly once.
6. Surprising results against well-known opponents move a rating most. This is about one game, for uncertainties up to 350.
7. A busy period never throws a rating far past what its results show, given the opponents' starting ratings. This is about the rating before the lowest strength applies.
8. A rating whose uncertainty is 0 changes only when it's set or removed.
9. A survey changes only the ratings of those whom it places, and one that's refused changes nothing.
10. Nobody at or below the lowest strength is ahead of someone above it in the same list of the ranking.
11. A large batch that a survey holds far from the level that its votes against yardsticks show stays provisional, apart from README.md's limit for one that meets them through one member.
12. Someone who met only yardsticks in a survey gets the same rating, to within 0.01, as if theirs were its only results.

## Other rules
- **A busy period moves a rating by at most the share u² / (u² + o²).** The strength goes at most that share of the way to the one that the period's results alone show, and the variance falls by at most that share. Here u is the contestant's uncertainty, and o² is the mean over their games of the square of the opponent's, which counts as no more than u. Both are those held when the period began, with its drift added. So the share is a half among equals, however uncertain they are, is never less, and is 1 against fixed ratings.
  - A period is busy for anyone who plays more than five games in it, unless they're new. That's anyone who began it with exactly a newcomer's rating, in both strength and uncertainty, or more uncertain than a newcomer. It goes by the rating alone, so someone set to 1800 ± 350 is held back in their first period, and someone who comes back at exactly 1500 ± 350 isn't.
  - So that a sixth game doesn't undo five, someone who dropped fewer than five points in their n games, where a draw is half a point, may always rise as far as they would, unheld, if each game counted for 5/n. The same goes for falling, for someone who scored fewer than five. This only matters if they and an opponent are both over ± 150.
  - The strength that results alone show is the likeliest one if the old rating is ignored. It's infinite for someone who only won or only lost, so their strength is never held back.
  - Being lifted to the lowest strength doesn't count toward the share.
- **A survey leaves each contestant whom it places with the uncertainty √(1 / (1/u² + 1/v) + D²), or u if that's less,** where u is the one that they started with, and v = (1 + P·T) / (P + Y). `min_uncertainty` then applies as in a period.
  - A game's *information* is q²·p·(1 − p), where q is ln(10) / 400 and p is the chance of a win at the strengths after the survey. Games against one yardstick, whose information adds up to i, count together as 1 / (y² + 1/i), where y is the yardstick's uncertainty.
  - P is the information of the contestant's games against others who are placed, and Y is the sum of what their games against each yardstick count as.
  - T is the variance of their cluster's tie to the yardsticks. A *cluster* is those who are joined by a chain of results that passes through no yardstick. 1/T is the Y that the cluster would have if it were one contestant. With no yardstick, T is 0.
  - So v is 1/P with no yardstick, is 1/Y for someone who only met yardsticks, and is never less than T. Nobody else's starting uncertainty counts, so a crowd of newcomers can't vouch for itself.
  - D is how far their cluster is held from its level: the points that all of its members would have to move together, from their strengths after the survey, for its expected score against yardsticks to be the one that it got. That's before any lowest strength applies. D is 0 with no yardstick, and for someone who met only yardsticks, whatever their record. Otherwise it's infinite if the cluster won every vote against yardsticks or lost every one, which leaves the uncertainty at u.
- If a survey moves anyone by more than a trillion points, the strengths of those who met others whom it places may be off by more than 0.01.
- A refused survey's groups, and their members, are in the order that they first appeared.
- Wins and losses are counted in the period only. The ladder keeps no lifetime record.
- Beyond the limits of rule 6, wins against unknown opponents can move a rating further. A newcomer who beats five opponents rated 1600 reaches 1939 if they're ± 30, and 1965 if they're ± 350. One win can do the same to a contestant whose own uncertainty is over 400.
- Results that end at the lowest strength all move a rating equally, however surprising they were.
- Equally well-known camps, up to ± 110, never pass the odds that they scored in a busy period.
- With the default settings, entries who began level at up to ± 350, and met only the same yardsticks as often, are in the order of their wins in each list of the ranking.
- Among like opponents, one more win in a period never costs strength.
- Strength isn't conserved. In a game between an uncertain contestant and a well-known one, the first moves further.
- In a period, two contestants tie exactly if they began level, met the same opponents as often, and scored the same against each set of opponents who are equally well known and were met equally often. So do newcomers with the same points in a round robin, in a survey too.
- Contestants who tie in the ranking are listed in the order of `contestants()`. That's the order that they joined, except that a removal moves the last one into the gap. Those at the lowest strength all tie, whatever their cautious strengths, which may be below it.
- `min_uncertainty` applies to the uncertainty after the drift, so results leave alone one that's still below it then. The drift leaves alone one that was set above a newcomer's.
- The ladder doesn't remember periods, so one that's rated twice counts twice. A survey that's submitted twice counts twice for those who were still provisional after the first time.
- A strength has to be finite. An uncertainty, a drift or a caution has to be from 0 to 1,000,000, which keeps the arithmetic finite.
