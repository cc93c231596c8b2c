# Notes

## Open questions about the spec
- **Is it acceptable that the odds between two camps that only play each other, such as solvers and puzzles, can swing for many periods?** Each camp is judged against the other's starting ratings, as the spec asks, so both correct the whole error. With one game for each pair of newcomers, a true 75% settles by the third period in camps of up to 100, but reads 96%, 41%, 89%, 60% in camps of 1,000. With camps of 20 and 200 games for each pair, it reads 95%, 37%, 92%, 51%, is still 69% after the tenth period, and is within a point only from the 17th. With camps of 100 it takes 87 periods. Nobody is provisional meanwhile, though the weaker camp is the favorite at times. We keep the spec's rule, and README.md says how to avoid the swings. Damping them would change the ratings that busy periods give.

## Rules that must always hold
1. Every result in a period is judged against the ratings held when it began, so the order of the results doesn't affect any rating.
2. A contestant who only won never loses strength, and one who only lost never gains any.
3. Absence changes only uncertainty, and never lowers it. Playing never leaves anyone more uncertain than absence would have, and with no drift it never raises an uncertainty.
4. Total wins equal total losses, and the two sides' chances in a pairing add up to one.
5. Anyone too uncertain is listed as provisional, and everyone is listed exactly once.
6. Surprising results against well-known opponents move a rating most. This is about one game, for uncertainties up to 350.
7. A busy period never throws a rating far past what its results show, given the opponents' starting ratings.
8. A rating whose uncertainty is 0 changes only when it's set or removed.

## Other rules
- Wins and losses are counted in the period only. The ladder keeps no lifetime record.
- Beyond the limits of rule 6, wins against unknown opponents can move a rating further. A newcomer who beats five opponents rated 1600 reaches 1939 if they're ± 30, and 1965 if they're ± 350. One win can do the same to a contestant whose own uncertainty is over 400.
- Strength isn't conserved. In a game between an uncertain contestant and a well-known one, the first moves further.
- Two contestants tie exactly if they began level, met the same opponents as often, and scored the same against each set of opponents who are equally well known and were met equally often. So do newcomers with the same points in a round robin.
- Contestants who tie in the ranking are listed in the order that they joined, except that a removal moves the last one into the gap.
- The floor applies to the uncertainty after the drift, so results leave alone one that's still below `min_uncertainty` then. The drift leaves alone one that was set above a newcomer's.
- The ladder doesn't remember periods, so one that's rated twice counts twice.
- A strength has to be finite. An uncertainty, a drift or a caution has to be from 0 to 1,000,000, which keeps the arithmetic finite.
