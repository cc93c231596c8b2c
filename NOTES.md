# Notes

## Open questions about the spec
- **Where are wins and losses counted, if only a strength and an uncertainty are kept for each contestant?** We count them in the period, which the caller owns. The ladder keeps no lifetime record.
- **Does a contestant who plays also become less certain as time passes?** We take the spec at its word, so only absence adds uncertainty. A floor under the uncertainty keeps a regular's rating from freezing.

## Rules that must always hold
1. Every result in a period is judged against the ratings held when it began, so the order of the results doesn't matter.
2. A contestant who only won never loses strength, and one who only lost never gains any.
3. Absence changes only uncertainty, and never lowers it. Results never raise it.
4. Total wins equal total losses, and the two sides' chances in a pairing add up to one.
5. Anyone too uncertain is listed as provisional, and everyone is listed exactly once.
6. Surprising results against well-known opponents move a rating most.
7. A busy period never throws a rating far past what its results show.
