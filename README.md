# ratings
A Stet package that folds wins, losses and draws into strength ratings, for game ladders, taste tests and photo comparisons. It keeps two numbers for each contestant: a strength, and an uncertainty that shrinks with evidence and grows with absence.

Add it to your project with `stet add PATH_TO_THIS_FOLDER local/ratings`.

```stet
import json
import local/ratings { Ladder, Period }

fn main() {
  var ladder = Ladder<Text>.new()

  var week = Period<Text>.new()
  week.add("Ann", :beat, "Bo")
  week.add("Cy", :lost_to, "Ann")
  week.add("Bo", :drew_with, "Cy")
  ladder.rate(week)

  Console.print(ladder.win_probability("Ann", "Bo").to_fixed(2))  // 0.81

  // After one week, nobody is in `ranking().established` yet.
  for standing in ladder.ranking().provisional {
    Console.print("{standing.contestant} {standing.rating.strength.to_fixed(0)}")  // Ann 1756, …
  }

  saved = json.encode(ladder)
  ladder = json.decode<Ladder<Text>>(saved)
  Console.print("{ladder.is_provisional("Ann")}")  // true
}
```

A contestant's id can be any Map key that owns its data, such as a Text, an Int or your own variant. [demo/main.stet](demo/main.stet) runs a club's season, and `stet run demo/main.stet` builds and runs it.

## Surveys
**Use a survey when the votes all come at once,** as in a tasting or a photo contest, or to place a batch of new entries among those that you know. **Use periods when results keep coming,** and strengths may change. A survey never changes anyone who is established, so later votes among the established belong in periods.

A survey's results are collected in a `Period` too:

```stet
import local/ratings { Ladder, Period }

fn main() {
  var votes = Period<Text>.new()
  for _ in 0..120 { votes.add("Cola", :beat, "Lime") }
  for _ in 0..80 { votes.add("Lime", :beat, "Cola") }
  for _ in 0..150 { votes.add("Lime", :beat, "Root") }
  for _ in 0..50 { votes.add("Root", :beat, "Lime") }

  var ladder = Ladder<Text>.new()
  left_out = ladder.survey(votes) catch refusal {
    Console.print("Nothing compares these with the rest: {refusal.groups}")
    return
  }

  Console.print("{left_out} votes were left out")  // 0
  for standing in ladder.ranking().established {
    // Cola 1610, Lime 1540, Root 1350
    Console.print("{standing.contestant} {standing.rating.strength.to_fixed(0)}")
  }
}
```

**Who is placed.** Anyone who is established when the survey begins, fixed ratings included, is a *yardstick*, and counts at the strength that it holds. Everyone else in it is *placed*, starting from their rating or a newcomer's. Results between two yardsticks are left out. No time passes, so nobody drifts.

**Strengths** are the ones that are likeliest together, to within 0.01, given all of the results and the starting ratings. A draw is half a win and half a loss, rematches count in full, and nobody is held back. Any `lowest_strength` applies afterward.

**Uncertainties** never rise, and the floor applies. With no yardstick, one says how well a contestant is placed within that field. With yardsticks, it also covers how well the group is tied to them, so votes among newcomers can't make up for an uncertain yardstick, or for hardly any results against one. And it covers how far the starting ratings hold the group from the level that its votes against yardsticks show, up to the uncertainty that the contestant began with. That last part doesn't apply to someone who met only yardsticks, whose uncertainty is just what their starting rating and their votes give: a newcomer who goes 10-0 against a yardstick at 1500 ± 0 is 1962 ± 188. NOTES.md has the exact rule, which has four limits:
- Where two parts of a group are joined by few results, or by a long chain, the uncertainties may be too small. Two pairs with 1,000 votes each are all ± 30, even if just one vote compares the pairs. So spread the comparisons around.
- If a large batch meets the yardsticks through just one member, who has far more votes against them than within the batch, the rest may look too sure. With 2,000 votes against a yardstick at 1900 and 398 within a batch of 200 who are all at that level, the rest are 1748 ± 31. So spread the votes against yardsticks over many members.
- A contestant who wins or loses every vote may stay provisional however many there are, since nothing says how far from the rest it is.
- A group of two or more, joined by votes among themselves, that wins or loses every vote against yardsticks stays as uncertain as it began. **Such a group can rank low for it,** even below entries with worse records. Two newcomers who each go 10-0 against that yardstick and draw once with each other are 1962 ± 350, and come after one who goes 4-4. So include a yardstick of about the group's level.

**To place a batch that's unusually strong or weak, start it near its level.** Many starting ratings of 1500 outweigh a few votes against yardsticks. If 200 newcomers are all level with a yardstick at 1900, and 40 votes show it, they come out at about 1554, and stay provisional. So before the survey, give each one your guess at the batch's level with a newcomer's uncertainty, as in `ladder.set_rating(entry, Rating { strength: 1850.0, uncertainty: 350.0 })`. If the batch still comes out provisional, set its ratings again from a better guess and submit the same votes, or collect more votes against yardsticks.

**A survey has to hang together.** A *group* is all those who are joined by a chain of results. If anyone on the ladder is established, every group must hold a yardstick. If nobody is, there must be only one group, and unless the ladder is empty, it must hold someone who's already on it. Otherwise the survey fails with `Disconnected` and changes nothing. Its `groups` are those that hold no yardstick, and they and their members are in the order that they first appeared. Add a comparison for each, and submit the survey again. An empty survey is accepted. To catch just this failure among others, give it a name, as in `type Refusal = Disconnected<Text>` and `catch Refusal { groups } { … }`.

A million votes among 20,000 photos take about 3 seconds and 400 MB, and the hardest pairings that were tried took under 10 seconds. Starting ratings that say almost nothing slow down long chains and unanimous votes: with newcomers at ± 10,000 those take up to about half a minute, and at ± 1,000,000 several minutes or more.

## Calls
| On a `Period` | What it does |
|-|-|
| `add(a, outcome, b)` | Records that `a` `:beat`, `:lost_to` or `:drew_with` `b`. It fails with `SameContestant` if they're the same. |
| `tally(a)`, `head_to_head(a, b)` | Count the wins, losses and draws of `a` in this period. |
| `contestants()` | Lists those who have a result. |

| On a `Ladder` | What it does |
|-|-|
| `rate(period)` | Folds in a period. New contestants join, every rating that isn't fixed gets the period's drift, and results then move and narrow the ratings of those who played. |
| `survey(period)` | Places newcomers and provisional contestants from results that all came at once, and returns how many results were left out. It fails with `Disconnected` if they don't hang together. |
| `skip(n)` | Lets `n` periods pass in which nobody played. |
| `rating(a)` | Returns a `strength` and an `uncertainty`. Anyone unknown has a newcomer's. |
| `win_probability(a, b)` | Returns the chance that `a` beats `b`, where a draw counts as half a win. |
| `ranking()` | Returns two lists, `established` and `provisional`, each with the highest cautious strength first, except that anyone at or below a `lowest_strength` comes last. |
| `is_provisional(a)`, `has(a)`, `contestants()` | Say who is too uncertain to rank, and who is on the ladder. |
| `set_rating(a, rating)`, `remove(a)` | Bring in a rating from elsewhere, or forget a contestant. A rating with an uncertainty of 0 is fixed, as for a bot or a reference sample. |

## Settings
Pass any of these to `new`, as in `Ladder<Text>.new(Settings { drift: 0.0, min_uncertainty: 0.0 })`, which suits things that never change, such as photos. Points are Elo's, so a lead of 400 means odds of ten to one, and an uncertainty is a standard deviation.

| Setting | Default | Meaning |
|-|-|-|
| `newcomer` | 1500 ± 350 | Where everyone starts. Absence never makes anyone more uncertain than this. |
| `drift` | 20 | How far a strength wanders in a period. Each period adds its square to the uncertainty's, whether the contestant plays or not. |
| `min_uncertainty` | 30 | Results take nobody below this, so that a regular's rating can still move. |
| `provisional_above` | 110 | Anyone more uncertain is provisional. It has to be at least `min_uncertainty`, and below a newcomer's. |
| `caution` | 2 | A cautious strength is the strength less this many uncertainties. |
| `lowest_strength` | none | Results take nobody's strength below this. It has to be finite, and no more than a newcomer's. |

Building settings or a rating that's out of range panics. Reading them from JSON fails with the reason instead.

### A lowest strength
With `Settings { lowest_strength: 1200.0 }`, a period or a survey is worked out as usual, and anyone who would come out below 1200 comes out at exactly 1200, with the uncertainty that they'd have had anyway. That's their real strength from then on. No debt is remembered, so their next win lifts them. A cautious strength may still be lower. The setting is saved with the ladder, and one that was saved without it opens with none.

In each of the ranking's two lists, anyone at or below the lowest strength comes after everyone above it, so losing there is no way up. They go by strength alone, highest first, and ties are in the order of `contestants()`.

**Those who are held up by it look stronger than they are, so beating them earns too much.**

`set_rating` takes a rating as given, even below the lowest strength. The next period or survey that rates that contestant lifts them to it, however busy it is, with two exceptions:
- A fixed rating, a yardstick and anyone who is absent keep their strength.
- So does anyone who only lost, since losing never adds strength.

## How it rates a period
The model is that of Mark Glickman's Glicko system, and for a few games the answers are close to Glicko's too. Its formula can overshoot by thousands of points in a busy period, so this package solves for the most likely strength, discounts rematches against an uncertain opponent, and allows for the opponents' ratings moving too.

Results against unknown opponents say little, however many there are, so **submit your results in several periods and not in one**, or else as a survey. Five to ten results for each contestant in a period works well. Two colas stay provisional after one period of 10,000 votes.

**Time passes for those who play too.** They first get the period's drift, just as absence would give it, and their results are then judged against the ratings that their opponents held when the period began. So a game that says little can leave someone more uncertain than before, though never more than absence would have. Set `drift` to how far strengths really wander. If that's 35 points a period and everyone plays eight games in each, then after 50 periods ratings are typically about 85 points off, and about 95% of the true strengths are within two uncertainties.

**A larger drift can keep light players provisional.** With the default, one even game a period against a well-known opponent establishes a newcomer in 11 periods. With 35, two equals who meet once a period stay provisional for good. A saved ladder keeps the drift that it was saved with, which is 35 if it has an earlier version's default.

**A busy period may move a rating only part of the way.** If two camps only play each other, as solvers and puzzles do, each is judged against the other's old ratings, so the odds would swing if both corrected the whole error. Someone with more than five games in a period therefore takes only their share. Among equals, that's about half the way to what their results show, and against fixed ratings there's no limit. Their uncertainty narrows less to match, so if both sides are over ± 150, a sixth game in a period can leave a rating less sure than five did. NOTES.md has the exact rule.

**Anyone back from a long gap may be held back in a busy period, and may stay provisional.** Two camps that meet once a year on a daily ladder get about the right odds from their second contest, but come out of each later one at ± 247, however many games they play. **So use a survey for such a contest.** The gap has left them provisional, and a survey places them all at once. If anyone on the ladder is still established, it needs some results against them too.

**The first period can still overshoot,** since newcomers are never held back: their own results can't tell a camp from a round robin. `is_provisional` may not warn of it, so don't rely on the odds between two new camps until the fourth period. If one camp is then much better known, the second period errs the other way, by less. This is what a true 75% reads as, for camps of newcomers under the default settings:

| Camps | Games for each pair in a period | First four periods |
|-|-|-|
| 20 and 20 | 200 | 95%, 75%, 75%, 75% |
| 1,000 and 1,000 | 1 | 96%, 75%, 75%, 75% |
| 500 and 20 | 48 | 95%, 59%, 75%, 75% |

Two rivals' odds settle quickly unless they're lopsided: a true 99% reads as 88% at first, and is within a point from the 12th period.

A period takes memory for each pair that met, and `rate` visits everyone on the ladder. Simulating and rating a million games among 20,000 players takes about a second. Fifty million among a million players take about 100 seconds and 1 GB.

## What's proved
The proofs are for Text ids and any settings, and they allow for the rounding of floats. They don't show that a call finishes without a panic. **They limit what results can do to a rating, but that it's the right rating is only tested.**

**Results, in a period or a survey**
- Each result is counted once for each side, so total wins equal total losses.
- A contestant who only won never loses strength, and one who only lost never gains any.
- Results never take an uncertainty below `min_uncertainty`.
- Results never take anyone below the lowest strength, and anyone who was set below it falls no further. They're lifted to at least that strength by a period that they play in or a survey that places them, unless they're fixed or only lost. That they stop at exactly that strength, and that the setting changes no other rating, is only tested.
- A rating whose uncertainty is 0 is changed neither by results nor by absence.

**Periods and absence**
- A contestant's new rating depends only on their own results, the settings and the ratings held when the period began.
- Playing never leaves anyone more uncertain than absence would have, and with no drift it never raises an uncertainty.
- Absence never changes strength, and never lowers uncertainty. Unless the rating is fixed, it adds the drift, and stops at a newcomer's uncertainty. The arithmetic that adds the drift is only tested.

**Surveys**
- A survey changes only the ratings of the newcomers and provisional contestants in it, and adds just those newcomers to the ladder.
- A survey never raises an uncertainty.
- A survey that's refused changes nothing. Which ones are refused is only tested.

**The ladder and its ranking**
- Anyone who isn't on the ladder has a newcomer's rating, and is provisional.
- Setting or removing one contestant's rating changes nobody else's.
- A pairing's chance depends only on those two contestants' ratings. The formula is only tested.
- The ranking lists everyone exactly once with their rating, and as provisional exactly when their uncertainty is over `provisional_above`.
- Each listed cautious strength is the strength less `caution` uncertainties.
- In each list, nobody at or below the lowest strength is ahead of someone above it. Those above it go by cautious strength and the rest by strength, highest first. With no lowest strength, all go by cautious strength. The order of ties is only tested.

## What's only tested
The prover can't follow `exp`, so no proof says how far results move a rating, or even that they do.
- How far strength and uncertainty move: against Glickman's example, a plain solver, and simulated leagues, with fixed and with wandering strengths, in which at least 90% of the true strengths are within two uncertainties.
- That those who play get the drift first, and are never listed as surer than it and their games allow.
- That the ladder judges each contestant against the right opponents' ratings: against a plain model, under generated settings.
- That a rating never moves past what all of its results show, given the opponents' starting ratings, unless it's being lifted to the lowest strength.
- That a lowest strength holds contestants at exactly that strength and changes no other rating.
- That an upset against a well-known opponent moves a rating most, for one game and for uncertainties up to 350. NOTES.md says where that stops.
- That busy periods settle at the true odds, for two rivals and for camps of many sizes, with or without gaps between their meetings, and that equally well-known camps up to ± 110 never pass the odds that they scored. The camps of 1,000 were measured by hand.
- How far a busy period is held back, that newcomers and those with five games or fewer aren't, and that one more win among like opponents never costs strength.
- That a survey's search ends, and finds the likeliest strengths: on worked cases, generated results, and a million votes in six shapes, which are timed too.
- A survey's uncertainties, the groups that it's refused with and the count that's left out: against a plain model. Among 200 simulated photos, at least 90% of the true strengths are within two uncertainties, also when they and their yardsticks are 300 above the newcomers' level. In generated batches of two or more, the uncertainties cover the level that their votes show, or else stay as they began.
- That someone who met only yardsticks gets the same rating, to within 0.01, as if theirs were the survey's only results.
- That entries who began level and met only the same yardsticks, as often, are in the order of their wins in each list of the ranking. That's with the default settings, and for uncertainties up to 350.
- That the order of a period's or a survey's results doesn't change any rating.
- The win probabilities, including that the two sides' add up to one.
- That newcomers with the same points in a round robin tie exactly, in a period or in a survey, as do others in a period in the cases that NOTES.md gives.
- The order of ties in the ranking, and that a saved ladder reads back exactly.

That every strength is finite and every uncertainty is in range is checked as the program runs.
