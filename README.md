# ratings
This Stet package turns wins, losses and draws into ratings, for game ladders, taste tests and photo comparisons. It keeps two numbers for each contestant: a *strength*, and an *uncertainty* that shrinks with evidence and grows with absence. From those it gives the odds for any pairing, and a ranking that lists contestants apart, as *provisional*, until enough is known to call them *established*.

## Rating a ladder
Add the package to your project with `stet add PATH_TO_THIS_FOLDER local/ratings`. Collect some results in a `Period`, and have a `Ladder` rate it. Five to ten results for each contestant in a period work well.

```stet
import json
import local/ratings { Ladder, Period }

fn main() {
  var ladder = Ladder<Text>.new()

  var week = Period<Text>.new()
  week.add("Ann", :beat, "Bo")
  week.add("Cy", :lost_to, "Ann")
  week.add("Bo", :drew_with, "Cy")
  ladder.rate(week)

  Console.print(ladder.win_probability("Ann", "Bo").to_fixed(2))  // 0.81

  // After one week, nobody is in `ranking().established` yet.
  for standing in ladder.ranking().provisional {
    Console.print("{standing.contestant} {standing.rating.strength.to_fixed(0)}")  // Ann 1756, …
  }

  saved = json.encode(ladder)
  ladder = json.decode_strict<Ladder<Text>>(saved)
  Console.print("{ladder.is_provisional("Ann")}")  // true
}
```

A contestant's id can be any Map key that owns its data, such as a Text, an Int or your own variant. For a longer example, `stet run demo/main.stet` runs a club's season.

The model is Mark Glickman's Glicko system, and for a few games the answers are close to Glicko's. That can overshoot by thousands of points in a busy period, so this package solves for the likeliest strength, discounts rematches against an uncertain opponent, and allows for the opponents' ratings moving too. [NOTES.md](NOTES.md) has the exact rules.

## Calls
| On a `Period` | What it does |
|-|-|
| `add(a, outcome, b)` | Records that `a` `:beat`, `:lost_to` or `:drew_with` `b`. It fails with `SameContestant` if they're the same. |
| `tally(a)`, `head_to_head(a, b)` | Count the wins, losses and draws of `a` in this period. |
| `contestants()` | Lists those who have a result. |

| On a `Ladder` | What it does |
|-|-|
| `rate(period)` | Folds in a period, and adds any new contestants. Everyone gets the period's drift, and their results are then judged against the ratings that their opponents began it with. |
| `survey(period)` | Places contestants from results that all came at once (see [Surveys](#surveys)). |
| `skip(n)` | Lets `n` periods pass in which nobody played. |
| `rating(a)` | Returns a `strength` and an `uncertainty`. Anyone unknown has a newcomer's. |
| `win_probability(a, b)` | Returns the chance that `a` beats `b`, where a draw counts as half a win. |
| `ranking()` | Returns two lists, `established` and `provisional`, each with the highest cautious strength first. |
| `is_provisional(a)`, `has(a)`, `contestants()` | Say who is too uncertain to rank, and who is on the ladder. |
| `set_rating(a, rating)`, `remove(a)` | Bring in a rating from elsewhere, or forget a contestant. A rating with an uncertainty of 0 is *fixed*, as for a bot, and neither results nor time change it. |

## Settings
Pass any of these to `new`. For example, `Ladder<Text>.new(Settings { drift: 0.0, min_uncertainty: 0.0 })` suits things that never change, such as photos. Points are Elo's, so a lead of 400 means odds of ten to one, and an uncertainty is a standard deviation.

| Setting | Default | Meaning |
|-|-|-|
| `newcomer` | 1500 ± 350 | Everyone starts here. Absence never makes anyone more uncertain than this. |
| `drift` | 20 | A strength wanders this far in a period. Each period adds its square to the uncertainty's, whether the contestant plays or not. |
| `min_uncertainty` | 30 | Results take nobody's uncertainty below this, so that a regular's rating can still move. |
| `provisional_above` | 110 | Anyone more uncertain is provisional. It has to be at least `min_uncertainty`, and below a newcomer's. |
| `caution` | 2 | A *cautious strength* is the strength less this many uncertainties. |
| `lowest_strength` | none | Results take nobody's strength below this. It has to be finite, and no more than a newcomer's. |

Building settings or a rating that's out of range panics, and reading them from JSON fails with the reason. A saved ladder keeps its settings, so an early one may have the old default drift of 35, and no lowest strength.

**With a lowest strength,** anyone whom a period or a survey would leave below it comes out at exactly that strength, with the uncertainty that they'd have had anyway. No debt is remembered, so their next win lifts them. In each of the ranking's lists, those at or below it come last, by strength alone, so losing there is no way up. `set_rating` can put someone below it, and the next period or survey lifts them to it. But they keep their strength if they're fixed, absent or a yardstick, or only lost.

## Surveys
**Use a survey when the votes all come at once,** as in a tasting, or to place new entries among those that you know. Use periods when results keep coming.

```stet
import local/ratings { Ladder, Period }

fn main() {
  var votes = Period<Text>.new()
  for _ in 0..120 { votes.add("Cola", :beat, "Lime") }
  for _ in 0..80 { votes.add("Lime", :beat, "Cola") }
  for _ in 0..150 { votes.add("Lime", :beat, "Root") }
  for _ in 0..50 { votes.add("Root", :beat, "Lime") }

  var ladder = Ladder<Text>.new()
  left_out = ladder.survey(votes) catch refusal {
    Console.print("Nothing compares these with the rest: {refusal.groups}")
    return
  }

  Console.print("{left_out} votes were left out")  // 0
  for standing in ladder.ranking().established {
    // Cola 1610, Lime 1540, Root 1350
    Console.print("{standing.contestant} {standing.rating.strength.to_fixed(0)}")
  }
}
```

Anyone who is established when the survey begins is a *yardstick*, and keeps their rating. Results between two yardsticks are left out, and the call returns their count. Everyone else is *placed*, at the strengths that are likeliest together, to within 0.01, given the results and their starting ratings. A draw is half a win, rematches count in full, nobody is held back, and no time passes.

With no yardstick, an uncertainty says how well a contestant is placed within the survey. With yardsticks, it also covers how well their group is tied to them, so votes among newcomers can't make up for an uncertain yardstick, or for few votes against one.

**A survey has to hang together.** A *group* is all those who are joined by a chain of results. If anyone on the ladder is established, every group must hold a yardstick. If nobody is, there must be only one group, and unless the ladder is empty, it must hold someone who's already on it. An empty survey is accepted.

Otherwise the survey fails with `Disconnected` and changes nothing. Its `groups` are those that hold no yardstick. Add a comparison for each, and submit it again. To catch just this failure, name it, as in `type Refusal = Disconnected<Text>` and `catch Refusal { groups } { … }`.

## Limits, and what to do about them
### Over many periods
- **Ratings are only as accurate as the drift allows.** Set `drift` to how far strengths really wander. If that's 35, and everyone plays eight random opponents in each period, then after 50 periods ratings are typically 85 points off, and about 95% of the true strengths are within two uncertainties.
- **Pairing players by rating stretches the ladder.** The figures for accuracy are for random pairs. If players meet their neighbors, and their strengths don't change, a true gap of 300 reads as about 350 after 100 periods. After 400 it reads as 460, and only half of the true strengths are within two uncertainties. Pair half of the games at random, and it reads as about 330 then.
- **A lowest strength makes the whole ladder creep upward.** Those who are held up look stronger than they are, so beating them earns too much, and that spreads to everyone. Take 100 players from 1000 to 1990, with eight games each in a period. A lowest strength of 1200 takes their mean from 1500 to about 1540 after 10 periods, 1575 after 50 and 1690 after 400. So set it well below your weakest players, or leave it out.
- **Drift can keep light players provisional.** A game that says little can even leave someone less sure than before. By default, one even game a period against a well-known opponent establishes a newcomer in 11 periods. With a drift of 35, two equals who meet once a period stay provisional for good. Give them more games, or raise `provisional_above`.
- **No call changes a ladder's settings.** Make a new ladder, and copy each rating with `set_rating`. If you edit a saved ladder by hand, open it with `json.decode_strict`, which refuses a misspelled setting. `json.decode` ignores one.

### In a busy period
Someone with more than five games in a period may be *held back*, since their opponents are moving too. Among equals, they go about half the way to what their results show, and against fixed ratings they can go all the way. **Several shorter periods are the remedy,** unless another is given.
- **Results against unknown opponents say little, however many there are.** Two colas stay provisional after one period of 10,000 votes, where a survey would establish them. Two rivals' lopsided odds settle slowly: a true 99% reads as 88% at first, and is within a point from the 12th period.
- **Easy wins can lower the outcome.** Someone at 1500 ± 100 who goes 40-10 against a bot at 1700 reaches 1837. If they also beat 100 players at 1000 ± 150 in that period, they're held back more, and reach 1773.
- **A sixth game can leave a rating less sure than five did,** if both sides are over ± 150.
- **Anyone back from a long gap may be held back, and stay provisional.** Two camps that meet once a year on a daily ladder get about the right odds from their second contest, but come out of each later one at ± 247. Use a survey for such a contest, with some results against anyone who is still established.
- **The first period can overshoot,** since newcomers are never held back, and `is_provisional` may not warn of it. Between two new camps who only play each other, as solvers and puzzles do, a true 75% first reads as about 95%. If one camp is then much better known, as with 20 against 500, it next reads as 59%. Don't rely on such odds until the fourth period.

### In a survey
- **It never changes anyone who is established.** Rate later votes among them in periods.
- **A batch that's unusually strong or weak is held near its starting ratings.** If 40 votes show 200 newcomers to be level with a yardstick at 1900, they come out at about 1554. Their uncertainties allow for that, so they stay provisional. First give each one your guess at the batch's level, as in `ladder.set_rating(entry, Rating { strength: 1850.0, uncertainty: 350.0 })`. If they're still provisional, set a better guess and submit the same votes, or collect more against yardsticks.
- **A batch that meets the yardsticks through one member may look too sure.** If one of 200 at 1900 has 2,000 votes against a yardstick there, and 398 within the batch, the rest are 1748 ± 31. Spread those votes over many members.
- **Parts that are joined by few results, or by a long chain, may look too sure.** Two pairs with 1,000 votes each are all ± 30, even if just one vote compares the pairs. Spread the comparisons around.
- **Someone who wins or loses every vote may stay provisional,** since nothing says how far from the rest they are. Give them an opponent of about their level.
- **Two or more who met each other, and won or lost every vote against yardsticks, stay as uncertain as they began,** and can rank low for it. A newcomer who goes 10-0 against a yardstick at 1500 ± 0 is 1962 ± 188. Two who do that and also draw with each other are 1962 ± 350, and come after one who goes 4-4. Include a yardstick of about their level.

### Time and memory
- **A period takes memory for each pair that met, and `rate` visits everyone on the ladder.** Simulating and rating a million games among 20,000 players takes about a second, and fifty million among a million take about 100 seconds and 1 GB. Remove those who have left.
- **Very uncertain starting ratings slow a survey down.** A million votes among 20,000 photos take about 3 seconds and 400 MB, and under 10 seconds for the hardest pairings that were tried. But long chains and unanimous votes take up to half a minute with newcomers at ± 10,000, and several minutes or more at ± 1,000,000. Keep a newcomer's uncertainty in the hundreds.

## What's proved
**The proofs limit what results can do to a rating, but that it's the right rating is only tested.** They're for Text ids and any settings, and allow for the rounding of floats. They don't show that a call finishes without a panic. `stet prove` checks them.
- Each result is counted once for each side, so total wins equal total losses.
- A contestant who only won never loses strength, and one who only lost never gains any.
- Results never take an uncertainty below `min_uncertainty`, and nothing but `set_rating` and `remove` changes a fixed rating.
- Results never take anyone below the lowest strength, and anyone who was set below it falls no further. A period that they play in, or a survey that places them, lifts them to at least that strength, unless they're fixed or only lost.
- After a period, a contestant's rating depends only on their own results, the settings and the ratings held when it began.
- Playing in a period never leaves anyone more uncertain than absence would have. Neither a survey nor a period with no drift raises an uncertainty.
- Absence never changes strength, and never lowers uncertainty. Unless the rating is fixed, it adds the drift, and stops at a newcomer's uncertainty.
- A survey changes only the newcomers and provisional contestants in it, and adds just those newcomers to the ladder. One that's refused changes nothing.
- Anyone who isn't on the ladder has a newcomer's rating, and is provisional. Setting or removing a rating changes nobody else's, and a pairing's chance depends only on those two ratings.
- The ranking lists everyone exactly once, with their rating and cautious strength, and as provisional exactly when their uncertainty is over `provisional_above`. Each list is in the order that's given above.

That every strength is finite and every uncertainty is in range is checked as the program runs.

## What's only tested
The prover can't follow `exp`, so no proof says how far results move a rating, or even that they do. `stet test --scripts` runs the tests.
- **How far a period moves a rating** is compared with Glickman's example, plain models and simulated leagues. That covers adding the drift, using the right opponents' ratings, and holding back busy players. Other tests show that a rating never moves past what its results show, except to the lowest strength, that an upset against a well-known opponent moves it most (for one game, and uncertainties up to 350), and that rivals and camps settle at their true odds.
- **A survey's strengths, uncertainties and refusals,** and the count that it leaves out, are compared with a plain model and simulated photos. That its search ends is tested on up to a million votes. Someone who met only yardsticks is tested to get the same rating, to within 0.01, as if theirs were the only results, and to be ranked by their wins among like entries.
- **A lowest strength** is tested to hold contestants at exactly that strength, and to change no other rating in that period or survey.
- **The rest** is only tested too: the win probabilities and that they add up to one, that the order of results changes no rating, who ties and in what order, and that a saved ladder reads back exactly.
