// Runs a chess club's ladder for a season. Ann, Bo and Cy come every week, Di stops coming, and Ed
// arrives at the very end and beats the champion.
import ratings { Ladder, Outcome, Period, Standing }

type Game = (Text, Outcome, Text)

const regular_games: List<Game> = [
  ("Ann", :beat, "Bo"),
  ("Ann", :drew_with, "Bo"),
  ("Ann", :beat, "Cy"),
  ("Bo", :beat, "Cy"),
  ("Bo", :lost_to, "Cy"),
]

const games_with_di: List<Game> = [
  ("Di", :beat, "Cy"),
  ("Di", :lost_to, "Ann"),
  ("Di", :drew_with, "Bo"),
]

fn play_week(edit ladder: Ladder<Text>, games: [Game]) {
  var week = Period<Text>.new()
  for (first, outcome, second) in games { week.add(first, outcome, second) }
  ladder.rate(week)
}

fn print_standings(title: Str, standings: [Standing<Text>]) {
  Console.print(title)
  for standing in standings {
    rating = standing.rating
    Console.print(
      "  {standing.contestant.pad_end(4)}{rating.strength.to_fixed(0)} ± {rating.uncertainty.to_fixed(0)}"
    )
  }
}

fn main() {
  var ladder = Ladder<Text>.new()
  early_games = regular_games + games_with_di
  for _ in 0..8 { play_week(edit ladder, early_games) }
  for _ in 0..12 { play_week(edit ladder, regular_games) }
  play_week(edit ladder, regular_games + [("Ed", :beat, "Ann")])

  ranking = ladder.ranking()
  print_standings("Ranked", ranking.established)
  print_standings("Provisional", ranking.provisional)
  chance = ladder.win_probability("Ann", "Cy")
  Console.print("Ann's chance against Cy is {(100.0 * chance).to_fixed(0)}%.")
}
