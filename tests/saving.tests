// Tests that a ladder survives being saved as JSON.
import json
import ratings { Ladder, Rating, Settings }
import ./helpers { is_about, results_of }

// The package wrote this with its default settings, when the default drift was 35.
const saved = `{"settings":{"newcomer":{"strength":1500,"uncertainty":350},"drift":35,"min_uncertainty":30,"provisional_above":110,"caution":2},"ratings":{"Ann":{"strength":1612.5,"uncertainty":80}}}`

test "a ladder is saved as its settings and two numbers for each contestant" {
  var ladder = Ladder<Text>.new()
  ladder.set_rating("Ann", Rating { strength: 1612.5, uncertainty: 80.0 })
  expect json.encode(ladder) == saved.replace(`"drift":35`, `"drift":20`)
  expect json.decode<Ladder<Text>>(saved).rating("Ann") == ladder.rating("Ann")
}

test "a saved ladder keeps the drift that it was saved with" {
  ladder = json.decode<Ladder<Text>>(saved)
  expect ladder.settings == Settings { drift: 35.0 }
  expect ladder.rating("Ann") == Rating { strength: 1612.5, uncertainty: 80.0 }
}

test "a ladder reads back exactly" (settings: Settings, entries: List<(Int, Rating)>) {
  var ladder = Ladder<Int>.new(settings)
  for (id, rating) in entries { ladder.set_rating(id, rating) }
  text = json.encode(ladder)
  loaded = each(json.decode<Ladder<Int>>(text), json.decode_strict<Ladder<Int>>(text))
  expect loaded.settings == settings and loaded.contestants() == ladder.contestants()
  expect ladder.contestants().all(id => loaded.rating(id) == ladder.rating(id))
}

test "a saved ladder with a bad number is refused" {
  (good, bad) = each(
    ("1612.5", `"NaN"`),
    ("1612.5", "1e999"),
    (`"uncertainty":80`, `"uncertainty":-80`),
    (`"caution":2`, `"caution":-2`),
    (`"provisional_above":110`, `"provisional_above":350`),
    (`"provisional_above":110`, `"provisional_above":29`),
  )
  expect json.decode<Ladder<Text>>(saved.replace(good, bad)) fails json.Error { .. }
}

// This is a limit that README.md gives.
test "a misspelled setting is ignored by json.decode, and refused by json.decode_strict" {
  edited = `{"settings":{"drift":0,"lowest_strenght":1200},"ratings":{}}`
  expect json.decode<Ladder<Text>>(edited).settings == Settings { drift: 0.0 }
  _ = json.decode_strict<Ladder<Text>>(edited) catch refusal {
    expect "{refusal.reason}".contains("lowest_strenght")
    return
  }

  panic("the ladder was opened")
}

test "a ladder that was saved before there was a lowest strength opens with none" {
  var ladder = json.decode<Ladder<Text>>(
    `{"settings":{"newcomer":{"strength":1500,"uncertainty":350},"drift":20,"min_uncertainty":30,"provisional_above":110,"caution":2},"ratings":{"R":{"strength":1500,"uncertainty":0}}}`
  )
  expect ladder.settings.lowest_strength is none
  ladder.rate(results_of([("A", 0, 10, 0, "R")]))
  expect is_about(ladder.rating("A"), 1038.222, 187.508)
}

// The same ladder, saved with this as its lowest strength.
fn saved_with_lowest(lowest: Str) -> Text {
  saved.replace(`"caution":2`, `"caution":2,"lowest_strength":` + lowest)
}

test "a lowest strength is saved with the ladder, and may be as high as a newcomer's" {
  lowest = each(-200.5, 0.0, 1200.0, 1500.0)
  ladder = json.decode<Ladder<Text>>(saved_with_lowest("{lowest}"))
  expect ladder.settings == Settings { drift: 35.0, lowest_strength: lowest }
  expect json.encode(ladder) == saved_with_lowest("{lowest}")
}

test "a saved lowest strength that's above a newcomer's, or isn't finite, is refused" {
  lowest = each("1501", "1500.001", `"NaN"`, `"Infinity"`, `"-Infinity"`, "-1e999")
  expect json.decode<Ladder<Text>>(saved_with_lowest(lowest)) fails json.Error { .. }
}
