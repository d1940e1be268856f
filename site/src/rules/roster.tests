import json
import ./length { inch }
import ./samples { sample }

fn roster_of(names: [Str]) -> Roster {
  var roster = Roster()
  for name in names { roster.add(name, sample().post, sample().beam) }

  roster
}

fn names_in(roster: Roster) -> List<Text> { roster.pairs.map(pair => "{pair.name}") }

test "a name has 1 to 32 characters, without its outer spaces" {
  expect names_in(roster_of([" A\u{a0}", " {"é".repeat(32)} "])) == ["A", "é".repeat(32)]
  expect roster_of([each("", " ", "\u{a0}")]) fails Objection.no_name
  expect roster_of(["a".repeat(33)]) fails Objection.long_name
}

test "names must differ in more than case and outer spaces" {
  expect roster_of(["Ann", " ANN "]) fails Objection.name_taken("Ann")
  expect roster_of(["Zoë", "ZOË"]) fails Objection.name_taken("Zoë")

  var roster = roster_of(["Ann", "Ben"])
  expect roster.rename(1, "ann") fails Objection.name_taken("Ann")
  roster.rename(0, "ANN")
  expect names_in(roster) == ["ANN", "Ben"]
}

test "there's an unused name for each of 24 pairs, and no room for a 25th" {
  var roster = roster_of(["pair 2"])
  for _ in 0..23 {
    roster.add(roster.unused_name(), sample().post, sample().beam)
  }

  expect names_in(roster)[..3] == ["pair 2", "Pair 1", "Pair 3"] and roster.pairs.size == 24
  expect roster.add("Ann", sample().post, sample().beam) fails Objection.full
}

test "a size is set in just the place that it names" (measure: Measure) {
  var roster = roster_of(["Ann"])
  roster.resize(0, measure, 9 * inch)
  for other in Measure.all {
    wanted = if other == measure { 9 * inch } else { other.dimension.read(sample()) }
    expect roster.pairs[0].size(other) == wanted
    expect other.dimension.read(roster.pairs[0].design(sample())) == wanted
  }
}

test "a pair gets the design that typing its beam's sizes and then its post's would give" (
  shared: Design,
  pair: Pair,
) {
  var typed = shared
  for measure in reverse Measure.all { measure.dimension.write(edit typed, pair.size(measure)) }
  expect pair.design(shared) == typed
}

test "a saved list reads back, unless two of its names or ids are alike" {
  roster = roster_of(["Ann", "Ben"])
  expect json.try_decode<Roster>(json.encode(roster)) == roster
  expect json.try_decode<Roster>(json.encode(roster).replace("Ben", "ANN")) is none
  expect json.try_decode<Roster>(json.encode(roster).replace(`"id":1`, `"id":0`)) is none
}
