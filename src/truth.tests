import ./composition { Composition, Lead, Method, Repertoire }
import ./notation
import ./row { Stage }

fn truth_of(text: Str, stage: Stage) -> Truth {
  changes = notation.parse(text, stage)
  repertoire = Repertoire { stage, methods: [Method { changes }] }
  Truth.new(Composition.new("", repertoire, [Lead {}], changes.size).ring())
}

test "plain hunt is sound, and its last row links to its first" {
  truth = truth_of("x14x14x14x14", 4)
  expect truth.is_sound() and truth.repeats.is_empty()
  expect truth.earlier[8] == 0 and truth.later[0] == 8
}

test "it isn't sound if it stops short, though nothing repeats" {
  truth = truth_of("x14x14x14x", 4)
  expect not truth.is_sound() and not truth.comes_round() and truth.repeats.is_empty()
}

test "it isn't sound if a row repeats on the way round" {
  truth = truth_of("x14.14x", 4)
  expect truth.comes_round() and not truth.is_sound()
  expect truth.repeats == [3] and truth.earlier[3] == 1
}

test "rounds in the middle is a repeat, and each occurrence links to the nearest" {
  truth = truth_of("xxxx", 4)
  expect not truth.is_sound() and truth.repeats == [2, 3]
  expect truth.earlier == [none, none, 0, 1, 2] and truth.later == [2, 3, 4, none, none]
}

test "a repeat in the last row counts, unless it's rounds" {
  expect truth_of("x14.14", 4).repeats == [3]
}

test "with no changes, nothing has come round" {
  repertoire = Repertoire { stage: 4, methods: [Method { changes: notation.parse("x", 4) }] }
  expect not Truth.new(Composition.new("", repertoire, [], 0).ring()).is_sound()
}
