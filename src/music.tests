import ./samples
import ./source

fn runs_after(changes: Str) -> List<Text> {
  rows = source.parse("bells: 8\npattern: {changes}\ncalls: p").ring().rows
  last = rows[rows.size - 1]
  runs_in(last).map(run => "{last}"[run.first..run.end])
}

test "a run is four or more bells, up or down, anywhere in the row" {
  expect runs_after("12345678") == ["12345678"]
  expect runs_after("x18x18x18x18") == ["87654321"]
  expect runs_after("3456") == ["3456"]
  expect runs_after("5678.145678.5678.145678") == ["4321", "5678"]
  expect runs_after("123678").is_empty()
}

test "the rows with runs are those that contain four symbols in order" {
  rows = source.parse(each(samples.middleton, samples.bob_minor, samples.bristol)).ring().rows
  fours = List.filled_by(9, at => copy "1234567890ET"[at..at + 4])
    + List.filled_by(9, at => copy "TE0987654321"[at..at + 4])
  var expected = List<Size>()
  for at in 1..rows.size {
    if fours.any(four => "{rows[at]}".contains(four)) { expected.push(at) }
  }

  expect rows_with_runs(rows) == expected and expected.size > 0
}
