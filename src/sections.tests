import ./samples
import ./source

fn courses_of(text: Str) -> List<Course> {
  written = source.parse(text)
  courses(written, written.ring().rows)
}

fn names_in(text: Str) -> Text { courses_of(text).map(course => course.name()).join("") }

test "courses with the same calling have the same name" {
  expect names_in(samples.middleton) == "ABB" + "CDEBB".repeat(4)
  expect names_in(samples.bob_minor) == "ABABAC".repeat(2)
}

test "the courses cover every row, even if the last is cut short" {
  found = courses_of("bells: 4\npattern: x14x14,12\nsingle: 1234\ncalls: 3p s ...")
  expect found.map(course => (course.rows.start, course.rows.last)) == [(0, 24), (24, 32), (32, 39)]
}

test "names don't run out" {
  rows = Stretch { start: 0, last: 1 }
  expect [0, 25, 26, 53].map(kind => Course { rows, first_lead: 0, end_lead: 1, kind }.name())
    == ["A", "Z", "A2", "B3"]
}

test "parts are found from the calls, however those were written" {
  expect part_count(source.parse(samples.flawed).leads) == 5
  expect part_count(source.parse(samples.middleton).leads) == 1
  expect part_count("pbpbpbpb".char_list().map(call => Lead { call })) == 4
  expect part_count(each("pbpbp", "pppp", "b", "").char_list().map(call => Lead { call })) == 1
}

test "courses and parts match only if their methods do too" {
  (leads, names, parts) = each(("3(PLPb)", "AAA", 3), ("PLPb LPPb PLPb", "ABA", 1), ("5P", "A", 1))
  text = samples.spliced_minor + "leads: {leads}"
  expect names_in(text) == names and part_count(source.parse(text).leads) == parts
}

test "two methods with no calls can have parts" {
  expect part_count(source.parse(samples.spliced_minor + "leads: 5(PL)").leads) == 5
}
