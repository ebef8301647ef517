import random
import ./model
import ./readings {
  called, end_of, leads_in, leads_of, major_repertoire, outcome, problem_in, touch_of,
}
import ./samples { bare_minor, minor, spliced_minor, spliced_with_cambridge }

const spaced_count = "a count can't have a space after it"

// ## Leads and brackets

test "letters are leads, and counts and brackets repeat them" {
  expect leads_of(each("p p b s", "ppbs", "2p b\ns")) == "ppbs"
  expect leads_of("2(p 2(b s)) 3p") == "pbsbspbsbsppp"
  expect called(major_repertoire(), "3p").length == 48
}

test "deep brackets take no longer than their calls do" {
  depth = 200_000
  (open, close) = (each("(", "1(", "(p"), each(")", "p)"))
  expect parse(
    open.repeat(depth) + "200000p" + close.repeat(depth),
    :unspliced,
    limit: 1_000_000,
  ).size == 200_000 + depth * (open + close).count("p")
}

test "a capital is a lead, and a small letter straight after it is its call" {
  leads = each("P Lb Lb P", "PLbLbPp", "P2LbP", "Pp 2(Lb)\nleads: (P)")
  expect leads_in(spliced_minor + "leads: {leads}") == "Pp Lb Lb Pp"
}

test "spliced leads mean the same with no spaces between them" (seed: Int) {
  var rng = random.new(seed)
  plan = model.any_spliced_plan(edit rng, most_bells: 8)
  text = plan.text()
    .lines()
    .map(line => if line.starts_with("leads:") { line.replace(" ", "") } else { copy line })
    .join("\n")
  expect (text, touch_of(text)) == (text, plan.ring())
}

// ## Counts

test "a count belongs to what it touches next" {
  expect outcome(spliced_with_cambridge + "leads: 2P L") == (32, true, 0)
  expect end_of(spliced_with_cambridge + "leads: P2L") == (28, "156342")
  expect outcome(minor + "calls: 2( W H )") == (120, true, 0)
}

test "a count with a space after it is refused" {
  leads = each("P2 L", "5 (P Lb)")
  expect problem_in(spliced_with_cambridge + "leads: {leads}") == "line 7: {spaced_count}"
  calls = each("W 4 H", "3 H", "3\tH", "2 (W H)", "p 3 ...", "0 H", "99999999999999999999 H")
  expect problem_in(minor + "calls: {calls}") == "line 4: {spaced_count}"
}

test "a count at the end of a line lacks its call, even if spaces follow" {
  expect problem_in(bare_minor + "calls: p 2" + each("", " ", "\t", " \r\ncalls: p"))
    == "line 3: expected a call after the number"
}

test "a gap is refused after any count, and changes nothing beside a space or a bracket" (
  seed: Int,
) {
  var rng = random.new(seed)
  plan = model.any_plan_of_kind(edit rng, is_spliced: each(false, true), most_bells: 8)
  expected = plan.ring() else return

  lines = plan.text().lines().map(line => copy line)
  for index, line in lines {
    if line.cut(':').0 is not "calls" | "leads" { continue }
    for at in "calls: ".size..line.size {
      is_after_count = line[at - 1].is_digit()
      if not is_after_count and not " ()".has(line[at - 1]) and not " ()".has(line[at]) { continue }

      var spaced = copy lines
      spaced[index].insert(at, try rng.choice([" ", "\t", "  ", "\t "]))
      text = spaced.join("\n")
      if is_after_count {
        expect (text, problem_in(text)) == (text, "line {index + 1}: {spaced_count}")
      } else {
        expect (text, touch_of(text)) == (text, some(expected))
      }
    }
  }
}
