import random
import ./model { Plan }
import ./readings { end_of, expect_as_modeled, outcome, problem_in, touch_of }
import ./samples { bare_minimus, bare_minor, minor, spliced_doubles, spliced_minor }
import ./score { Score }

const over_limit = "a composition can't have more than 2,000,000 changes"

// It's rung whole if it fits, and is otherwise refused on the line that rings one change too many.
fn expect_limit_as_modeled(plan: Plan, length: Size, limit: Size) {
  text = plan.text()
  written = parse(text, limit) catch problem {
    expect length > limit
    expect (text, problem) == (text, too_long(plan.line_of(limit + 1), limit))
    return
  }

  expect length <= limit
  expect (text, written.length) == (text, length)
}

// ## Whole compositions

test "the samples are sound, at their known lengths" {
  expect outcome(samples.middleton) == (5056, true, 0)
  expect outcome(samples.bob_minor) == (720, true, 0)
  expect outcome(samples.grandsire) == (120, true, 0)
  expect outcome(samples.bristol) == (960, true, 0)
  expect outcome(samples.plain_and_little) == (100, true, 0)
}

test "the flawed peal comes round, but repeats" {
  expect outcome(samples.flawed) == (5600, true, 80)
}

test "spliced touches have their known lengths and repeats" {
  (leads, expected) = each(
    ("5(P Lb)", (100, true, 0)),
    ("3(PLPb)", (96, true, 0)),
    ("PLPb LPPb PLPb", (96, true, 0)),
    ("5(PL)", (100, true, 40)),
    ("P L ...", (36, true, 0)),
    ("5P", (60, true, 0)),
  )
  expect outcome(spliced_minor + "leads: {leads}") == expected
}

test "positions, counts, brackets and three dots match the model" (seed: Int) {
  var rng = random.new(seed)
  for _ in 0..10 { expect_as_modeled(model.any_plan(edit rng, most_bells: 12)) }
}

test "spliced methods, their calls and their leads match the model" (seed: Int) {
  var rng = random.new(seed)
  for _ in 0..10 {
    expect_as_modeled(model.any_spliced_plan(edit rng, most_bells: 8))
  }
}

// ## Lines, methods and calls

test "lines can come in any order, with comments, CR LF and a byte-order mark" {
  text = "\u{feff}calls: 3H\r\n\r\n # A note\r\nbob : 4\r\ntitle: No. 1: Ähm\r\n{bare_minor}"
  expect outcome(text) == (180, true, 0) and parse(text).title == "No. 1: Ähm"
}

test "only a line feed ends a comment" {
  ended = minor + "# one Home\ncalls: H"
  expect end_of(ended) == (60, "142356") and Score.new(parse(ended)).call_rows.size == 1
  unended = minor + "# one Home" + each("\r", "\u{2028}") + "calls: H"
  expect outcome(unended) == (60, true, 0) and Score.new(parse(unended)).call_rows.is_empty()
}

test "a dot can stand beside a cross, and have spaces round it" {
  expect outcome("bells: 6\npattern: x.16.x . 16 x16,12") == (60, true, 0)
}

test "methods are in order of letter, and needn't have a name" {
  methods = parse("leads: H\nmethod X  St  Simon's : x\nmethod H: 14\nbells: 4").repertoire.methods
  expect methods.filter_map(method => method.letter) == "HX".char_list()
  expect methods.map(method => method.name) == ["", "St Simon's"]
}

test "a call can come in the middle of a lead, as in Stedman" {
  stedman = "bells: 7\npattern: 3.1.7.3.1.3,1\ncall e: 5 at 3\ncall l: 5 at 9\n"
  expect parse(stedman).repertoire.methods[0].calls['l'].start == 8
  expect "{parse(stedman + "calls: e").ring().rows[3]}" == "3241576"
  expect outcome(stedman) == (84, true, 0)
}

test "a call is counted from each method's own lead end, or from its start" {
  methods = parse(spliced_minor + "call e: 14 at 2\nleads: P").repertoire.methods
  expect methods.map(method => (method.calls['b'].start, method.calls['e'].start))
    == [(7, 1), (11, 1)]
}

test "a method's own call replaces the common one, whichever comes first" {
  text = each(spliced_doubles, spliced_doubles.lines().reversed().join("\n"))
  rows = parse(text + "\nleads: Gb Pb").ring().rows
  expect "{rows[20]}" == "14532" and rows[19] == rows[9]
}

test "a call needn't fit a method that has its own" {
  own = each("call e L: 14 at 2", "call e L: 14\ncall e P: 14")
  expect problem_in(spliced_minor + "call e: 14 at 10\nleads: P\n{own}") == ""
  expect problem_in(spliced_minor + "single: 14 at 99\nsingle L: 12\nsingle P: 12\nleads: Ps") == ""
}

// ## Mistakes

test "a mistake is refused with its line" {
  expect problem_in("") == "it needs a line such as bells: 8"
  expect problem_in("bells: 8") == "it needs a line such as pattern: x18x18x18x18,12"
  expect problem_in("bells: {each("1", "34", "six")}") == "line 1: there can be from 2 to 33 bells"
  expect problem_in("bells: 6\n\npattern: x18") == "line 3: 8 isn't a place on 6 bells"
}

test "a mistake after the pattern is refused with its line" {
  (lines, problem) = each(
    ("3H", "line 3: expected a name, a colon and a value"),
    (
      "cals: 3H",
      "line 3: expected title, bells, pattern, bob, single, call or calls, or else method or leads",
    ),
    ("calls:", "line 3: there's nothing after the colon"),
    ("bells: 6", "line 3: line 1 has already given this"),
    ("bob: 14\ncall b: 16", "line 4: line 3 has already given this"),
    ("call p: 14", "line 3: a call needs one small letter, other than p"),
    ("call ab: 14", "line 3: a call needs one small letter, other than p"),
    ("bob: x16x16x16x16,12", "line 3: this call is longer than the pattern"),
    ("bob: x14 at 12", "line 3: this call has to start at a change from 1 to 11"),
    ("bob: x14 at 0", "line 3: this call has to start at a change from 1 to 11"),
    ("calls: p\ncalls: s", "line 4: no call has been given the letter s"),
  )
  expect problem_in(bare_minor + lines) == problem
}

test "a mistake in a spliced file is refused with its line" {
  mixed = "line 5: this can't go with line 2: use pattern and calls, or method and leads"
  (lines, problem) = each(
    ("leads: P H", "line 5: no method has been given the letter H"),
    ("leads: PbW", "line 5: no method has been given the letter W"),
    ("leads: Ps", "line 5: no call of method P has been given the letter s"),
    ("single L: 1234\nleads: Ls Ps", "line 6: no call of method P has been given the letter s"),
    ("leads: P b", "line 5: expected a method's capital letter, but found b"),
    ("leads: Pbb", "line 5: expected a method's capital letter, but found b"),
    ("leads: (P)b", "line 5: expected a method's capital letter, but found b"),
    ("leads: P 2", "line 5: expected a lead after the number"),
    ("leads: ...", "line 5: the three dots need a lead before them, to give their method"),
    ("leads: P ...", "line 6: nothing can follow the three dots"),
    ("calls: 3H", mixed),
    ("pattern: x16,12", mixed),
    ("method L: x16,12", "line 5: line 3 has already given this"),
    ("bob L: 14\ncall b L: 16", "line 6: line 5 has already given this"),
    ("method: x", "line 5: a method needs one capital letter"),
    ("method Kent: x", "line 5: a method needs one capital letter"),
    ("bob l: 14", "line 5: a method needs one capital letter"),
    ("call p L: 14", "line 5: a call needs one small letter, other than p"),
    ("method K: x18", "line 5: 8 isn't a place on 6 bells"),
    ("bob Q: 14", "line 5: no method has been given the letter Q"),
    ("call e: 14 at 10", "line 5: this call has to start at a change from 1 to 8 of method L"),
    ("bob L: x16x16x16,12", "line 5: this call is longer than the pattern of method L"),
    ("single: 18\nsingle L: 12\nsingle P: 12", "line 5: 8 isn't a place on 6 bells"),
    (
      "single: 12 at 0\nsingle L: 12\nsingle P: 12",
      "line 5: this call has to start at a change from 1 on",
    ),
  )
  expect problem_in(spliced_minor + "{lines}\nleads: P") == problem
}

test "methods and leads need each other, and can't follow a pattern" {
  expect problem_in(spliced_minor) == "it needs a line such as leads: 5(P Lb)"
  expect problem_in("bells: 6\nbob: 14\nleads: P")
    == "line 3: no method has been given the letter P"
  expect problem_in("bells: 6\nleads: ...").starts_with("line 2: the three dots need a lead")
  expect problem_in(bare_minor + each("leads: P", "method P: x\nleads: P"))
    .starts_with("line 3: this can't go with line 2")
  expect problem_in(bare_minor + "bob P: 14") == "line 3: no method has been given the letter P"
}

test "a spare dot is refused with its line" {
  spare_dot = "a dot needs a change on each side, so is one missing?"
  pattern = each("5.1..1.5,125", "5.1. .1.5,125", ".1.5.1.5,125", "5.1.5.1.,125")
  expect problem_in("bells: 5\npattern: {pattern}") == "line 2: {spare_dot}"

  call = each("bob: 3..1", "single: .123", "call e: 3. at 2")
  expect problem_in("bells: 5\npattern: 3,1.5.1.5.1\n{call}") == "line 3: {spare_dot}"
}

test "a mistake in the pattern is found before one in a call, and that before a missing line" {
  expect problem_in("bells: 6\nbob: 18\npattern: x19\ncalls: z")
    == "line 3: 9 isn't a place on 6 bells"
  expect problem_in("bells: 6\nbob: 18\n" + each("pattern: x16x16x16,12\ncalls: z", ""))
    == "line 2: 8 isn't a place on 6 bells"
  expect problem_in("bells: 6\nbob: 14") == "it needs a line such as pattern: x18x18x18x18,12"
}

test "each line of calls is read whole, and then rung, before the next is read" {
  expect problem_in(minor + "calls: z 2(p") == "line 4: a ( isn't closed on this line"
  expect problem_in(minor + "calls: z\ncalls: 2(p") == "line 4: no call has been given the letter z"
}

test "a stray character is refused with its line, wherever it is" (seed: Int) {
  var rng = random.new(seed)
  plan = model.any_plan_of_kind(edit rng, is_spliced: each(false, true), most_bells: 12)
  if plan.ring() is none { return }

  lines = plan.text().lines().map(line => copy line)
  for index, line in lines {
    var damaged = copy lines
    stray = try rng.choice(["?", "!", "*", "&", "/", ";", "=", "[", "]", "é", "\u{a0}", ":"])
    damaged[index].insert(rng.below(line.size + 1), stray)
    text = damaged.join("\n")
    name = damaged[index].cut(':').0.trim()
    if damaged[index].ends_with(": ...\u{a0}") {
      expect touch_of(text) == plan.ring()
    } else if lines[index + 1..].find_where(later => later.starts_with("{name}:")) is some(between)
        and name.starts_with("call ") {
      // A colon has made a method's own call into the common one, which is then given twice.
      expect problem_in(text)
        == "line {index + between + 2}: line {index + 1} has already given this"
    } else {
      expect (text, problem_in(text).cut(':').0) == (text, "line {index + 1}")
    }
  }
}

test "a damaged file is read or refused, and never crashes" (at: u8, stray: Char, cut: Bool) {
  var chars = samples.grandsire.char_list()
  position = chars.size - 1 - Int(at) % 90
  if cut { _ = chars.remove(position) } else { chars[position] = stray }
  found = parse(chars.map(char => "{char}").join("")) catch _ { return }
  expect found.ring().rows.size == found.length + 1
}

// ## The limit

test "a composition can have two million changes, and no more" {
  expect parse(bare_minimus + "calls: 250000p").length == 2_000_000
  expect problem_in(bare_minimus + "calls: 250001p") == "line 3: {over_limit}"
}

test "a spliced composition has the same limit" {
  longest = spliced_minor + "leads: 100000(PL)\n"
  expect parse(longest).length == 2_000_000
  expect problem_in(longest + "leads: L") == "line 6: {over_limit}"
  expect problem_in(spliced_minor + "leads: 100000(100000(PL))") == "line 5: {over_limit}"
}

test "three dots and positions count toward the limit" {
  expect parse(bare_minimus + "calls: 249998p ...").length == 1_999_992
  expect problem_in(bare_minimus + "calls: 250000p\ncalls: ...") == "line 4: {over_limit}"
  expect parse(minor + "calls: 33333H").length == 1_999_980
  expect problem_in(minor + "calls: 33334H") == "line 4: {over_limit}"
}

test "only the changes that three dots leave are counted" {
  // They cut the first of these short, and add nothing to the second, which never comes round.
  expect parse("bells: 4\npattern: xx14.14\nbob: x at 2\ncalls: b\ncalls: ...", limit: 2).length
    == 2
  expect parse(minor + "calls: b ...", limit: 12).length == 12
}

test "a plain last lead may start within the limit and come round there" {
  // Rounds comes two changes into each lead of three, and the last lead ends past the limit.
  text = "bells: 2\npattern: x.x.12\ncalls: 666667p"
  expect parse(text + each(" ...", "\ncalls: ...")).length == 2_000_000
  expect problem_in(text) == "line 3: {over_limit}"
}

test "a runaway count is refused with its line" {
  calls = each("10000000p", "9999999999999H", "100000(100000(100000p))", "99999999999999999999p")
  expect problem_in(minor + "calls: {calls}") == "line 4: {over_limit}"
}

test "the line that passes the limit is named, even if a later one runs away" {
  expect parse(minor + "calls: 2b\ncalls: 9999p", limit: 23) fails Problem { line: some(4), .. }

  expect parse(bare_minor + "bob: 14 at 2\ncalls: 2b\ncalls: 9999p", limit: 23) fails Problem {
    line: some(4),
    ..,
  }
}

test "a course far longer than the limit isn't rung to its end" {
  // A lead moves the bells in cycles of 3, 4, 5, 7 and 11, so a course has 462 million changes.
  lead = "3THV.1478AJ" + "xx".repeat(50_000)
  text = "bells: 30\npattern: {lead}\nbob: 12\n"
  expect problem_in(text) == "line 2: {over_limit}"
  expect problem_in(text + "calls: p ...") == "line 4: {over_limit}"
  expect parse(text + "calls: b ...").length == 100_002
}

test "a file is refused for its length exactly when the model rings too many changes" (seed: Int) {
  var rng = random.new(seed)
  is_spliced = each(false, true)
  for _ in 0..5 {
    plan = model.any_plan_of_kind(edit rng, is_spliced, most_bells: 8)
    touch = plan.ring() else continue
    length = touch.orders.size - 1
    for limit in [rng.below(length), length - 1, length, length + 1] {
      expect_limit_as_modeled(plan, length, limit)
    }
  }
}
