import ./model { Item, Plan }
import ./readings {
  called, end_of, expect_as_modeled, leads_of, major_repertoire, outcome, pattern_of,
}
import ./samples { minor, plain_bob_major }
import ./score { Score }
import ./source

// ## Waiting for a position

test "a position waits for the tenor" {
  expect leads_of("W") == "b"
  expect leads_of("B") == "pppb"
  expect leads_of("M") == "pppppb"
  expect leads_of(each("W H", "W\nH", "WH")) == "bpppppb"
  expect leads_of("2sH") == "pppppps".repeat(2)
  expect leads_of("pH") == "ppppppp"
}

test "pH rings plain leads until the tenor is home, and makes no call" {
  expect outcome(minor + "calls: ppH") == (60, true, 0)
  (calls, count, length, last) =
    each(("ppH", 0, 60, "123456"), ("p p H", 1, 60, "142356"), ("pW", 0, 12, "135264"))
  text = minor + "calls: {calls}"
  expect end_of(text) == (length, last) and Score.new(source.parse(text)).call_rows.size == count
}

// ## Which place each position names

test "the tenor ends a call in the place that its position names" {
  (position, place) = each(("I", 1), ("B", 2), ("F", 3), ("V", 4), ("M", 5), ("W", 6), ("H", 7))
  rows = called(major_repertoire(), "b s p {position}").ring().rows
  expect rows[rows.size - 1].place_of(7) == place
}

test "each position is in its own place, on any number of bells" {
  // Each lead is two changes of plain hunt, which bring the tenor to every place in turn.
  (stage, position) = (each(2..=33), each("IBFVMWH".char_list()))
  hunt: List<model.Places> = if stage % 2 == 0 { [[], [1, stage]] } else { [[stage], [1]] }
  plan = Plan {
    stage,
    pattern: hunt,
    calls: [model.Call { letter: 'b', at: 2, changes: [hunt[1]] }],
    lines: [[Item.position('b', position)]],
  }

  expect_as_modeled(plan)
  if stage >= 5 { expect plan.ring() is not none }
}

// This is what ringers mean by the names, so it doesn't rely on the model or on README.md.
test "a course of Plain Bob has the Wrong first, and ends with the Middle and the Home" {
  stage = each(7..=33)  // On fewer bells, a bob moves the tenor away from one of them.
  back = row.symbol(stage - 1)
  half_lead = if stage % 2 == 0 {
    "x1{back}".repeat(stage / 2)
  } else {
    "{back}.1.".repeat(stage / 2) + "{back}"
  }

  plain_bob = "bells: {stage}\npattern: {half_lead},12\nbob: 14\nsingle: 1234\n"
  call = each("", "s")
  leads = ["W", "M", "H"].map(at => source.parse(plain_bob + "calls: {call}{at}").leads.size)
  expect leads == [1, stage - 2, stage - 1]
}

test "Wrong comes before Middle in Triples" {
  triples = "bells: 7\npattern: 7.1.7.1.7.1.7,127\nbob: 147\n"
  expect outcome(triples + "calls: 5(W M H)") == (420, true, 0)
  calls = Score.new(source.parse(triples + "calls: 5(W M H)")).call_rows
  expect calls.size == 15 and calls[..3] == [14, 70, 84]
  expect outcome(triples + "calls: 5(M W H)") == (840, false, 505)
  expect end_of(triples + "calls: 5(M W H)") == (840, "1654327")
}

test "a Wrong and a Middle end at their known rows in Caters and in Major" {
  caters = "bells: 9\npattern: 9.1.9.1.9.1.9.1.9,129\nbob: 149\n"
  expect end_of(plain_bob_major + "calls: W") == (16, "12357486")
  expect end_of(plain_bob_major + "calls: M") == (96, "16423857")
  expect end_of(caters + "calls: W") == (18, "123574968")
  expect end_of(caters + "calls: M") == (126, "164238597")
}

test "in Doubles, a Middle is Fourths and a Wrong is Before" {
  doubles = "bells: 5\npattern: 5.1.5.1.5,125\nbob: 145\n"
  expect end_of(doubles + "calls: " + each("F", "M")) == (10, "12354")
  expect end_of(doubles + "calls: " + each("B", "W")) == (20, "13542")
  expect outcome(doubles + "calls: 3H") == (120, true, 0)
}

// ## Mistakes

test "a mistake is refused with its reason" {
  expect leads_of("p z") == "no call has been given the letter z"
  expect leads_of("Q") == "Q isn't a calling position: use I, B, F, V, M, W or H"
  expect leads_of(each("... p", "...\np")) == "nothing can follow the three dots"
  expect leads_of("p)") == "a ) has no ( before it"
  expect leads_of("2(p") == "a ( isn't closed on this line"
  expect leads_of("9()") == "there's no call between ( and )"
  expect leads_of("p 2") == "expected a call after the number"
  expect leads_of("2(p 2(b s)) 3 p") == "a count can't have a space after it"
  expect leads_of("p, b") == "expected a call, but found ,"
  expect leads_of("0p") == "a call can't be made 0 times"
  expect leads_of("99999999999999999999p") == "too long"
  expect leads_of("999999999999999(pb)") == "too long"
}

test "a position that the tenor never reaches is refused" {
  covered = pattern_of("56.16.56.16.56,1256", 6, "1456", "123456")
  expect called(covered, "W") fails Mistake { message: "b never puts the tenor at W from here" }
}
