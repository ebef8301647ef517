import ./model { Item, Plan }
import ./readings { called, end_of, expect_as_modeled, leads_in, leads_of, outcome, pattern_of }
import ./samples { bare_minor, spliced_doubles, spliced_minor, spliced_with_cambridge }
import ./score { Score }
import ./source

// ## The plain course

test "with no calls it's the plain course" {
  expect outcome(bare_minor) == (60, true, 0) and source.parse(bare_minor).title == "Untitled"
}

test "the plain course goes on past rounds in the middle of a lead" {
  // Plain Bob Minimus with a lead of 16 changes, of which the first 8 are plain hunt.
  expect outcome("bells: 4\npattern: x14x14x14x14,12") == (48, true, 24)
}

// ## Three dots

test "three dots ring on until rounds, even partway through a lead" {
  expect leads_of("...") == "ppppppp"
  expect leads_of("3W ...") == "b" + "ppppppb".repeat(2) + "pppppp"
  expect leads_of("3H ...") == leads_of("3H")
  expect called(pattern_of("3,1.5.1.5.1", 5, "3.1", "3.123"), "...").length == 30

  // A single leaves the course that has rounds one change before its end.
  snap = called(pattern_of("x14x14,12", 4, "14", "1234"), "s ...")
  expect snap.ring().rows[snap.length].is_rounds() and snap.length % 8 != 0
}

test "three dots add nothing if rounds would never come" { expect leads_of("W ...") == "b" }

test "three dots cut the last lead short only once its call has begun" {
  // Rounds comes up at row 2 in a plain lead.
  stumble = "bells: 4\npattern: xx14.14\ncalls: b ...\n"
  expect source.parse(stumble + "bob: x at 2").length == 2
  expect source.parse(stumble + "bob: 14 at 3").length == 4
}

test "three dots end at rounds in a plain last lead, but not before it" {
  // No plain lead of this Grandsire course ends in rounds.
  with_bob = "bells: 5\npattern: 3,1.5.1.5.1\nbob: 3.1\n"
  expect outcome(with_bob + "calls: " + each("p b p ...", "p b p p ...")) == (39, true, 0)
  expect outcome(bare_minor + "calls: 6p ...") == (120, true, 60)
}

test "three dots match the model for every short touch on three bells" {
  changes: List<model.Places> = [[1], [3], [1, 2, 3]]
  for pattern in changes.flat_map(a => changes.flat_map(b => changes.map(c => [a, b, c]))) {
    for (at, call) in [1, 2, 3].flat_map(at => changes.map(call => (at, call))) {
      for leads in ["", "p", "b", "pp", "pb", "bp", "bb"] {
        expect_as_modeled(Plan {
          stage: 3,
          pattern,
          calls: [model.Call { letter: 'b', at, changes: [call] }],
          lines: leads.char_list().map(letter => [Item.lead(letter)]),
          rings_on: true,
        })
      }
    }
  }
}

test "a no-break space after three dots is only a space" {
  expect outcome(bare_minor + "calls: p ...\u{a0}") == (60, true, 0)
}

// ## Three dots in spliced

test "three dots ring on in the last listed lead's method" {
  expect leads_in(spliced_minor + each("leads: P L ...", "leads: PL\nleads: ...")) == "Pp Lp Lp Lp"
  expect outcome(spliced_doubles + "leads: P P Gb ...") == (29, true, 0)
}

test "three dots end a spliced touch partway through a plain last lead" {
  text = spliced_with_cambridge + "leads: Pb C Ls C ..."
  expect outcome(text) == (46, true, 0) and Score.new(source.parse(text)).call_rows.size == 2
}

test "a last lead is rung past rounds without the dots, or if its call is still to come" {
  (leads, repeats, last) = each(("Pb C Ls C", 5, "164532"), ("Pb C Ls Cb ...", 4, "156432"))
  text = spliced_with_cambridge + "leads: {leads}"
  expect outcome(text) == (68, false, repeats) and end_of(text) == (68, last)
}
