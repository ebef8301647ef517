import ./composition { Call, Composition }
import ./ending

const ample = 1_000_000  // A limit that only a runaway count reaches.

fn pattern_of(text: Str, stage: Stage, bob_text: Str, single_text: Str) -> Repertoire {
  var pattern = Method { changes: notation.parse(text, stage) }
  for (letter, written) in [(Char('b'), bob_text), (Char('s'), single_text)] {
    changes = notation.parse(written, stage)
    pattern.calls[letter] = Call { start: pattern.changes.size - changes.size, changes }
  }

  Repertoire { stage, methods: [pattern] }
}

fn major_repertoire() -> Repertoire { pattern_of("x18x18x18x18,12", 8, "14", "1234") }
fn grandsire_repertoire() -> Repertoire { pattern_of("3,1.5.1.5.1", 5, "3.1", "3.123") }

fn called(take pattern: Repertoire, lines: Str) -> Composition {
  var calling = Calling.new(pattern, ample)
  for line in lines.lines() { calling.add(line) }
  ending.finish(calling, "")
}

// The letters of the leads, or else the mistake.
fn leads_of(lines: Str) -> Text {
  found = called(major_repertoire(), lines) catch e {
    return match e {
      Mistake(mistake) => mistake.message
      TooLong(_) => "too long"
    }
  }

  found.leads.map(lead => "{lead.call}").join("")
}

test "letters are leads, and counts and brackets repeat them" {
  expect leads_of(each("p p b s", "ppbs", "2p b\ns")) == "ppbs"
  expect leads_of("2(p 2(b s)) 3p") == "pbsbspbsbsppp"
  expect called(major_repertoire(), "3p").length == 48
}

test "a position waits for the tenor" {
  expect leads_of("W") == "b"
  expect leads_of("B") == "pppb"
  expect leads_of("M") == "pppppb"
  expect leads_of(each("W H", "W\nH", "WH")) == "bpppppb"
  expect leads_of("2sH") == "pppppps".repeat(2)
  expect leads_of("pH") == "ppppppp"
}

test "the tenor ends a call in the place that its position names" {
  (position, place) = each(("I", 1), ("B", 2), ("F", 3), ("V", 4), ("M", 5), ("W", 6), ("H", 7))
  rows = called(major_repertoire(), "b s p {position}").ring().rows
  expect rows[rows.size - 1].place_of(7) == place
}

test "three dots ring on until rounds, even partway through a lead" {
  expect leads_of("...") == "ppppppp"
  expect leads_of("3W ...") == "b" + "ppppppb".repeat(2) + "pppppp"
  expect leads_of("3H ...") == leads_of("3H")
  expect called(grandsire_repertoire(), "...").length == 30

  // A single leaves the course that has rounds one change before its end.
  snap = called(pattern_of("x14x14,12", 4, "14", "1234"), "s ...")
  expect snap.ring().rows[snap.length].is_rounds() and snap.length % 8 != 0
}

test "three dots add nothing if rounds would never come" { expect leads_of("W ...") == "b" }

test "a mistake is refused with its reason" {
  expect leads_of("p z") == "no call has been given the letter z"
  expect leads_of("Q") == "Q isn't a calling position: use I, B, F, V, M, W or H"
  expect leads_of(each("... p", "...\np")) == "nothing can follow the three dots"
  expect leads_of("p)") == "a ) has no ( before it"
  expect leads_of("2(p") == "a ( isn't closed on this line"
  expect leads_of("9()") == "there's no call between ( and )"
  expect leads_of("p 2") == "expected a call after the number"
  expect leads_of("2(p 2(b s)) 3 p") == "a count can't have a space after it"
  expect leads_of("p, b") == "expected a call, but found ,"
  expect leads_of("0p") == "a call can't be made 0 times"
  expect leads_of("99999999999999999999p") == "too long"
  expect leads_of("999999999999999(pb)") == "too long"
}

test "a position that the tenor never reaches is refused" {
  covered = pattern_of("56.16.56.16.56,1256", 6, "1456", "123456")
  expect called(covered, "W") fails Mistake { message: "b never puts the tenor at W from here" }
}
