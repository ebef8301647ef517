// Reads a file or some calls, and sums up what's rung, for other modules' tests.
import ./calling { Calling }
import ./composition { Call, Composition, Method, Repertoire, TooLong }
import ./ending
import ./model { Plan, Touch }
import ./notation { Mistake }
import ./row { Stage }
import ./source
import ./truth { Truth }

const ample = 1_000_000  // A limit that only a runaway count reaches.

// How many changes it has, whether it comes round, and how many rows repeat.
pub fn outcome(text: Str) -> (Size, Bool, Size) {
  found = Truth.new(source.parse(text).ring())
  (found.last(), found.comes_round(), found.repeats.size)
}

// How many changes it has, and its last row.
pub fn end_of(text: Str) -> (Size, Text) {
  written = source.parse(text)
  (written.length, "{written.ring().rows[written.length]}")
}

pub fn problem_in(text: Str) -> Text {
  _ = source.parse(text) catch problem { return "{problem}" }
  ""
}

// Each lead's method and call, as in "Pp Lb".
pub fn leads_in(text: Str) -> Text {
  written = source.parse(text)
  letters = written.repertoire.methods.filter_map(method => method.letter)
  written.leads.map(lead => "{letters[lead.method]}{lead.call}").join(" ")
}

// What the program rings for this file, or none if it can't reach one of the positions.
pub fn touch_of(text: Str) -> Touch? {
  written = source.parse(text) catch problem {
    expect problem.message.contains(" never puts the tenor at ")
    return none
  }

  Touch {
    orders: written.ring().rows.map(each => "{each}".char_list()),
    leads: written.leads.map(lead => lead.call),
    methods: written.leads.map(lead => written.repertoire.methods[lead.method].letter),
    starts: written.edges[..written.leads.size],
  }
}

// The file's text is there so that a failure shows it.
pub fn expect_as_modeled(plan: Plan) {
  text = plan.text()
  expect (text, touch_of(text)) == (text, plan.ring())
}

pub fn pattern_of(text: Str, stage: Stage, bob_text: Str, single_text: Str) -> Repertoire {
  var pattern = Method { changes: notation.parse(text, stage) }
  for (letter, written) in [(Char('b'), bob_text), (Char('s'), single_text)] {
    changes = notation.parse(written, stage)
    pattern.calls[letter] = Call { start: pattern.changes.size - changes.size, changes }
  }

  Repertoire { stage, methods: [pattern] }
}

pub fn major_repertoire() -> Repertoire { pattern_of("x18x18x18x18,12", 8, "14", "1234") }

pub fn called(take pattern: Repertoire, lines: Str) -> Composition {
  var calling = Calling.new(pattern, ample)
  for line in lines.lines() { calling.add(line) }
  ending.finish(calling, "")
}

// The letters of the leads that these calls give in Plain Bob Major, or else the mistake.
pub fn leads_of(lines: Str) -> Text {
  found = called(major_repertoire(), lines) catch e {
    return match e {
      Mistake(mistake) => mistake.message
      TooLong(_) => "too long"
    }
  }

  found.leads.map(lead => "{lead.call}").join("")
}
