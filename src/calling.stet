// Turns a conductor's list of calls, such as "5(2M 2W 3H)", "p p b s ..." or "5(P Lb)", into a
// method and a call for each lead. src/ending.stet then decides where the ringing ends.
import ./call_notation { Step }
import ./composition { Lead, Method, Repertoire, TooLong, nth_lead, place_at, plain, start_of }
import ./notation { Mistake }
import ./row { Bell, Stage }

// The place that each calling position stands for: In, Before, Fourths, Fifths, Middle, Wrong and
// Home. Middle and Wrong change places on an odd number of bells.
table place_named(position: Char, stage: Stage) -> Int? {
  'I' | _ => 1
  'B' | _ => 2
  'F' | _ => 3
  'V' | _ => 4
  'M' | _ => if stage % 2 == 0 { stage - 3 } else { stage - 2 }
  'W' | _ => if stage % 2 == 0 { stage - 2 } else { stage - 3 }
  'H' | _ => stage - 1
  _   | _ => none
}

// Where the tenor is once these leads have been rung.
spec fn tenor_at_end(repertoire: Repertoire, leads: [Lead]) -> Int {
  place_at(repertoire, leads, repertoire.stage - 1, start_of(repertoire, leads, leads.size))
}

// The leads that have been listed so far.
pub type Calling {
  pub readonly repertoire: Repertoire,
  pub readonly limit: Size,  // The most changes that there may be.
  tenor_place: Bell,
  pub readonly leads: List<Lead> = [],
  pub readonly listed_changes: Size = 0,
  pub readonly rings_on: Bool = false,  // The calls ended with "...".
}
  claim every lead in @leads { lead.method < @repertoire.methods.size }
  claim @listed_changes == start_of(@repertoire, @leads, @leads.size)
  claim @tenor_place == tenor_at_end(@repertoire, @leads)

pub fn Calling.new(take repertoire: Repertoire, limit: Size) -> Calling {
  tenor_place = repertoire.stage - 1
  Calling { repertoire, limit, tenor_place }
}

// Adds a line of calls to those before it.
pub fn Calling.add(edit self, line: Str) {
  // Rule 5: it rings on only if the conductor asked for that, and earlier lines' leads are kept.
  claim if succeeds { @rings_on == line.contains("...") }
  claim identical(@repertoire, old @repertoire) and @limit == old @limit
  claim if succeeds {
    @leads.size >= (old @leads).size and @leads[..(old @leads).size] == old @leads
  }

  (calls, after_dots) = line.cut_text("...")
  if @rings_on or (after_dots is some(rest) and not rest.is_blank()) {
    fail Mistake { message: "nothing can follow the three dots" }
  }

  for step in call_notation.parse(calls, @repertoire.kind, @limit) {
    @take_step(step)
    if @earliest_end() > @limit { fail TooLong {} }
  }

  if after_dots is not none and @leads.is_empty() and @repertoire.kind is :spliced {
    fail Mistake { message: "the three dots need a lead before them, to give their method" }
  }

  @rings_on = after_dots is not none
}

fn Calling.take_step(edit self, step: Step) {
  // Rule 5: a step adds its own lead, and before that only plain ones, to wait for its position.
  spec before = (old @leads).size
  claim identical(@repertoire, old @repertoire)
  claim if succeeds {
    @leads.size > before
      and @leads[..before] == old @leads
      and @leads[@leads.size - 1].call == step.letter
      and every lead in before..@leads.size - 1 { @leads[lead] == nth_lead(@leads, @leads.size) }
  }

  claim if succeeds {
    @repertoire.methods[@leads[@leads.size - 1].method].letter == step.method
  }

  // The call leaves the tenor at that position, and wouldn't have in any earlier lead.
  claim if succeeds {
    match step.position {
      none => @leads.size == before + 1
      some(position) => place_named(position, @repertoire.stage) is some(place)
        and tenor_at_end(@repertoire, @leads) == place
        and every lead in before..@leads.size - 1 {
          tenor_at_end(@repertoire, @leads[..lead] + [@leads[@leads.size - 1]]) != place
        }
    }
  }

  called = lead_for(@repertoire, step)
  if step.position is some(position) {
    place = place_named(position, @repertoire.stage) else fail Mistake {
      message: "{position} isn't a calling position: use I, B, F, V, M, W or H",
    }

    start = @tenor_place
    while @tenor_after(called) != place {
      @add_lead(Lead { ..called, call: plain })
      if @tenor_place == start {
        fail Mistake { message: "{step.letter} never puts the tenor at {position} from here" }
      }
    }
  }

  @add_lead(called)
}

fn Calling.add_lead(edit self, lead: Lead) {
  @tenor_place = @tenor_after(lead)
  @listed_changes += @repertoire.methods[lead.method].changes.size
  @leads.push(lead)
}

fn Calling.tenor_after(self, lead: Lead) -> Bell {
  claim result == tenor_at_end(@repertoire, @leads + [lead])

  proof composition.same_leads(@repertoire, @leads, @leads + [lead], @leads.size)
  method = @repertoire.methods[lead.method]
  var place = @tenor_place
  for offset in 0..method.changes.size {
    invariant place
      == place_at(@repertoire, @leads + [lead], @repertoire.stage - 1, @listed_changes + offset)

    proof composition.place_in_lead(@repertoire, @leads + [lead], @leads.size, offset)
    place = method.change(lead.call, offset).moves(place)
  }

  place
}

// The first row at which three dots could end the ringing without losing a lead or a call.
pub fn Calling.earliest_end(self) -> Size {
  lead = @leads.last() else return 0
  method = @repertoire.methods[lead.method]
  before_call = method.calls.get(lead.call)?.start else 0
  @listed_changes - method.changes.size + before_call + 1
}

fn lead_for(repertoire: Repertoire, step: Step) -> Lead {
  // Rule 5: a call that its method lacks is never rung as a plain lead.
  claim if succeeds {
    repertoire.methods.get(result.method) is some(method)
      and method.letter == step.method
      and result.call == step.letter
      and (step.letter == plain or method.calls.has(step.letter))
  }

  index = method_index(repertoire.methods, step.method)
  method = repertoire.methods[index]
  if step.letter != plain and not method.calls.has(step.letter) {
    fail Mistake { message: "no call{method.as_owner()} has been given the letter {step.letter}" }
  }

  Lead { method: index, call: step.letter }
}

// With no letter, it finds the pattern. Only the steps of an unspliced file lack a letter, and such
// a file is refused before its calls are read if it has no pattern.
pub fn method_index(methods: [Method], letter: Char?) -> Size {
  if methods.find_where(method => method.letter == letter) is some(index) { return index }

  missing = letter else panic("a file that isn't spliced has a pattern")
  fail Mistake { message: "no method has been given the letter {missing}" }
}
