// Turns a conductor's list of calls, such as "5(2M 2W 3H)", "p p b s ..." or "5(P Lb)", into a
// method and a call for each lead.
import ./call_notation { Step }
import ./composition {
  Composition, Lead, Method, Repertoire, TooLong, lead_at, nth_lead, place_at, plain, start_of,
}
import ./notation { Mistake }
import ./row { Bell, Row, Stage }

// The place that each calling position stands for: In, Before, Fourths, Fifths, Middle, Wrong and
// Home. Middle and Wrong change places on an odd number of bells.
table place_named(position: Char, stage: Stage) -> Int? {
  'I' | _ => 1
  'B' | _ => 2
  'F' | _ => 3
  'V' | _ => 4
  'M' | _ => if stage % 2 == 0 { stage - 3 } else { stage - 2 }
  'W' | _ => if stage % 2 == 0 { stage - 2 } else { stage - 3 }
  'H' | _ => stage - 1
  _   | _ => none
}

pub type Calling {
  repertoire: Repertoire,
  limit: Size,  // The most changes that there may be.
  tenor_place: Bell,
  leads: List<Lead> = [],
  pub readonly listed_changes: Size = 0,
  rings_on: Bool = false,  // The calls ended with "...".
}
  claim every lead in @leads { lead.method < @repertoire.methods.size }
  claim @listed_changes == start_of(@repertoire, @leads, @leads.size)
  claim @tenor_place == tenor_at_end(@repertoire, @leads)

// Where the tenor is once these leads have been rung.
spec fn tenor_at_end(repertoire: Repertoire, leads: [Lead]) -> Int {
  place_at(repertoire, leads, repertoire.stage - 1, start_of(repertoire, leads, leads.size))
}

spec fn is_rounds_at(repertoire: Repertoire, leads: [Lead], at: Int) -> Bool {
  every bell in 0..repertoire.stage { place_at(repertoire, leads, bell, at) == bell }
}

// The ringing may end at row `at`: all of these leads have begun, and so has the last one's call.
spec fn may_end_at(repertoire: Repertoire, leads: [Lead], at: Int) -> Bool {
  if leads.last() is some(lead)
      and repertoire.methods.get(lead.method) is some(method)
      and method.calls.get(lead.call) is some(call) {
    return at > start_of(repertoire, leads, leads.size - 1) + call.start
  }

  at > start_of(repertoire, leads, leads.size - 1)
}

// What's rung if there's no list of calls.
pub fn plain_course(take repertoire: Repertoire, title: Str, limit: Size) -> Composition {
  require repertoire.methods.size == 1

  // Rule 5: it's whole plain leads, up to the first one that ends in rounds.
  spec size = (old repertoire).methods[0].changes.size
  claim if succeeds { identical(result.repertoire, old repertoire) }
  claim if succeeds {
    result.leads.size > 0 and every lead in result.leads { lead == Lead { method: 0, call: plain } }
  }

  claim if succeeds { result.length == result.leads.size * size }
  claim if succeeds {
    every done in 1..=result.leads.size {
      is_rounds_at(old repertoire, result.leads, done * size) == (done == result.leads.size)
    }
  }

  // Rule 7: it's refused exactly when that lead would end past the limit.
  claim if succeeds { result.length <= limit }
  claim if fails {
    every done in 1..=limit / size { not is_rounds_at(old repertoire, [], done * size) }
  }

  method = repertoire.methods[0]
  lead_size = method.changes.size
  var current = row.rounds(repertoire.stage), leads = List<Lead>()
  loop {
    invariant current.bells.size == repertoire.stage
    invariant every bell in 0..repertoire.stage {
      current.bells.get(place_at(repertoire, [], bell, leads.size * size)) == bell
    }

    invariant every lead in leads { lead == Lead {} }
    invariant every done in 1..=leads.size { not is_rounds_at(repertoire, [], done * size) }

    if leads.size >= limit / lead_size { fail TooLong {} }
    for offset in 0..lead_size {
      invariant current.bells.size == repertoire.stage
      invariant every bell in 0..repertoire.stage {
        current.bells.get(place_at(repertoire, [], bell, leads.size * size + offset)) == bell
      }

      proof composition.start_of_added(repertoire, [], leads.size)
      proof composition.place_in_lead(repertoire, [], leads.size, offset)
      current = current.after(method.change(plain, offset))
    }

    leads.push(Lead {})
    prove current.is_rounds() == is_rounds_at(repertoire, [], leads.size * size)
    if current.is_rounds() { break }
  }

  length = leads.size * lead_size
  proof writing_out(repertoire, [], leads)
  Composition.new(title, repertoire, leads, length)
}

// Adding the plain leads that would follow a list doesn't alter what's rung.
proof fn writing_out(repertoire: Repertoire, listed: [Lead], all: [Lead]) {
  require all.size > listed.size, every index, lead in all { lead == nth_lead(listed, index) }

  spec size = composition.size_of(repertoire, nth_lead(listed, listed.size))
  spec end = start_of(repertoire, listed, listed.size) + (all.size - listed.size) * size
  claim start_of(repertoire, all, all.size) == end
  claim start_of(repertoire, all, all.size - 1) == end - size
  claim every at in 0..=end {
    is_rounds_at(repertoire, all, at) == is_rounds_at(repertoire, listed, at)
  } by {
    composition.same_places(repertoire, all, listed, all.size, at)
  }

  composition.start_of_added(repertoire, listed, all.size - listed.size)
}

pub fn Calling.new(take repertoire: Repertoire, limit: Size) -> Calling {
  tenor_place = repertoire.stage - 1
  Calling { repertoire, limit, tenor_place }
}

// Adds a line of calls to those before it.
pub fn Calling.add(edit self, line: Str) {
  // Rule 5: it rings on only if the conductor asked for that, and earlier lines' leads are kept.
  claim if succeeds { @rings_on == line.contains("...") }
  claim identical(@repertoire, old @repertoire) and @limit == old @limit
  claim if succeeds {
    @leads.size >= (old @leads).size and @leads[..(old @leads).size] == old @leads
  }

  (calls, after_dots) = line.cut_text("...")
  if @rings_on or (after_dots is some(rest) and not rest.is_blank()) {
    fail Mistake { message: "nothing can follow the three dots" }
  }

  for step in call_notation.parse(calls, @limit, @repertoire.is_spliced()) {
    @take_step(step)
    if @earliest_end() > @limit { fail TooLong {} }
  }

  if after_dots is not none and @leads.is_empty() and @repertoire.is_spliced() {
    fail Mistake { message: "the three dots need a lead before them, to give their method" }
  }

  @rings_on = after_dots is not none
}

pub fn Calling.finish(take self, title: Str) -> Composition {
  // Rule 5: the listed leads are rung, and any that are added are plain, in the last one's method.
  spec listed = (old @leads).size
  claim if succeeds { identical(result.repertoire, old @repertoire) }
  claim if succeeds {
    result.leads.size >= listed and result.leads[..listed] == old @leads
  }

  claim if succeeds {
    every lead in listed..result.leads.size { result.leads[lead] == nth_lead(old @leads, listed) }
  }

  // Rule 5: only three dots alter the length, to the first rounds that loses no lead and no call.
  claim if succeeds {
    result.length == old @listed_changes
      or (old @rings_on
        and may_end_at(old @repertoire, old @leads, result.length)
        and is_rounds_at(old @repertoire, result.leads, result.length))
  }

  claim if succeeds and old @rings_on {
    every at in 0..result.length {
      not (may_end_at(old @repertoire, old @leads, at)
        and is_rounds_at(old @repertoire, old @leads, at))
    }
  }

  // Rule 7: it's never longer than the limit, and isn't refused if it would end within it.
  claim if succeeds { result.length <= old @limit }
  claim if fails and not old @rings_on { old @listed_changes > old @limit }
  claim if fails and old @rings_on {
    every at in 0..=old @limit {
      not (may_end_at(old @repertoire, old @leads, at)
        and is_rounds_at(old @repertoire, old @leads, at))
    }
  }

  rounds_at = if @rings_on { @next_rounds() } else { none }
  length = rounds_at else @listed_changes
  if length > @limit { fail TooLong {} }

  if length > @listed_changes {
    added = lead_at(@leads, @leads.size)
    lead_size = @repertoire.methods[added.method].changes.size
    @leads.grow_by((length - @listed_changes).ceil_div(lead_size), added)
    proof writing_out(@repertoire, old @leads, @leads)
  }

  Composition.new(title, @repertoire, @leads, length)
}

fn Calling.take_step(edit self, step: Step) {
  // Rule 5: a step adds its own lead, and before that only plain ones, to wait for its position.
  spec before = (old @leads).size
  claim identical(@repertoire, old @repertoire)
  claim if succeeds {
    @leads.size > before
      and @leads[..before] == old @leads
      and @leads[@leads.size - 1].call == step.letter
      and every lead in before..@leads.size - 1 { @leads[lead] == nth_lead(@leads, @leads.size) }
  }

  claim if succeeds {
    @repertoire.methods[@leads[@leads.size - 1].method].letter == step.method
  }

  // The call leaves the tenor at that position, and wouldn't have in any earlier lead.
  claim if succeeds {
    match step.position {
      none => @leads.size == before + 1
      some(position) => place_named(position, @repertoire.stage) is some(place)
        and tenor_at_end(@repertoire, @leads) == place
        and every lead in before..@leads.size - 1 {
          tenor_at_end(@repertoire, @leads[..lead] + [@leads[@leads.size - 1]]) != place
        }
    }
  }

  called = lead_for(@repertoire, step)
  if step.position is some(position) {
    place = place_named(position, @repertoire.stage) else fail Mistake {
      message: "{position} isn't a calling position: use I, B, F, V, M, W or H",
    }

    start = @tenor_place
    while @tenor_after(called) != place {
      @add_lead(Lead { ..called, call: plain })
      if @tenor_place == start {
        fail Mistake { message: "{step.letter} never puts the tenor at {position} from here" }
      }
    }
  }

  @add_lead(called)
}

fn lead_for(repertoire: Repertoire, step: Step) -> Lead {
  // Rule 5: a call that its method lacks is never rung as a plain lead.
  claim if succeeds {
    repertoire.methods.get(result.method) is some(method)
      and method.letter == step.method
      and result.call == step.letter
      and (step.letter == plain or method.calls.has(step.letter))
  }

  index = method_index(repertoire.methods, step.method)
  if step.letter != plain and not repertoire.methods[index].calls.has(step.letter) {
    owner = if step.method is some(letter) { " of method {letter}" } else { "" }
    fail Mistake { message: "no call{owner} has been given the letter {step.letter}" }
  }

  Lead { method: index, call: step.letter }
}

// With no letter, it finds the pattern.
pub fn method_index(methods: [Method], letter: Char?) -> Size {
  if methods.find_where(method => method.letter == letter) is some(index) { return index }

  missing = letter else panic("a file that isn't spliced has a pattern")
  fail Mistake { message: "no method has been given the letter {missing}" }
}

fn Calling.add_lead(edit self, lead: Lead) {
  @tenor_place = @tenor_after(lead)
  @listed_changes += @repertoire.methods[lead.method].changes.size
  @leads.push(lead)
}

fn Calling.tenor_after(self, lead: Lead) -> Bell {
  claim result == tenor_at_end(@repertoire, @leads + [lead])

  proof composition.same_leads(@repertoire, @leads, @leads + [lead], @leads.size)
  method = @repertoire.methods[lead.method]
  var place = @tenor_place
  for offset in 0..method.changes.size {
    invariant place
      == place_at(@repertoire, @leads + [lead], @repertoire.stage - 1, @listed_changes + offset)

    proof composition.place_in_lead(@repertoire, @leads + [lead], @leads.size, offset)
    place = method.change(lead.call, offset).moves(place)
  }

  place
}

// The first row at which three dots could end the ringing without losing a lead or a call.
fn Calling.earliest_end(self) -> Size {
  lead = @leads.last() else return 0
  method = @repertoire.methods[lead.method]
  before_call = method.calls.get(lead.call)?.start else 0
  @listed_changes - method.changes.size + before_call + 1
}

// The first row that's rounds, once the last lead and its call have begun, if plain leads ever
// reach it. It fails if the ringing passes the limit first.
fn Calling.next_rounds(self) -> Size? {
  claim if succeeds and result is some(at) {
    may_end_at(@repertoire, @leads, at) and is_rounds_at(@repertoire, @leads, at)
  }

  claim if succeeds {
    every at in 0..(result else @listed_changes) {
      not (may_end_at(@repertoire, @leads, at) and is_rounds_at(@repertoire, @leads, at))
    }
  }

  claim if fails {
    every at in 0..=@limit {
      not (may_end_at(@repertoire, @leads, at) and is_rounds_at(@repertoire, @leads, at))
    }
  }

  earliest = @earliest_end()
  var current = row.rounds(@repertoire.stage), at = 0, index = 0, offset = 0
  loop {
    invariant index >= 0 and at == start_of(@repertoire, @leads, index) + offset
    invariant 0 <= offset < composition.size_of(@repertoire, nth_lead(@leads, index))
    invariant at >= 0 and current.bells.size == @repertoire.stage
    invariant every bell in 0..@repertoire.stage {
      current.bells.get(place_at(@repertoire, @leads, bell, at)) == bell
    }

    invariant every k in 0..=at {
      not (may_end_at(@repertoire, @leads, k) and is_rounds_at(@repertoire, @leads, k))
    }

    if at >= @limit { fail TooLong {} }
    proof composition.place_in_lead(@repertoire, @leads, index, offset)
    lead = lead_at(@leads, index)
    method = @repertoire.methods[lead.method]
    current = current.after(method.change(lead.call, offset))
    at += 1
    offset += 1
    if offset == method.changes.size { (index, offset) = (index + 1, 0) }
    prove every bell in 0..@repertoire.stage {
      current.bells.get(place_at(@repertoire, @leads, bell, at)) == bell
    }

    prove current.is_rounds() == is_rounds_at(@repertoire, @leads, at)
    if at >= earliest and current.is_rounds() { return at }
    if at == @listed_changes and not reaches_rounds(method, current) { return none }
  }
}

// Whether plain leads from `start` ever come to rounds. It doesn't ring them, since a course can be
// thousands of times as long as the limit.
fn reaches_rounds(method: Method, start: Row) -> Bool {
  stage = start.bells.size
  var lead_end = row.rounds(stage)
  for change in method.changes { lead_end = lead_end.after(change) }

  // Each bell's place, at the start of each lead of the course.
  var lead_starts = Set<List<Bell>>()
  var places = List.filled_by(stage, bell => start.place_of(bell))
  while lead_starts.add(places) { places = places.map(place => lead_end.place_of(place)) }

  // A row of the lead from rounds lists the places that its bells started in. So the same row of
  // another lead is rounds if that lead starts with the bells in those places.
  var current = row.rounds(stage)
  for change in method.changes {
    current = current.after(change)
    if lead_starts.has(current.bells) { return true }
  }

  false
}
