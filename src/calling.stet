// Turns a conductor's list of calls, such as "5(2M 2W 3H)" or "p p b s ...", into a letter for each
// lead.
import scan
import ./composition { Composition, Method, place_at, plain }
import ./notation { Mistake }
import ./row { Bell, Row, Stage }

// The call that's made at a position that has no letter before it.
pub const bob: Char = 'b'

const digits = ascii_set("0123456789")

// The composition would have more changes than its limit.
pub data TooLong {}

// A lead with this letter. If there's a position, plain leads come first, until that lead would
// leave the tenor there.
data Step { letter: Char, position: Char? }

// The place that each calling position stands for: In, Before, Fourths, Fifths, Middle, Wrong and
// Home.
table place_named(position: Char, stage: Stage) -> Int? {
  'I' | _ => 1
  'B' | _ => 2
  'F' | _ => 3
  'V' | _ => 4
  'M' | _ => stage - 3
  'W' | _ => stage - 2
  'H' | _ => stage - 1
  _   | _ => none
}

pub type Calling {
  pattern: Method,
  limit: Size,  // The most changes that there may be.
  tenor_place: Bell,
  leads: List<Char> = [],
  rings_on: Bool = false,  // The calls ended with "...".
}
  claim @tenor_place == tenor_at_end(@pattern, @leads)

// Where the tenor is once these leads have been rung.
spec fn tenor_at_end(pattern: Method, leads: [Char]) -> Int {
  place_at(pattern, leads, pattern.stage - 1, leads.size * pattern.changes.size)
}

spec fn is_rounds_at(pattern: Method, leads: [Char], at: Int) -> Bool {
  every bell in 0..pattern.stage { place_at(pattern, leads, bell, at) == bell }
}

// The ringing may end at row `at`: all of these leads have been rung, or the last one's call has
// begun.
spec fn may_end_at(pattern: Method, leads: [Char], at: Int) -> Bool {
  size = pattern.changes.size
  if leads.last() is some(letter) and pattern.calls.get(letter) is some(call) {
    return at > (leads.size - 1) * size + call.start
  }

  at >= leads.size * size and at > 0
}

// What's rung if there's no list of calls.
pub fn plain_course(take pattern: Method, title: Str, limit: Size) -> Composition {
  // Rule 5: it's whole plain leads, up to the first one that ends in rounds.
  spec size = (old pattern).changes.size
  claim if succeeds { identical(result.pattern, old pattern) }
  claim if succeeds {
    result.leads.size > 0 and every letter in result.leads { letter == plain }
  }

  claim if succeeds { result.length == result.leads.size * size }
  claim if succeeds {
    every done in 1..=result.leads.size {
      is_rounds_at(old pattern, result.leads, done * size) == (done == result.leads.size)
    }
  }

  // Rule 7: it's refused exactly when that lead would end past the limit.
  claim if succeeds { result.length <= limit }
  claim if fails {
    every done in 1..=limit / size { not is_rounds_at(old pattern, [], done * size) }
  }

  lead_size = pattern.changes.size
  var current = row.rounds(pattern.stage), leads = List<Char>()
  loop {
    invariant current.bells.size == pattern.stage
    invariant every bell in 0..pattern.stage {
      current.bells.get(place_at(pattern, [], bell, leads.size * size)) == bell
    }

    invariant every letter in leads { letter == plain }
    invariant every done in 1..=leads.size { not is_rounds_at(pattern, [], done * size) }

    if leads.size >= limit / lead_size { fail TooLong {} }
    for offset in 0..lead_size {
      invariant current.bells.size == pattern.stage
      invariant every bell in 0..pattern.stage {
        current.bells.get(place_at(pattern, [], bell, leads.size * size + offset)) == bell
      }

      current = current.after(pattern.change(plain, offset))
    }

    leads.push(plain)
    prove current.is_rounds() == is_rounds_at(pattern, [], leads.size * size)
    if current.is_rounds() { break }
  }

  Composition { title, pattern, length: leads.size * lead_size, leads }
}

pub fn Calling.new(take pattern: Method, limit: Size) -> Calling {
  tenor_place = pattern.stage - 1
  Calling { pattern, limit, tenor_place }
}

pub fn Calling.listed_changes(self) -> Size { @leads.size * @pattern.changes.size }

// Adds a line of calls to those before it.
pub fn Calling.add(edit self, line: Str) {
  // Rule 5: it rings on only if the conductor asked for that, and earlier lines' leads are kept.
  claim if succeeds { @rings_on == line.contains("...") }
  claim identical(@pattern, old @pattern) and @limit == old @limit
  claim if succeeds {
    @leads.size >= (old @leads).size and @leads[..(old @leads).size] == old @leads
  }

  (calls, after_dots) = line.cut_text("...")
  if @rings_on or (after_dots is some(rest) and not rest.is_blank()) {
    fail Mistake { message: "nothing can follow the three dots" }
  }

  for step in parse_steps(calls, @limit) {
    @take_step(step)
    if @earliest_end() > @limit { fail TooLong {} }
  }

  @rings_on = after_dots is not none
}

pub fn Calling.finish(take self, title: Str) -> Composition {
  // Rule 5: the listed leads are rung, and any that are added are plain.
  spec listed = (old @leads).size
  spec size = (old @pattern).changes.size
  claim if succeeds { identical(result.pattern, old @pattern) }
  claim if succeeds {
    result.leads.size >= listed and result.leads[..listed] == old @leads
  }

  claim if succeeds {
    every lead in listed..result.leads.size { result.leads[lead] == plain }
  }

  claim if succeeds { result.leads.size == result.length.ceil_div(size) }

  // Only three dots alter the length. They end it at the first rounds that loses no call.
  claim if succeeds {
    result.length == listed * size
      or (old @rings_on
        and may_end_at(old @pattern, old @leads, result.length)
        and is_rounds_at(old @pattern, result.leads, result.length))
  }

  claim if succeeds and old @rings_on {
    every at in 0..result.length {
      not (may_end_at(old @pattern, old @leads, at) and is_rounds_at(old @pattern, old @leads, at))
    }
  }

  // Rule 7: it's never longer than the limit, and isn't refused if it would end within it.
  claim if succeeds { result.length <= old @limit }
  claim if fails and not old @rings_on { listed * size > old @limit }
  claim if fails and old @rings_on {
    every at in 0..=old @limit {
      not (may_end_at(old @pattern, old @leads, at) and is_rounds_at(old @pattern, old @leads, at))
    }
  }

  rounds_at = if @rings_on { @next_rounds() } else { none }
  length = rounds_at else @listed_changes()
  if length > @limit { fail TooLong {} }

  @leads.grow_to(length.ceil_div(@pattern.changes.size), plain)
  Composition { title, pattern: @pattern, leads: @leads, length }
}

fn Calling.take_step(edit self, step: Step) {
  // Rule 5: a step adds its own lead, and before that only plain ones, to wait for its position.
  spec before = (old @leads).size
  claim identical(@pattern, old @pattern)
  claim if succeeds {
    @leads.size > before
      and @leads[..before] == old @leads
      and @leads[@leads.size - 1] == step.letter
      and every lead in before..@leads.size - 1 { @leads[lead] == plain }
  }

  // The call leaves the tenor at that position, and wouldn't have in any earlier lead.
  claim if succeeds {
    match step.position {
      none => @leads.size == before + 1
      some(position) => place_named(position, @pattern.stage) is some(place)
        and tenor_at_end(@pattern, @leads) == place
        and every lead in before..@leads.size - 1 {
          tenor_at_end(@pattern, @leads[..lead] + [step.letter]) != place
        }
    }
  }

  if step.letter != plain and not @pattern.calls.has(step.letter) {
    fail Mistake { message: "no call has been given the letter {step.letter}" }
  }

  if step.position is some(position) {
    place = place_named(position, @pattern.stage) else fail Mistake {
      message: "{position} isn't a calling position: use I, B, F, V, M, W or H",
    }

    start = @tenor_place
    while @tenor_after(step.letter) != place {
      @add_lead(plain)
      if @tenor_place == start {
        fail Mistake { message: "{step.letter} never puts the tenor at {position} from here" }
      }
    }
  }

  @add_lead(step.letter)
}

fn Calling.add_lead(edit self, letter: Char) {
  @tenor_place = @tenor_after(letter)
  @leads.push(letter)
}

fn Calling.tenor_after(self, letter: Char) -> Bell {
  claim result == tenor_at_end(@pattern, @leads + [letter])

  spec listed = @leads.size * @pattern.changes.size
  var place = @tenor_place
  for offset in 0..@pattern.changes.size {
    invariant place == place_at(@pattern, @leads + [letter], @pattern.stage - 1, listed + offset)

    place = @pattern.change(letter, offset).moves(place)
  }

  place
}

// The first row at which three dots could end the ringing without losing a call.
fn Calling.earliest_end(self) -> Size {
  if @leads.last() is some(letter) and @pattern.calls.get(letter) is some(call) {
    return @listed_changes() - @pattern.changes.size + call.start + 1
  }

  @listed_changes()
}

// The first row that's rounds, once the last lead's call has been made, if plain leads ever reach
// it. It fails if the ringing passes the limit first.
fn Calling.next_rounds(self) -> Size? {
  claim if succeeds and result is some(at) {
    may_end_at(@pattern, @leads, at) and is_rounds_at(@pattern, @leads, at)
  }

  claim if succeeds {
    every at in 0..(result else (@leads.size * @pattern.changes.size)) {
      not (may_end_at(@pattern, @leads, at) and is_rounds_at(@pattern, @leads, at))
    }
  }

  claim if fails {
    every at in 0..=@limit {
      not (may_end_at(@pattern, @leads, at) and is_rounds_at(@pattern, @leads, at))
    }
  }

  lead_size = @pattern.changes.size
  listed = @listed_changes()
  earliest = @earliest_end()
  var current = row.rounds(@pattern.stage), at = 0
  loop {
    invariant at >= 0 and current.bells.size == @pattern.stage
    invariant every bell in 0..@pattern.stage {
      current.bells.get(place_at(@pattern, @leads, bell, at)) == bell
    }

    invariant every k in 0..=at {
      not (may_end_at(@pattern, @leads, k) and is_rounds_at(@pattern, @leads, k))
    }

    if at >= @limit { fail TooLong {} }
    letter = @leads.get(at / lead_size) else plain
    current = current.after(@pattern.change(letter, at % lead_size))
    at += 1
    prove every bell in 0..@pattern.stage {
      current.bells.get(place_at(@pattern, @leads, bell, at)) == bell
    }

    prove current.is_rounds() == is_rounds_at(@pattern, @leads, at)
    if at >= earliest and current.is_rounds() { return at }
    if at == listed and not reaches_rounds(@pattern, current) { return none }
  }
}

// Whether plain leads from `start` ever come to rounds. It doesn't ring them, since a course can be
// thousands of times as long as the limit.
fn reaches_rounds(pattern: Method, start: Row) -> Bool {
  var lead_end = row.rounds(pattern.stage)
  for change in pattern.changes { lead_end = lead_end.after(change) }

  // Each bell's place, at the start of each lead of the course.
  var lead_starts = Set<List<Bell>>()
  var places = List.filled_by(pattern.stage, bell => start.place_of(bell))
  while lead_starts.add(places) { places = places.map(place => lead_end.place_of(place)) }

  // A row of the lead from rounds lists the places that its bells started in. So the same row of
  // another lead is rounds if that lead starts with the bells in those places.
  var current = row.rounds(pattern.stage)
  for change in pattern.changes {
    current = current.after(change)
    if lead_starts.has(current.bells) { return true }
  }

  false
}

// Writes out the counts and the brackets.
fn parse_steps(text: Str, limit: Size) -> List<Step> {
  var input = scan.new(text), steps = List<Step>()
  var open_groups = List<(Size, Int)>()  // Each one's first step, and its count.
  while input.skip_to_token() is not none {
    if input.eat(")") {
      (first, count) = open_groups.pop() else fail Mistake { message: "a ) has no ( before it" }
      repeat(edit steps, first, count, limit)
      continue
    }

    count = parse_count(edit input)
    if input.eat_token("(") {
      open_groups.push((steps.size, count))
    } else {
      steps.push(parse_step(edit input))
      repeat(edit steps, steps.size - 1, count, limit)
    }
  }

  if not open_groups.is_empty() { fail Mistake { message: "a ( isn't closed on this line" } }
  steps
}

fn parse_count(edit input: scan.Scanner) -> Int {
  written = input.eat_while(digits)
  if written.is_empty() { return 1 }

  count = written.to_int() else fail TooLong {}  // It's too large even for an Int.
  if count == 0 {
    fail Mistake { message: "a call can't be made {written} times" }
  }

  count
}

fn parse_step(edit input: scan.Scanner) -> Step {
  first = input.next() else fail Mistake { message: "expected a call after the number" }
  if first is 'A'..='Z' { return Step { letter: bob, position: first } }
  if first is not 'a'..='z' {
    fail Mistake { message: "expected a call, but found {first}" }
  }

  Step {
    letter: first,
    position: if input.peek() is some('A'..='Z') { input.next() } else { none },
  }
}

// Makes the steps from `first` on happen `count` times in all. It only touches those that it adds,
// since nested brackets would otherwise take quadratic time.
fn repeat(edit steps: List<Step>, first: Size, count: Int, limit: Size) {
  group_size = steps.size - first
  if group_size == 0 { fail Mistake { message: "there's no call between ( and )" } }

  // Each step rings at least one change.
  if count > (limit - first) / group_size { fail TooLong {} }

  added = (count - 1) * group_size
  steps.reserve(added)
  for at in first..first + added { steps.push(steps[at]) }
}
