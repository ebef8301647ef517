// Decides where the ringing ends: after a plain course, after the listed leads, or at the rounds
// that three dots ring on to.
import ./calling { Calling }
import ./composition {
  Composition, Lead, Method, Repertoire, TooLong, lead_at, nth_lead, place_at, plain, start_of,
}
import ./row { Bell, Row }

spec fn is_rounds_at(repertoire: Repertoire, leads: [Lead], at: Int) -> Bool {
  every bell in 0..repertoire.stage { place_at(repertoire, leads, bell, at) == bell }
}

// The ringing may end at row `at`: all of these leads have begun, and so has the last one's call.
spec fn may_end_at(repertoire: Repertoire, leads: [Lead], at: Int) -> Bool {
  if leads.last() is some(lead)
      and repertoire.methods.get(lead.method) is some(method)
      and method.calls.get(lead.call) is some(call) {
    return at > start_of(repertoire, leads, leads.size - 1) + call.start
  }

  at > start_of(repertoire, leads, leads.size - 1)
}

// Three dots could end the ringing at row `at`. They end it at the first such row.
spec fn is_ending_at(repertoire: Repertoire, leads: [Lead], at: Int) -> Bool {
  may_end_at(repertoire, leads, at) and is_rounds_at(repertoire, leads, at)
}

// What's rung if there's no list of calls.
pub fn plain_course(take repertoire: Repertoire, title: Str, limit: Size) -> Composition {
  require repertoire.methods.size == 1

  // Rule 5: it's whole plain leads, up to the first one that ends in rounds.
  spec size = (old repertoire).methods[0].changes.size
  claim if succeeds { identical(result.repertoire, old repertoire) }
  claim if succeeds {
    result.leads.size > 0 and every lead in result.leads { lead == Lead { method: 0, call: plain } }
  }

  claim if succeeds { result.length == result.leads.size * size }
  claim if succeeds {
    every done in 1..=result.leads.size {
      is_rounds_at(old repertoire, result.leads, done * size) == (done == result.leads.size)
    }
  }

  // Rule 7: it's refused exactly when that lead would end past the limit.
  claim if succeeds { result.length <= limit }
  claim if fails {
    every done in 1..=limit / size { not is_rounds_at(old repertoire, [], done * size) }
  }

  method = repertoire.methods[0]
  lead_size = method.changes.size
  var current = row.rounds(repertoire.stage), leads = List<Lead>()
  loop {
    invariant current.bells.size == repertoire.stage
    invariant every bell in 0..repertoire.stage {
      current.bells.get(place_at(repertoire, [], bell, leads.size * size)) == bell
    }

    invariant every lead in leads { lead == Lead {} }
    invariant every done in 1..=leads.size { not is_rounds_at(repertoire, [], done * size) }

    if leads.size >= limit / lead_size { fail TooLong {} }
    for offset in 0..lead_size {
      invariant current.bells.size == repertoire.stage
      invariant every bell in 0..repertoire.stage {
        current.bells.get(place_at(repertoire, [], bell, leads.size * size + offset)) == bell
      }

      proof composition.start_of_added(repertoire, [], leads.size)
      proof composition.place_in_lead(repertoire, [], leads.size, offset)
      current = current.after(method.change(plain, offset))
    }

    leads.push(Lead {})
    prove current.is_rounds() == is_rounds_at(repertoire, [], leads.size * size)
    if current.is_rounds() { break }
  }

  length = leads.size * lead_size
  proof writing_out(repertoire, [], leads)
  Composition.new(title, repertoire, leads, length)
}

// What's rung for a list of calls.
pub fn finish(take calls: Calling, title: Str) -> Composition {
  spec given = old calls

  // Rule 5: the listed leads are rung, and any that are added are plain, in the last one's method.
  spec listed = given.leads.size
  claim if succeeds { identical(result.repertoire, given.repertoire) }
  claim if succeeds {
    result.leads.size >= listed and result.leads[..listed] == given.leads
  }

  claim if succeeds {
    every lead in listed..result.leads.size { result.leads[lead] == nth_lead(given.leads, listed) }
  }

  // Rule 5: only three dots alter the length, to the first rounds that loses no lead and no call.
  claim if succeeds {
    result.length == given.listed_changes
      or (given.rings_on
        and is_ending_at(given.repertoire, given.leads, result.length)
        and is_rounds_at(given.repertoire, result.leads, result.length))
  }

  claim if succeeds and given.rings_on {
    every at in 0..result.length { not is_ending_at(given.repertoire, given.leads, at) }
  }

  // Rule 7: it's never longer than the limit, and isn't refused if it would end within it.
  claim if succeeds { result.length <= given.limit }
  claim if fails and not given.rings_on { given.listed_changes > given.limit }
  claim if fails and given.rings_on {
    every at in 0..=given.limit { not is_ending_at(given.repertoire, given.leads, at) }
  }

  rounds_at = if calls.rings_on { next_rounds(calls) } else { none }
  (listed_changes, length) = (calls.listed_changes, rounds_at else calls.listed_changes)
  if length > calls.limit { fail TooLong {} }

  var leads = calls.leads
  if length > listed_changes {
    added = lead_at(leads, leads.size)
    lead_size = calls.repertoire.methods[added.method].changes.size
    leads.grow_by((length - listed_changes).ceil_div(lead_size), added)
    proof writing_out(given.repertoire, given.leads, leads)
  }

  Composition.new(title, calls.repertoire, leads, length)
}

// The first row that's rounds, once the last lead and its call have begun, if plain leads ever
// reach it. It fails if the ringing passes the limit first.
fn next_rounds(calls: Calling) -> Size? {
  claim if succeeds and result is some(at) { is_ending_at(calls.repertoire, calls.leads, at) }

  claim if succeeds {
    every at in 0..(result else calls.listed_changes) {
      not is_ending_at(calls.repertoire, calls.leads, at)
    }
  }

  claim if fails {
    every at in 0..=calls.limit { not is_ending_at(calls.repertoire, calls.leads, at) }
  }

  earliest = calls.earliest_end()
  var current = row.rounds(calls.repertoire.stage), at = 0, index = 0, offset = 0
  loop {
    invariant index >= 0 and at == start_of(calls.repertoire, calls.leads, index) + offset
    invariant 0 <= offset < composition.size_of(calls.repertoire, nth_lead(calls.leads, index))
    invariant at >= 0 and current.bells.size == calls.repertoire.stage
    invariant every bell in 0..calls.repertoire.stage {
      current.bells.get(place_at(calls.repertoire, calls.leads, bell, at)) == bell
    }

    invariant every k in 0..=at { not is_ending_at(calls.repertoire, calls.leads, k) }

    if at >= calls.limit { fail TooLong {} }
    proof composition.place_in_lead(calls.repertoire, calls.leads, index, offset)
    lead = lead_at(calls.leads, index)
    method = calls.repertoire.methods[lead.method]
    current = current.after(method.change(lead.call, offset))
    at += 1
    offset += 1
    if offset == method.changes.size { (index, offset) = (index + 1, 0) }
    prove every bell in 0..calls.repertoire.stage {
      current.bells.get(place_at(calls.repertoire, calls.leads, bell, at)) == bell
    }

    prove current.is_rounds() == is_rounds_at(calls.repertoire, calls.leads, at)
    if at >= earliest and current.is_rounds() { return at }
    if at == calls.listed_changes and not reaches_rounds(method, current) { return none }
  }
}

// Whether plain leads from `start` ever come to rounds. It doesn't ring them, since a course can be
// thousands of times as long as the limit.
fn reaches_rounds(method: Method, start: Row) -> Bool {
  stage = start.bells.size
  var lead_end = row.rounds(stage)
  for change in method.changes { lead_end = lead_end.after(change) }

  // Each bell's place, at the start of each lead of the course.
  var lead_starts = Set<List<Bell>>()
  var places = List.filled_by(stage, bell => start.place_of(bell))
  while lead_starts.add(places) { places = places.map(place => lead_end.place_of(place)) }

  // A row of the lead from rounds lists the places that its bells started in. So the same row of
  // another lead is rounds if that lead starts with the bells in those places.
  var current = row.rounds(stage)
  for change in method.changes {
    current = current.after(change)
    if lead_starts.has(current.bells) { return true }
  }

  false
}

// Adding the plain leads that would follow a list doesn't alter what's rung.
proof fn writing_out(repertoire: Repertoire, listed: [Lead], all: [Lead]) {
  require all.size > listed.size, every index, lead in all { lead == nth_lead(listed, index) }

  spec size = composition.size_of(repertoire, nth_lead(listed, listed.size))
  spec end = start_of(repertoire, listed, listed.size) + (all.size - listed.size) * size
  claim start_of(repertoire, all, all.size) == end
  claim start_of(repertoire, all, all.size - 1) == end - size
  claim every at in 0..=end {
    is_rounds_at(repertoire, all, at) == is_rounds_at(repertoire, listed, at)
  } by {
    composition.same_places(repertoire, all, listed, all.size, at)
  }

  composition.start_of_added(repertoire, listed, all.size - listed.size)
}
