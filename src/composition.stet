// A composition, and its expansion into rows. One run through a method's pattern is a lead.
import ./row { Bell, Change, Row, Stage }

// The letter of a lead that has no call.
pub const plain: Char = 'p'

// The composition would have more changes than its limit.
pub data TooLong {}

// Changes that are rung in place of the pattern's, from `start` changes into a lead.
pub data Call { start: Size, changes: List<Change> }

// The one method of a file that isn't spliced has no letter.
pub data Method {
  letter: Char? = none,
  name: Text = "Pattern",
  changes: List<Change>,
  calls: Map<Char, Call> = Map(),
} where changes.size > 0

// The words that name this method in a message, as in "no call of method P". A pattern needs none.
pub fn Method.as_owner(self) -> Text {
  if @letter is some(letter) { " of method {letter}" } else { "" }
}

// The change that's rung `offset` changes into a lead that has this letter.
pub fn Method.change(self, letter: Char, offset: Size) -> read Change {
  require offset < @changes.size
  claim match @calls.get(letter) {
    some(call) if call.changes.get(offset - call.start) is some(called) => result == called
    else => result == @changes[offset]
  }

  if @calls.get(letter) is some(call) and call.start <= offset < call.start + call.changes.size {
    return call.changes[offset - call.start]
  }

  @changes[offset]
}

// An unspliced file has a pattern and calls, and a spliced one has methods and leads.
pub type Kind = unspliced | spliced

// All that a conductor has to choose from. An unspliced file has one method, which is its pattern.
// A spliced file's are in order of letter, and it has none if its `method` lines are missing.
pub data Repertoire { stage: Stage, kind: Kind = :unspliced, methods: List<Method> }

// `method` is an index into the repertoire's.
pub data Lead { method: Size = 0, call: Char = plain }

// The lead with this index, if the ringing goes on by plain leads in the last one's method.
pub fn lead_at(leads: [Lead], index: Size) -> Lead {
  claim result == nth_lead(leads, index)

  leads.get(index) else Lead { method: leads.last()?.method else 0 }
}

pub spec fn nth_lead(leads: [Lead], index: Int) -> Lead {
  if 0 <= index < leads.size { return leads[index] }
  Lead { method: if leads.size == 0 { 0 } else { leads[leads.size - 1].method }, call: plain }
}

pub spec fn size_of(repertoire: Repertoire, lead: Lead) -> Int {
  claim result > 0

  if repertoire.methods.get(lead.method) is some(method) { method.changes.size } else { 1 }
}

// The row that the lead with this index starts from.
pub spec fn start_of(repertoire: Repertoire, leads: [Lead], index: Int) -> Int {
  claim result >= 0 and result >= index

  if index <= 0 { return 0 }
  start_of(repertoire, leads, index - 1) + size_of(repertoire, nth_lead(leads, index - 1))
}

// The swaps that are made `offset` changes into a lead.
pub spec fn swaps_in(repertoire: Repertoire, lead: Lead, offset: Int) -> [Bell] {
  method = repertoire.methods.get(lead.method) else return []
  if method.calls.get(lead.call) is some(call)
      and call.changes.get(offset - call.start) is some(called) {
    return called.swaps
  }

  if method.changes.get(offset) is some(change) { change.swaps } else { [] }
}

// The swaps that are made `offset` changes after the start of the lead with this index.
pub spec fn swaps_from(repertoire: Repertoire, leads: [Lead], index: Int, offset: Int) -> [Bell] {
  decreases max(offset, 0)

  lead = nth_lead(leads, index)
  if offset < size_of(repertoire, lead) { return swaps_in(repertoire, lead, offset) }
  swaps_from(repertoire, leads, index + 1, offset - size_of(repertoire, lead))
}

// Where a bell is in row `at`, if these leads are rung and plain ones follow them.
pub spec fn place_at(repertoire: Repertoire, leads: [Lead], bell: Int, at: Int) -> Int {
  if at <= 0 { return bell }
  row.source(swaps_from(repertoire, leads, 0, at - 1), place_at(repertoire, leads, bell, at - 1))
}

// Counting from a lead's start finds the same change as counting from row 0.
proof fn swaps_from_lead(repertoire: Repertoire, leads: [Lead], index: Int, offset: Int) {
  require index >= 0, offset >= 0
  claim swaps_from(repertoire, leads, 0, start_of(repertoire, leads, index) + offset)
    == swaps_from(repertoire, leads, index, offset)

  if index > 0 {
    swaps_from_lead(
      repertoire,
      leads,
      index - 1,
      offset + size_of(repertoire, nth_lead(leads, index - 1)),
    )
  }
}

pub proof fn place_in_lead(repertoire: Repertoire, leads: [Lead], index: Int, offset: Int) {
  require index >= 0, 0 <= offset < size_of(repertoire, nth_lead(leads, index))

  spec at = start_of(repertoire, leads, index) + offset
  spec swaps = swaps_in(repertoire, nth_lead(leads, index), offset)
  claim every bell in 0..repertoire.stage {
    place_at(repertoire, leads, bell, at + 1)
      == row.source(swaps, place_at(repertoire, leads, bell, at))
  }

  swaps_from_lead(repertoire, leads, index, offset)
}

// Two lists that agree on their first `count` leads ring those leads alike.
pub proof fn same_leads(repertoire: Repertoire, one: [Lead], other: [Lead], count: Int) {
  require count >= 0, every index in 0..count { nth_lead(one, index) == nth_lead(other, index) }
  claim start_of(repertoire, one, count) == start_of(repertoire, other, count)
  claim every at in 0..start_of(repertoire, one, count) {
    swaps_from(repertoire, one, 0, at) == swaps_from(repertoire, other, 0, at)
  }

  if count > 0 {
    same_leads(repertoire, one, other, count - 1)
    spec start = start_of(repertoire, one, count - 1)
    prove every at in start..start_of(repertoire, one, count) {
      swaps_from(repertoire, one, 0, at) == swaps_from(repertoire, other, 0, at)
    } by {
      swaps_from_lead(repertoire, one, count - 1, at - start)
      swaps_from_lead(repertoire, other, count - 1, at - start)
    }
  }
}

pub proof fn same_places(repertoire: Repertoire, one: [Lead], other: [Lead], count: Int, at: Int) {
  require count >= 0, every index in 0..count { nth_lead(one, index) == nth_lead(other, index) }
  require at <= start_of(repertoire, one, count)
  claim every bell in 0..repertoire.stage {
    place_at(repertoire, one, bell, at) == place_at(repertoire, other, bell, at)
  }

  same_leads(repertoire, one, other, count)
  if at > 0 { same_places(repertoire, one, other, count, at - 1) }
}

// The leads that follow a list are all of one length.
pub proof fn start_of_added(repertoire: Repertoire, leads: [Lead], added: Int) {
  require added >= 0
  claim start_of(repertoire, leads, leads.size + added)
    == start_of(repertoire, leads, leads.size)
      + added * size_of(repertoire, nth_lead(leads, leads.size))

  if added > 0 { start_of_added(repertoire, leads, added - 1) }
}

// `length` counts changes, and the last lead may be cut short. `edges` has the row that each lead
// starts from, and then the one that the last ends with, if it's whole.
pub type Composition {
  pub readonly title: Text,
  pub readonly repertoire: Repertoire,
  pub readonly leads: List<Lead>,
  pub readonly edges: List<Size>,
  pub readonly length: Size,
}
  claim every lead in @leads { lead.method < @repertoire.methods.size }
  claim @edges.size == @leads.size + 1
  claim every index, edge in @edges { edge == start_of(@repertoire, @leads, index) }
  claim every index, edge in @edges { (edge < @length) == (index < @leads.size) }

pub fn Composition.new(
  title: Str,
  take repertoire: Repertoire,
  take leads: List<Lead>,
  length: Size,
) -> Composition {
  proved require every lead in leads { lead.method < repertoire.methods.size }
  proved require length <= start_of(repertoire, leads, leads.size)
  proved require leads.size == 0 or start_of(repertoire, leads, leads.size - 1) < length
  claim identical(result.repertoire, old repertoire)
  claim result.leads == old leads and result.length == length

  var edges: List<Size> = [0]
  for index, lead in leads {
    edges.push(edges[index] + repertoire.methods[lead.method].changes.size)
  }

  Composition { title, repertoire, leads, edges, length }
}

// Every row of a composition. Row 0 is the rounds that it starts from.
pub type Ringing { pub readonly rows: List<Row> }
  claim @rows.size > 0 and @rows[0].is_rounds()
  claim every at in 1..@rows.size { row.is_step(@rows[at - 1], @rows[at]) }

pub fn Composition.ring(self) -> Ringing {
  // Rule 5: each row comes from the one before it, by the change that its lead's method and call
  // have there. The leads are rung one after another, each from its first change.
  claim result.rows.size == @length + 1
  claim every each in result.rows { each.bells.size == @repertoire.stage }
  claim every index, lead in @leads {
    every at in @edges[index]..min(@edges[index + 1], @length) {
      follows(result.rows[at], swaps_in(@repertoire, lead, at - @edges[index]), result.rows[at + 1])
    }
  }

  // So what's proved of `place_at` holds of the rows that are shown.
  claim every at, each in result.rows {
    every bell in 0..@repertoire.stage {
      each.bells.get(place_at(@repertoire, @leads, bell, at)) == bell
    }
  }

  var rows: List<Row> = [row.rounds(@repertoire.stage)]
  for index, lead in @leads {
    invariant rows.size == min(@edges[index], @length) + 1 and is_rung(@repertoire, @leads, rows)

    (method, start) = (@repertoire.methods[lead.method], @edges[index])
    for at in start..min(@edges[index + 1], @length) {
      invariant rows.size == at + 1 and is_rung(@repertoire, @leads, rows)

      proof swaps_from_lead(@repertoire, @leads, index, at - start)
      prove swaps_from(@repertoire, @leads, 0, at) == method.change(lead.call, at - start).swaps
      rows.push(rows[at].after(method.change(lead.call, at - start)))
    }
  }

  prove every index, lead in @leads {
    every at in @edges[index]..@edges[index + 1] {
      swaps_from(@repertoire, @leads, 0, at) == swaps_in(@repertoire, lead, at - @edges[index])
    }
  } by {
    swaps_from_lead(@repertoire, @leads, index, at - @edges[index])
  }

  Ringing { rows }
}

// These are the first rows that the leads make.
spec fn is_rung(repertoire: Repertoire, leads: [Lead], rows: [Row]) -> Bool {
  every at, each in rows {
    each.bells.size == repertoire.stage
      and (every bell in 0..repertoire.stage {
        each.bells.get(place_at(repertoire, leads, bell, at)) == bell
      })
      and (at == 0 or follows(rows[at - 1], swaps_from(repertoire, leads, 0, at - 1), each))
  }
}

spec fn follows(from: Row, swaps: [Bell], to: Row) -> Bool {
  every place, bell in to.bells { from.bells.get(row.source(swaps, place)) == bell }
}
