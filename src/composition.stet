// A composition, and its expansion into rows. One run through the pattern is a lead.
import ./row { Bell, Change, Row, Stage }

// The letter of a lead that has no call.
pub const plain: Char = 'p'

// Changes that are rung in place of the pattern's, from `start` changes into a lead.
pub data Call { start: Size, changes: List<Change> }

pub data Method { stage: Stage, changes: List<Change>, calls: Map<Char, Call> = Map() }
  where changes.size > 0

// The change that's rung `offset` changes into a lead that has this letter.
pub fn Method.change(self, letter: Char, offset: Size) -> read Change {
  require offset < @changes.size
  claim match @calls.get(letter) {
    some(call) if call.changes.get(offset - call.start) is some(called) => result == called
    else => result == @changes[offset]
  }

  if @calls.get(letter) is some(call) and call.start <= offset < call.start + call.changes.size {
    return call.changes[offset - call.start]
  }

  @changes[offset]
}

// The swaps that are made `offset` changes into a lead that has this letter.
pub spec fn swaps_in(pattern: Method, letter: Char, offset: Int) -> [Bell] {
  if pattern.calls.get(letter) is some(call)
      and call.changes.get(offset - call.start) is some(called) {
    return called.swaps
  }

  if pattern.changes.get(offset) is some(change) { change.swaps } else { [] }
}

// Where a bell is in row `at`, if these leads are rung and plain ones follow them.
pub spec fn place_at(pattern: Method, leads: [Char], bell: Int, at: Int) -> Int {
  if at <= 0 { return bell }

  size = pattern.changes.size
  swaps = swaps_in(pattern, leads.get((at - 1) / size) else plain, (at - 1) % size)
  row.source(swaps, place_at(pattern, leads, bell, at - 1))
}

// `leads` has a letter for each lead, and `length` counts changes. The last lead may be cut short.
pub data Composition { title: Text, pattern: Method, leads: List<Char>, length: Size }
  where leads.size == length.ceil_div(pattern.changes.size)

pub fn Composition.lead_size(self) -> Size { @pattern.changes.size }

// The row that each lead starts from, and then the one that the last ends with, if it's whole.
pub fn Composition.edges(self) -> List<Size> {
  List.filled_by(@leads.size + 1, lead => lead * @lead_size())
}

// The change that follows row `at`.
pub fn Composition.change(self, at: Size) -> read Change {
  @pattern.change(@leads[at / @lead_size()], at % @lead_size())
}

// The leads are rung one after another, each from its first change.
pub proof fn leads_are_rung_in_order(written: Composition, lead: Size, offset: Size, at: Size) {
  require lead < written.leads.size, offset < written.pattern.changes.size
  require at == lead * written.pattern.changes.size + offset
  claim written.change(at) == written.pattern.change(written.leads[lead], offset)
}

// Every row of a composition. Row 0 is the rounds that it starts from.
pub type Ringing { pub readonly rows: List<Row> }
  claim @rows.size > 0 and @rows[0].is_rounds()
  claim every at in 1..@rows.size { row.is_step(@rows[at - 1], @rows[at]) }

pub fn Composition.ring(self) -> Ringing {
  // Rule 5: each row comes from the one before it, by the change that the conductor chose.
  claim result.rows.size == @length + 1
  claim every each in result.rows { each.bells.size == @pattern.stage }
  claim every at in 0..@length {
    every place, bell in result.rows[at + 1].bells {
      bell == result.rows[at].bells[row.source(@change(at).swaps, place)]
    }
  }

  // So what's proved of `place_at` holds of the rows that are shown.
  claim every at, each in result.rows {
    every bell in 0..@pattern.stage { each.bells.get(place_at(@pattern, @leads, bell, at)) == bell }
  }

  var rows: List<Row> = [row.rounds(@pattern.stage)]
  for at in 0..@length { rows.push(rows[at].after(@change(at))) }
  Ringing { rows }
}
