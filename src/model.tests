// A slow model of a composition's file, for other modules' tests. It's written from README.md and
// NOTES.md, and calls none of the program's code. Places count from 1 here, as ringers count them.
import random { Rng }

const symbols = "1234567890ETABCDFGHJKLMNPQRSUVWYZ"

// The bells of a row, by their symbols.
pub type Order = List<Char>

// The places that stay in a change. The other bells swap in pairs.
pub type Places = List<Int>

// `at` is the change of the lead that the call starts at.
pub data Call { letter: Char, at: Int, changes: List<Places> }

pub type Item =
  | lead(Char)
  | position(Char, Char)  // A call's letter, and where it leaves the tenor.
  | times(Int, List<Item>)

// What a conductor means by a file. `lines` are its lines of calls.
pub data Plan {
  stage: Int,
  pattern: List<Places>,
  calls: List<Call>,
  lines: List<List<Item>>,
  rings_on: Bool = false,
}

// What's rung: every row, and each lead's letter.
pub data Touch { orders: List<Order>, leads: List<Char> }

pub fn Plan.text(self) -> Text {
  var text = "bells: {@stage}\npattern: {notation(@pattern)}\n"
  for call in @calls {
    text.add("call {call.letter}: {notation(call.changes)} at {call.at}\n")
  }

  for line in @lines { text.add("calls: {spelled(line)}\n") }
  if @rings_on { text + "calls: ..." } else { text }
}

fn notation(changes: [Places]) -> Text {
  changes
    .map(places => if places.is_empty() { "x" } else { places.map(p => symbol(p)).join("") })
    .join(".")
}

fn symbol(place: Int) -> Text { symbols[place - 1..place] }

fn spelled(items: [Item]) -> Text {
  items
    .map(item => match item {
      :lead(letter) => "{letter}"
      :position('b', position) => "{position}"
      :position(letter, position) => "{letter}{position}"
      :times(count, [only]) if only is not :times(_, _) => "{count}{spelled([only])}"
      :times(count, inner) => "{count}({spelled(inner)})"
    })
    .join(" ")
}

// None if the tenor never reaches one of the positions.
pub fn Plan.ring(self) -> Touch? {
  var touch = Touch { orders: [symbols[..@stage].char_list()], leads: [] }
  for line in @lines { touch = try @after_items(touch, line) }
  if @rings_on { return @rung_on(touch) }
  if @lines.is_empty() { @after_plain_course(touch) } else { touch }
}

// The line of `text()` that rings this change, in a plan that has at least that many.
pub fn Plan.line_of(self, change: Int) -> Int {
  if @lines.is_empty() and not @rings_on { return 2 }

  first = 3 + @calls.size
  for index in 0..@lines.size {
    so_far = Plan { ..self, lines: @lines[..index + 1], rings_on: false }
    if so_far.ring() is some(touch) and touch.orders.size > change { return first + index }
  }

  first + @lines.size
}

fn Plan.after_items(self, take touch: Touch, items: [Item]) -> Touch? {
  for item in items {
    match item {
      :lead(letter) => touch = @after_lead(touch, letter)
      :position(letter, position) => touch = try @after_position(touch, letter, position)
      :times(count, inner) => for _ in 0..count { touch = try @after_items(touch, inner) }
    }
  }

  touch
}

fn Plan.after_position(self, take touch: Touch, letter: Char, position: Char) -> Touch? {
  from_front = " IBFV".char_list().find(position).map(index => index + 1)
  place = from_front else (@stage - try "HWM".char_list().find(position))
  tenor = touch.orders[0][@stage - 1]

  // After as many plain leads as there are bells, the tenor has been everywhere that it will go.
  for _ in 0..@stage {
    called = @after_lead(touch, letter)
    if called.last_order().get(place - 1) == tenor { return called }
    touch = @after_lead(touch, 'p')
  }

  none
}

fn Plan.after_lead(self, take touch: Touch, letter: Char) -> Touch {
  var changes = copy @pattern
  if @call_named(letter) is some(call) {
    for index, places in call.changes { changes[call.at - 1 + index] = places }
  }

  for places in changes { touch.orders.push(changed(touch.last_order(), places)) }
  touch.leads.push(letter)
  touch
}

// Rings plain leads until one ends with the row that the first started from.
fn Plan.after_plain_course(self, before: Touch) -> Touch {
  var touch = @after_lead(before, 'p')
  while touch.last_order() != before.last_order() { touch = @after_lead(touch, 'p') }
  touch
}

// Rings a whole plain course after the listed leads, and then looks for the first rounds.
fn Plan.rung_on(self, listed: Touch) -> Touch {
  longer = @after_plain_course(listed)
  lead = @pattern.size
  earliest = if listed.leads.last() is some(letter) and @call_named(letter) is some(call) {
    (listed.leads.size - 1) * lead + call.at
  } else {
    max(listed.leads.size * lead, 1)
  }

  for at in earliest..longer.orders.size {
    if longer.orders[at] == longer.orders[0] {
      return Touch { orders: longer.orders[..at + 1], leads: longer.leads[..at.ceil_div(lead)] }
    }
  }

  listed
}

pub fn Plan.call_named(self, letter: Char) -> Call? {
  @calls.first_where(call => call.letter == letter)
}

pub fn Touch.last_order(self) -> Order { @orders[@orders.size - 1] }

fn changed(order: [Char], places: Places) -> Order {
  var next = List<Char>()
  while next.size < order.size {
    at = next.size
    if places.has(at + 1) { next.push(order[at]) } else { next.extend([order[at + 1], order[at]]) }
  }

  next
}

// Any pattern on up to `most_bells`, with two calls anywhere in its lead, and any list of calls or
// none.
pub fn any_plan(edit rng: Rng, most_bells: Int) -> Plan {
  (stage, lead) = (2 + rng.below(most_bells - 1), 1 + rng.below(6))
  calls = "bs".char_list().map(letter => {
    at = 1 + rng.below(lead)
    Call { letter, at, changes: any_changes(edit rng, stage, 1 + rng.below(lead - at + 1)) }
  })

  Plan {
    stage,
    pattern: any_changes(edit rng, stage, lead),
    calls,
    lines: List.filled_by([0, 1, 1, 2, 2][rng.below(5)], _ => any_items(edit rng, depth: 2)),
    rings_on: rng.chance(0.5),
  }
}

fn any_changes(edit rng: Rng, stage: Int, count: Int) -> List<Places> {
  List.filled_by(count, _ => {
    var places = List<Int>(), place = 1
    while place <= stage {
      stays = place == stage or rng.chance(0.3)
      if stays { places.push(place) }
      place += if stays { 1 } else { 2 }
    }

    places
  })
}

fn any_items(edit rng: Rng, depth: Int) -> List<Item> {
  List.filled_by(1 + rng.below(3), _ => {
    letter = Char("pbs"[rng.below(3)])
    match rng.below(if depth > 0 { 5 } else { 3 }) {
      0 | 1 => Item.lead(letter)
      2 => Item.position(letter, Char("IBFVMWH"[rng.below(7)]))
      else => Item.times(1 + rng.below(3), any_items(edit rng, depth - 1))
    }
  })
}
