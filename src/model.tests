// A slow model of a composition's file, for other modules' tests. It's written from README.md and
// NOTES.md, and calls none of the program's code. Places count from 1 here, as ringers count them.
import random { Rng }

const symbols = "1234567890ETABCDFGHJKLMNPQRSUVWYZ"

// The bells of a row, by their symbols.
pub type Order = List<Char>

// The places that stay in a change. The other bells swap in pairs.
pub type Places = List<Int>

// `at` is the change of the lead that the call starts at, unless it ends with the lead.
pub data Call { letter: Char, at: Int?, changes: List<Places> }

// `calls` are those that it has to itself.
pub data Method { letter: Char, pattern: List<Places>, calls: List<Call> }

pub type Item =
  | lead(Char)
  | position(Char, Char)  // A call's letter, and where it leaves the tenor.
  | spliced(Char, Char)   // A method's letter, and a call's.
  | times(Int, List<Item>)

// What a conductor means by a file. `lines` are its lines of calls or leads. A spliced one has
// `methods` in place of a pattern.
pub data Plan {
  stage: Int,
  pattern: List<Places> = [],
  methods: List<Method> = [],
  calls: List<Call>,
  lines: List<List<Item>>,
  rings_on: Bool = false,
}

// What's rung: every row, and each lead's call, its method and the row that it starts from.
pub data Touch {
  orders: List<Order>,
  leads: List<Char> = [],
  methods: List<Char?> = [],
  starts: List<Size> = [],
}

pub fn Plan.text(self) -> Text {
  var text = "bells: {@stage}\n"
  if @methods.is_empty() { text.add("pattern: {notation(@pattern)}\n") }
  for method in @methods {
    text.add("method {method.letter}: {notation(method.pattern)}\n")
    for call in method.calls {
      text.add("call {call.letter} {method.letter}: {call.value()}\n")
    }
  }

  for call in @calls { text.add("call {call.letter}: {call.value()}\n") }

  name = if @methods.is_empty() { "calls" } else { "leads" }
  for line in @lines { text.add("{name}: {spelled(line)}\n") }
  if @rings_on { text + "{name}: ..." } else { text }
}

fn Call.value(self) -> Text { notation(@changes) + (@at.map(at => " at {at}") else "") }

fn notation(changes: [Places]) -> Text {
  changes
    .map(places => if places.is_empty() { "x" } else { places.map(p => symbol(p)).join("") })
    .join(".")
}

fn symbol(place: Int) -> Text { symbols[place - 1..place] }

fn spelled(items: [Item]) -> Text {
  items
    .map(item => match item {
      :lead(letter) => "{letter}"
      :position('b', position) => "{position}"
      :position(letter, position) => "{letter}{position}"
      :spliced(method, 'p') => "{method}"
      :spliced(method, letter) => "{method}{letter}"
      :times(count, [only]) if only is not :times(_, _) => "{count}{spelled([only])}"
      :times(count, inner) => "{count}({spelled(inner)})"
    })
    .join(" ")
}

// None if the tenor never reaches one of the positions.
pub fn Plan.ring(self) -> Touch? {
  var touch = Touch { orders: [symbols[..@stage].char_list()] }
  for line in @lines { touch = try @after_items(touch, line) }
  if @rings_on { return @rung_on(touch) }
  if @lines.is_empty() { @after_plain_course(touch) } else { touch }
}

// The line of `text()` that rings this change, in a plan that has at least that many.
pub fn Plan.line_of(self, change: Int) -> Int {
  if @lines.is_empty() and not @rings_on { return 2 }

  first = 2 + max(@methods.sum(method => 1 + method.calls.size), 1) + @calls.size
  for index in 0..@lines.size {
    so_far = Plan { ..self, lines: @lines[..index + 1], rings_on: false }
    if so_far.ring() is some(touch) and touch.orders.size > change { return first + index }
  }

  first + @lines.size
}

fn Plan.after_items(self, take touch: Touch, items: [Item]) -> Touch? {
  for item in items {
    match item {
      :lead(letter) => touch = @after_lead(touch, letter)
      :spliced(method, letter) => touch = @after_lead(touch, letter, method)
      :position(letter, position) => touch = try @after_position(touch, letter, position)
      :times(count, inner) => for _ in 0..count { touch = try @after_items(touch, inner) }
    }
  }

  touch
}

fn Plan.after_position(self, take touch: Touch, letter: Char, position: Char) -> Touch? {
  from_front = " IBFV".char_list().find(position).map(index => index + 1)
  last_three = if @stage % 2 == 1 { "WMH" } else { "MWH" }
  place = from_front else (@stage - 2 + try last_three.char_list().find(position))
  tenor = touch.orders[0][@stage - 1]

  // After as many plain leads as there are bells, the tenor has been everywhere that it will go.
  for _ in 0..@stage {
    called = @after_lead(touch, letter)
    if called.last_order().get(place - 1) == tenor { return called }
    touch = @after_lead(touch, 'p')
  }

  none
}

pub fn Plan.after_lead(self, take touch: Touch, letter: Char, method: Char? = none) -> Touch {
  var changes = @pattern_of(method)
  if @call_named(letter, method) is some((at, called)) {
    for index, places in called { changes[at - 1 + index] = places }
  }

  touch.starts.push(touch.orders.size - 1)
  for places in changes { touch.orders.push(changed(touch.last_order(), places)) }
  touch.leads.push(letter)
  touch.methods.push(method)
  touch
}

// Rings plain leads, in the last lead's method, until one ends with the row that the first started
// from.
fn Plan.after_plain_course(self, before: Touch) -> Touch {
  method: Char? = if before.methods is [.., last] { last } else { none }
  var touch = @after_lead(before, 'p', method)
  while touch.last_order() != before.last_order() { touch = @after_lead(touch, 'p', method) }
  touch
}

// Rings a whole plain course after the listed leads, and then looks for the first rounds once every
// listed lead and call has begun.
fn Plan.rung_on(self, listed: Touch) -> Touch {
  longer = @after_plain_course(listed)
  var all_begun = 1
  for lead, start in listed.starts {
    all_begun = max(all_begun, @call_row(listed, lead) else (start + 1))
  }

  for at in all_begun..longer.orders.size {
    if longer.orders[at] == longer.orders[0] {
      count = longer.starts.count(start => start < at)
      return Touch {
        orders: longer.orders[..at + 1],
        leads: longer.leads[..count],
        methods: longer.methods[..count],
        starts: longer.starts[..count],
      }
    }
  }

  listed
}

pub fn Plan.pattern_of(self, method: Char?) -> List<Places> {
  @methods.first_where(one => one.letter == method)?.pattern else @pattern
}

// The change of a lead that a call starts at, and the call's own changes.
fn Plan.call_named(self, letter: Char, method: Char?) -> (Int, List<Places>)? {
  own = @methods.filter(one => one.letter == method).flat_map(one => one.calls)
  choices = own + @calls
  call = try choices.first_where(one => one.letter == letter)
  (call.at else (@pattern_of(method).size - call.changes.size + 1), call.changes)
}

// The first row that a lead's call alters.
pub fn Plan.call_row(self, touch: Touch, lead: Size) -> Size? {
  touch.starts[lead] + (try @call_named(touch.leads[lead], touch.methods[lead])).0
}

pub fn Touch.last_order(self) -> Order { @orders[@orders.size - 1] }

fn changed(order: [Char], places: Places) -> Order {
  var next = List<Char>()
  while next.size < order.size {
    at = next.size
    if places.has(at + 1) { next.push(order[at]) } else { next.extend([order[at + 1], order[at]]) }
  }

  next
}

pub fn any_plan_of_kind(edit rng: Rng, is_spliced: Bool, most_bells: Int) -> Plan {
  if is_spliced { any_spliced_plan(edit rng, most_bells) } else { any_plan(edit rng, most_bells) }
}

// Any pattern on up to `most_bells`, with two calls anywhere in its lead, and any list of calls or
// none.
pub fn any_plan(edit rng: Rng, most_bells: Int) -> Plan {
  (stage, lead) = (2 + rng.below(most_bells - 1), 1 + rng.below(6))
  calls = "bs".char_list().map(letter => any_call(edit rng, letter, stage, lead))
  Plan {
    stage,
    pattern: any_changes(edit rng, stage, lead),
    calls,
    lines: List.filled_by([0, 1, 1, 2, 2][rng.below(5)], _ => any_items(edit rng, [], depth: 2)),
    rings_on: rng.chance(0.5),
  }
}

// Up to three methods of any lengths, some with calls of their own, and any list of leads.
pub fn any_spliced_plan(edit rng: Rng, most_bells: Int, longest_lead: Int = 6) -> Plan {
  stage = 2 + rng.below(most_bells - 1)
  letters = "PZA"[..1 + rng.below(3)].char_list()
  methods = letters.map(letter => {
    lead = 1 + rng.below(longest_lead)
    own = "bs".char_list().filter(_ => rng.chance(0.3))
    calls = own.map(call => any_call(edit rng, call, stage, lead))
    Method { letter, pattern: any_changes(edit rng, stage, lead), calls }
  })

  shortest = methods.map(method => method.pattern.size).min() else panic("there's a method")
  Plan {
    stage,
    methods,
    calls: "bs".char_list().map(call => any_call(edit rng, call, stage, shortest)),
    lines: List.filled_by(1 + rng.below(2), _ => any_items(edit rng, letters, depth: 2)),
    rings_on: rng.chance(0.5),
  }
}

fn any_call(edit rng: Rng, letter: Char, stage: Int, lead: Int) -> Call {
  at = 1 + rng.below(lead)
  changes = any_changes(edit rng, stage, 1 + rng.below(lead - at + 1))
  Call { letter, at: if rng.chance(0.3) { none } else { at }, changes }
}

fn any_changes(edit rng: Rng, stage: Int, count: Int) -> List<Places> {
  List.filled_by(count, _ => {
    var places = List<Int>(), place = 1
    while place <= stage {
      stays = place == stage or rng.chance(0.3)
      if stays { places.push(place) }
      place += if stays { 1 } else { 2 }
    }

    places
  })
}

fn any_items(edit rng: Rng, methods: [Char], depth: Int) -> List<Item> {
  List.filled_by(1 + rng.below(3), _ => {
    letter = Char("pbs"[rng.below(3)])
    match rng.below(if depth > 0 { 5 } else { 3 }) {
      0..=2 if not methods.is_empty() => Item.spliced(methods[rng.below(methods.size)], letter)
      0 | 1 => Item.lead(letter)
      2 => Item.position(letter, Char("IBFVMWH"[rng.below(7)]))
      else => Item.times(1 + rng.below(3), any_items(edit rng, methods, depth - 1))
    }
  })
}
