// Compares all that's worked out from a file with a slow model, which is written from SPEC.md's
// words and calls none of the program's code.
import ./source

type SmallStage = Int where 2 <= it <= 7
type Pairs = [Bool; 6]  // Which bells would like to swap with the one after them.
type Lead = List<Pairs> where 1 <= it.size <= 6
type Leads = List<Bool> where 1 <= it.size <= 12  // Which leads have the call.

// The order of the bells after a change, and the change as a ringer would write it.
fn model_change(order: [Char], pairs: Pairs) -> (List<Char>, Text) {
  var next = List<Char>(), places = ""
  while next.size < order.size {
    at = next.size
    if at + 1 < order.size and pairs[at] {
      next.extend([order[at + 1], order[at]])
    } else {
      next.push(order[at])
      places.add("{at + 1}")
    }
  }

  (next, if places.is_empty() { "x" } else { places })
}

test "a file's rows, links and verdict match the model" (
  stage: SmallStage,
  pattern: Lead,
  call: Pairs,
  moment: u8,
  leads: Leads,
) {
  start = "1234567"[..stage].char_list()
  call_at = Int(moment) % pattern.size
  var orders: List<List<Char>> = [start]
  for is_called in leads {
    for at, pairs in pattern {
      rung = if is_called and at == call_at { call } else { pairs }
      orders.push(model_change(orders[orders.size - 1], rung).0)
    }
  }

  score = Score.new(source.parse("""
    bells: {stage}
    pattern: {pattern.map(pairs => model_change(start, pairs).1).join(".")}
    bob: {model_change(start, call).1} at {call_at + 1}
    calls: {leads.map(is_called => if is_called { "b" } else { "p" }).join(" ")}
    """))
  expect score.truth.rows.map(each => "{each}".char_list()) == orders

  last = orders.size - 1
  expect score.truth.is_sound() == (orders[last] == start and Set.of(orders[..last]).size == last)
  for at, order in orders {
    earlier = orders[..at].find_last_where(other => other == order)
    expect score.truth.earlier[at] == earlier
    expect score.has_repeat_in(at, at + 1)
      == (earlier is not none and (at < last or order != start))

    is_called = at > 0 and leads[(at - 1) / pattern.size] and (at - 1) % pattern.size == call_at
    expect (score.call_in(at, at + 1) is not none) == is_called
  }
}
