// Compares all that's worked out from a file with a slow model, which is written from SPEC.md's
// words and calls none of the program's code.
import random
import ./model
import ./source

type SmallStage = Int where 2 <= it <= 7
type Pairs = [Bool; 6]  // Which bells would like to swap with the one after them.
type Pattern = List<Pairs> where 1 <= it.size <= 6
type Leads = List<Bool> where 1 <= it.size <= 12  // Which leads have the call.

// The order of the bells after a change, and the change as a ringer would write it.
fn model_change(order: [Char], pairs: Pairs) -> (List<Char>, Text) {
  var next = List<Char>(), places = ""
  while next.size < order.size {
    at = next.size
    if at + 1 < order.size and pairs[at] {
      next.extend([order[at + 1], order[at]])
    } else {
      next.push(order[at])
      places.add("{at + 1}")
    }
  }

  (next, if places.is_empty() { "x" } else { places })
}

test "a file's rows, links and verdict match the model" (
  stage: SmallStage,
  pattern: Pattern,
  call: Pairs,
  moment: u8,
  leads: Leads,
) {
  start = "1234567"[..stage].char_list()
  call_at = Int(moment) % pattern.size
  var orders: List<List<Char>> = [start]
  for is_called in leads {
    for at, pairs in pattern {
      rung = if is_called and at == call_at { call } else { pairs }
      orders.push(model_change(orders[orders.size - 1], rung).0)
    }
  }

  score = Score.new(source.parse("""
    bells: {stage}
    pattern: {pattern.map(pairs => model_change(start, pairs).1).join(".")}
    bob: {model_change(start, call).1} at {call_at + 1}
    calls: {leads.map(is_called => if is_called { "b" } else { "p" }).join(" ")}
    """))
  expect score.truth.rows.map(each => "{each}".char_list()) == orders

  last = orders.size - 1
  expect score.truth.is_sound() == (orders[last] == start and Set.of(orders[..last]).size == last)
  for at, order in orders {
    earlier = orders[..at].find_last_where(other => other == order)
    expect score.truth.earlier[at] == earlier
    expect score.has_repeat_at(at) == (earlier is not none and (at < last or order != start))

    is_called = at > 0 and leads[(at - 1) / pattern.size] and (at - 1) % pattern.size == call_at
    expect (score.call_at(at) is not none) == is_called
  }
}

test "a file's calls, runs, courses and parts match the model" (seed: Int) {
  var rng = random.new(seed)
  plan = model.any_plan_of_kind(edit rng, is_spliced: each(false, true), most_bells: 9)
  touch = plan.ring() else return
  (score, last) = (Score.new(source.parse(plan.text())), touch.orders.size - 1)

  var calls = List<Size>(), ends = List<Size>(), leads = List<(Char?, Char)>()
  var method_changes = List<Size>()
  for index, letter in touch.leads {
    leads.push((touch.methods[index], letter))
    if plan.call_row(touch, index) is some(at) { calls.push(at) }
    if index > 0 and touch.methods[index] != touch.methods[index - 1] {
      method_changes.push(touch.starts[index] + 1)
    }

    end = touch.starts.get(index + 1) else last
    for at in touch.starts[index] + 1..=end {
      expect score.lead_of(at) == index and score.method_at(at) == touch.methods[index]
    }

    if end == last or touch.orders[end].last() == touch.orders[0].last() { ends.push(end) }
  }

  expect score.call_rows == calls and calls.all(at => at <= last)
  expect score.method_change_rows == method_changes
  expect score.run_rows
    == List.filled_by(last, at => at + 1).filter(at => has_run(touch.orders[at]))
  expect score.courses.map(course => course.rows.last) == ends
  expect score.courses.map(course => course.rows.start) == [0] + ends[..ends.size - 1]

  // Courses are of one kind if they have the same leads, and kinds are numbered as they appear.
  var callings = List<List<(Char?, Char)>>()
  for course in score.courses {
    first = touch.starts.count(start => start < course.rows.start)
    letters = copy leads[first..touch.starts.count(start => start < course.rows.last)]
    callings.push_unique(letters)
    expect course.kind == callings.find(letters)
    for at in course.rows.start + 1..=course.rows.last { expect score.course_of(at) == course }
  }

  is_one_method = touch.methods.all(method => method == touch.methods[0])
  var parts = if calls.is_empty() and is_one_method { 1 } else { leads.size }
  while List.filled(parts, 0).flat_map(_ => copy leads[..leads.size / parts]) != leads {
    parts -= 1
  }

  expect score.parts == parts
  for at in 0..=last {
    expect score.part_of(at) == score.lead_of(at) * parts / leads.size
  }
}

fn has_run(order: model.Order) -> Bool {
  text = order.map(bell => "{bell}").join("")
  any at in 0..text.size - 3 { "123456789 987654321".contains(text[at..at + 4]) }
}
