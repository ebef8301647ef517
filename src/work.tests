import random
import ./model { Plan, Touch }
import ./samples { spliced_doubles, spliced_minor }
import ./source

fn work_of(text: Str) -> Work {
  written = source.parse(text)
  Work.new(written, written.ring().rows)
}

// Each method's letter and changes, and what each bell misses, as in "L 24, 2:35, 3:35".
fn Work.summary(self) -> List<Text> {
  @methods.map(method => {
    var line = "{method.letter else '-'} {method.changes}"
    for bell, places in method.missed {
      symbols = places.map(place => "{row.symbol(place)}").join("")
      if not places.is_empty() { line.add(", {row.symbol(bell)}:{symbols}") }
    }

    line
  })
}

test "it's all the work if each bell rings each place of the methods that are rung" {
  (leads, summary) = each(("5(P Lb)", "L 40; P 60"), ("5(PL)", "L 40; P 60"), ("5P", "P 60"))
  work = work_of(spliced_minor + "leads: {leads}")
  expect work.is_all() and work.summary().join("; ") == summary
}

test "each working bell's missed places are listed" {
  work = work_of(spliced_minor + "leads: 3(PLPb)")
  expect not work.is_all()
  expect work.summary()
    == ["L 24, 2:35, 3:35, 4:35, 5:2456, 6:2346", "P 72, 2:6, 3:6, 4:6, 5:234, 6:235"]
}

test "the leads that three dots add count, but one that's cut short isn't whole" {
  expect work_of(spliced_minor + "leads: P L ...").methods.map(method => method.changes) == [24, 12]
  expect work_of(spliced_doubles + "leads: P P Gb ...").summary()
    == ["G 9, 2:345, 3:345, 4:345, 5:345", "P 20, 2:35, 3:45, 4:23, 5:24"]
}

test "a second hunt bell and a cover aren't working bells" {
  expect work_of("bells: 6\npattern: 36,16.56.16.56.16").summary() == ["- 30"]
}

// The summary, from the definitions under "The work" in README.md. A place is named by the bell
// that has it in rounds.
fn modeled_summary(plan: Plan, touch: Touch) -> List<Text> {
  rounds = touch.orders[0]
  var working_places = Set<(Char, Char)>(), working_bells = Set<Char>()
  var rung = Set<(Char, Char, Char)>(), changes = Map<Char, Int>()
  for lead, method in touch.methods {
    (letter, start) = (method else '-', touch.starts[lead])
    size = (touch.starts.get(lead + 1) else (touch.orders.size - 1)) - start
    changes.get_or_insert(letter, 0) += size

    plain_end = plan.after_lead(Touch { orders: [rounds] }, 'p', method).last_order()
    for place, bell in touch.orders[start] {
      if plain_end.find(rounds[place]) == place { continue }
      working_places.add((letter, rounds[place]))
      working_bells.add(bell)
      if size == plan.pattern_of(method).size { rung.add((letter, bell, rounds[place])) }
    }
  }

  changes.keys().sorted().map(letter => {
    var line = "{letter} {changes[letter]}"
    for bell in rounds.filter(bell => working_bells.has(bell)) {
      missed = rounds.filter(
        place => working_places.has((letter, place)) and not rung.has((letter, bell, place))
      )
      if not missed.is_empty() {
        line.add(", {bell}:{missed.map(place => "{place}").join("")}")
      }
    }

    line
  })
}

test "the work matches the model" (seed: Int) {
  var rng = random.new(seed)
  for most_bells in [3, 4, 5, 14] {
    plan = model.any_plan_of_kind(edit rng, is_spliced: rng.chance(0.8), most_bells: most_bells)
    expected = modeled_summary(plan, plan.ring() else continue)
    work = work_of(plan.text())
    expect (plan.text(), work.summary()) == (plan.text(), expected)
    expect work.is_all() == expected.all(line => not line.contains(":"))
  }
}
