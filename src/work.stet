// Finds whether every bell rings all of each method, which ringers call all the work.
import ./composition { Composition, Lead, Repertoire, place_at, plain, size_of }
import ./row { Bell, Row }

// What's rung of one method. `missed` has the places that each bell misses, in order.
pub data MethodWork { letter: Char?, name: Text, changes: Size, missed: List<List<Bell>> }

// The methods that are rung, in the repertoire's order.
pub data Work { methods: List<MethodWork> }

// The bell in this place ends a plain lead of the method somewhere else.
spec fn is_working_place(repertoire: Repertoire, method: Size, place: Int) -> Bool {
  lead = Lead { method, call: plain }
  place_at(repertoire, [lead], place, size_of(repertoire, lead)) != place
}

spec fn starts_in(written: Composition, rows: [Row], lead: Int, bell: Int, place: Int) -> Bool {
  written.edges.get(lead) is some(at)
    and rows.get(at) is some(start)
    and start.bells.get(place) == bell
}

spec fn is_working_bell(written: Composition, rows: [Row], bell: Int) -> Bool {
  any index, lead in written.leads {
    any place in 0..written.repertoire.stage {
      is_working_place(written.repertoire, lead.method, place)
        and starts_in(written, rows, index, bell, place)
    }
  }
}

// The bell starts a whole lead of the method in this place.
spec fn rings(written: Composition, rows: [Row], method: Size, bell: Int, place: Int) -> Bool {
  any index, lead in written.leads {
    lead.method == method
      and written.edges[index + 1] <= written.length
      and starts_in(written, rows, index, bell, place)
  }
}

spec fn misses(written: Composition, rows: [Row], method: Size, bell: Int, place: Int) -> Bool {
  is_working_bell(written, rows, bell)
    and is_working_place(written.repertoire, method, place)
    and not rings(written, rows, method, bell, place)
}

spec fn is_complete(written: Composition, rows: [Row], method: Size) -> Bool {
  every bell in 0..written.repertoire.stage {
    every place in 0..written.repertoire.stage { not misses(written, rows, method, bell, place) }
  }
}

// Rule 9: no working bell misses a working place of any method that's rung.
pub spec fn is_all_the_work(written: Composition, rows: [Row]) -> Bool {
  every lead in written.leads { is_complete(written, rows, lead.method) }
}

pub fn Work.new(written: Composition, rows: [Row]) -> Work {
  claim result.is_all() == is_all_the_work(written, rows)

  working = working_bells(written, rows)
  var methods = List<MethodWork>()
  for index, method in written.repertoire.methods {
    invariant (every done in methods { has_none(done.missed) }) == every lead in written.leads {
      if lead.method < index { is_complete(written, rows, lead.method) }
    }

    if not written.leads.any(lead => lead.method == index) { continue }
    methods.push(MethodWork {
      letter: method.letter,
      name: method.name,
      changes: changes_rung(written, index),
      missed: missed_places(written, rows, working, index),
    })
  }

  Work { methods }
}

pub fn Work.is_all(self) -> Bool { @methods.all(method => has_none(method.missed)) }

fn has_none(missed: [List<Bell>]) -> Bool { missed.all(places => places.is_empty()) }

fn changes_rung(written: Composition, method: Size) -> Size {
  var changes = 0
  for index, lead in written.leads {
    if lead.method == method {
      changes += min(written.edges[index + 1], written.length) - written.edges[index]
    }
  }

  changes
}

// Whether each place is a working one.
fn working_places(repertoire: Repertoire, method: Size) -> List<Bool> {
  claim result.size == repertoire.stage
  claim every place, works in result { works == is_working_place(repertoire, method, place) }

  rung = repertoire.methods[method]
  var current = row.rounds(repertoire.stage)
  for offset in 0..rung.changes.size {
    invariant current.bells.size == repertoire.stage
    invariant every bell in 0..repertoire.stage {
      current.bells.get(place_at(repertoire, [Lead { method }], bell, offset)) == bell
    }

    invariant every place, bell in current.bells {
      place_at(repertoire, [Lead { method }], bell, offset) == place
    }

    current = current.after(rung.change(plain, offset))
  }

  List.filled_by(repertoire.stage, place => current.bells[place] != place)
}

// Whether each bell is a working one.
fn working_bells(written: Composition, rows: [Row]) -> List<Bool> {
  claim result.size == written.repertoire.stage
  claim every bell, works in result { works == is_working_bell(written, rows, bell) }

  repertoire = written.repertoire
  places = List.filled_by(repertoire.methods.size, method => working_places(repertoire, method))
  var working = List.filled(repertoire.stage, false)
  for index, lead in written.leads {
    start = rows[written.edges[index]]
    for place, works in places[lead.method] {
      if works { working[start.bells[place]] = true }
    }
  }

  working
}

fn missed_places(
  written: Composition,
  rows: [Row],
  working: [Bool],
  method: Size,
) -> List<List<Bell>> {
  proved require working.size == written.repertoire.stage
  proved require every bell, works in working { works == is_working_bell(written, rows, bell) }
  claim result.size == written.repertoire.stage
  claim every bell, missed in result {
    every place: Bell {
      missed.has(place)
        == (place < written.repertoire.stage and misses(written, rows, method, bell, place))
    }
  }

  claim has_none(result) == is_complete(written, rows, method)

  stage = written.repertoire.stage
  has_rung = places_rung(written, rows, method)
  var missed = List.filled(stage, List<Bell>())
  for place, works in working_places(written.repertoire, method) {
    for bell in 0..stage {
      if works and working[bell] and not has_rung[bell][place] { missed[bell].push(place) }
    }
  }

  prove every places in missed { places.is_empty() or places.has(places[0]) }
  missed
}

// Whether each bell rings the method from each place.
fn places_rung(written: Composition, rows: [Row], method: Size) -> List<List<Bool>> {
  claim result.size == written.repertoire.stage
  claim every bell, places in result {
    places.size == written.repertoire.stage
      and every place, has_rung in places { has_rung == rings(written, rows, method, bell, place) }
  }

  stage = written.repertoire.stage
  var has_rung = List.filled(stage, List.filled(stage, false))
  for index, lead in written.leads {
    invariant has_rung.size == stage and every places in has_rung { places.size == stage }
    invariant every bell, places in has_rung {
      every place, is_rung in places {
        if is_rung { rings(written, rows, method, bell, place) }
      }
    }

    invariant every done in 0..index {
      if written.leads[done].method == method
          and written.edges[done + 1] <= written.length
          and rows.get(written.edges[done]) is some(start) {
        every place, bell in start.bells {
          bell < stage and place < stage and has_rung[bell][place]
        }
      }
    }

    if lead.method != method or written.edges[index + 1] > written.length { continue }
    for place, bell in rows[written.edges[index]].bells { has_rung[bell][place] = true }
  }

  has_rung
}
