// Finds the sections that a composition repeats: its courses and its parts.
import ./composition { Composition, Lead, plain }
import ./row { Row }

// The rows after `start`, up to and including `last`.
pub data Stretch { start: Size, last: Size }

pub fn Stretch.size(self) -> Size { @last - @start }

pub spec fn has_row(stretch: Stretch, at: Int) -> Bool { stretch.start < at <= stretch.last }

// Pieces of `most_leads` leads, but for the last. `edges` are the rows between the stretch's leads.
pub fn Stretch.split(self, edges: [Size], most_leads: Size) -> List<Stretch> {
  claim result.size == (edges.size + 1).ceil_div(most_leads)
  claim every index, piece in result {
    piece.start == (edges.get(index * most_leads - 1) else @start)
      and piece.last == (edges.get((index + 1) * most_leads - 1) else @last)
  }

  claim if @start < @last
      and every i, edge in edges { (edges.get(i - 1) else @start) < edge < @last } {
    every piece in result { piece.start < piece.last }
  }

  claim every at in @start + 1..=@last {
    any piece in result { has_row(piece, at) }
  }

  cuts = edges.size / most_leads
  var pieces = List<Stretch>(), start = @start
  for cut in 0..cuts {
    invariant pieces.size == cut and start == (edges.get(cut * most_leads - 1) else @start)

    last = edges[(cut + 1) * most_leads - 1]
    pieces.push(Stretch { start, last })
    start = last
  }

  pieces.push(Stretch { start, last: @last })
  pieces
}

// A course lasts until a lead ends with the tenor back in last place. Courses that have the same
// methods and calls in the same leads are of one kind, and kinds are numbered as they first appear.
pub data Course { rows: Stretch, first_lead: Size, end_lead: Size, kind: Size }

pub fn courses(written: Composition, rows: [Row]) -> List<Course> {
  claim every at in 1..=written.length {
    any course in result { has_row(course.rows, at) }
  }

  tenor = written.repertoire.stage - 1
  var found = List<Course>(), kinds = Map<List<Lead>, Size>(), first_lead = 0
  for lead in 0..written.leads.size {
    invariant every at in 1..=min(written.edges[first_lead], written.length) {
      any course in found { has_row(course.rows, at) }
    }

    leads_done = lead + 1
    last = min(written.edges[leads_done], written.length)
    if last < written.length and rows[last].bells[tenor] != tenor { continue }

    unused_kind = kinds.size
    kind = kinds.get_or_insert(copy written.leads[first_lead..leads_done], unused_kind)
    found.push(Course {
      rows: Stretch { start: written.edges[first_lead], last },
      first_lead,
      end_lead: leads_done,
      kind,
    })

    first_lead = leads_done
  }

  found
}

// A to Z, and then A2 to Z2, and so on.
pub fn Course.name(self) -> Text {
  letter = Char(u8(65 + @kind % 26))
  if @kind < 26 { "{letter}" } else { "{letter}{@kind / 26 + 1}" }
}

// The most parts that the leads divide into, with the same methods and calls in each. One method
// with no calls is one part.
pub fn part_count(leads: [Lead]) -> Size {
  claim result > 0 and leads.size % result == 0

  if leads.all(lead => lead.call == plain and lead.method == leads[0].method) { return 1 }
  for size in 1..leads.size {
    if leads.size % size == 0 and leads[size..] == leads[..leads.size - size] {
      return leads.size / size
    }
  }

  1
}
