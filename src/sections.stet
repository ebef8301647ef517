// Finds the sections that a composition repeats: its courses and its parts.
import ./composition { Composition, Lead, plain }
import ./row { Row }
import ./stretch { Stretch, has_row }

// A course lasts until a lead ends with the tenor back in last place. Courses that have the same
// methods and calls in the same leads are of one kind, and kinds are numbered as they first appear.
pub data Course { rows: Stretch, first_lead: Size, end_lead: Size, kind: Size }

pub fn courses(written: Composition, rows: [Row]) -> List<Course> {
  claim every at in 1..=written.length {
    any course in result { has_row(course.rows, at) }
  }

  tenor = written.repertoire.stage - 1
  var found = List<Course>(), kinds = Map<List<Lead>, Size>(), first_lead = 0
  for lead in 0..written.leads.size {
    invariant every at in 1..=min(written.edges[first_lead], written.length) {
      any course in found { has_row(course.rows, at) }
    }

    leads_done = lead + 1
    last = min(written.edges[leads_done], written.length)
    if last < written.length and rows[last].bells[tenor] != tenor { continue }

    unused_kind = kinds.size
    kind = kinds.get_or_insert(copy written.leads[first_lead..leads_done], unused_kind)
    found.push(Course {
      rows: Stretch { start: written.edges[first_lead], last },
      first_lead,
      end_lead: leads_done,
      kind,
    })

    first_lead = leads_done
  }

  found
}

// A to Z, and then A2 to Z2, and so on.
pub fn Course.name(self) -> Text {
  letter = Char(u8(65 + @kind % 26))
  if @kind < 26 { "{letter}" } else { "{letter}{@kind / 26 + 1}" }
}

// The most parts that the leads divide into, with the same methods and calls in each. One method
// with no calls is one part.
pub fn part_count(leads: [Lead]) -> Size {
  claim result > 0 and leads.size % result == 0

  if leads.all(lead => lead.call == plain and lead.method == leads[0].method) { return 1 }
  for size in 1..leads.size {
    if leads.size % size == 0 and leads[size..] == leads[..leads.size - size] {
      return leads.size / size
    }
  }

  1
}
