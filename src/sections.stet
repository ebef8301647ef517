// Finds the sections that a composition repeats: its courses and its parts.
import ./composition { Composition, plain }
import ./row { Row }

// The rows after `start`, up to and including `last`.
pub data Stretch { start: Size, last: Size }

pub fn Stretch.size(self) -> Size { @last - @start }

pub spec fn has_row(stretch: Stretch, at: Int) -> Bool { stretch.start < at <= stretch.last }

pub fn Stretch.split(self, longest: Size) -> List<Stretch> {
  claim result.size == (@last - @start).ceil_div(longest)
  claim every piece in result { piece.start < piece.last <= piece.start + longest }
  claim every at in @start + 1..=@last {
    any piece in result { has_row(piece, at) }
  } by {
    prove has_row(result[(at - @start - 1) / longest], at)
  }

  List.filled_by(@size().ceil_div(longest), piece => Stretch {
    start: @start + piece * longest,
    last: min(@start + (piece + 1) * longest, @last),
  })
}

// A course lasts until a lead ends with the tenor back in last place. Courses that have the same
// calls in the same leads are of one kind, and kinds are numbered as they first appear.
pub data Course { rows: Stretch, kind: Size }

pub fn courses(written: Composition, rows: [Row]) -> List<Course> {
  claim every at in 1..=written.length {
    any course in result { has_row(course.rows, at) }
  }

  tenor = written.pattern.stage - 1
  var found = List<Course>(), kinds = Map<List<Char>, Size>(), first_lead = 0
  for lead in 0..written.leads.size {
    invariant every at in 1..=min(first_lead * written.lead_size(), written.length) {
      any course in found { has_row(course.rows, at) }
    }

    leads_done = lead + 1
    last = min(leads_done * written.lead_size(), written.length)
    if last < written.length and rows[last].bells[tenor] != tenor { continue }

    unused_kind = kinds.size
    kind = kinds.get_or_insert(copy written.leads[first_lead..leads_done], unused_kind)
    found.push(Course { rows: Stretch { start: first_lead * written.lead_size(), last }, kind })
    first_lead = leads_done
  }

  found
}

// A to Z, and then A2 to Z2, and so on.
pub fn Course.name(self) -> Text {
  letter = Char(u8(65 + @kind % 26))
  if @kind < 26 { "{letter}" } else { "{letter}{@kind / 26 + 1}" }
}

// The most parts that the leads divide into, with the same calls in each. A plain course is one
// part.
pub fn part_count(leads: [Char]) -> Size {
  claim result > 0 and leads.size % result == 0

  if leads.all(letter => letter == plain) { return 1 }
  for size in 1..leads.size {
    if leads.size % size == 0 and leads[size..] == leads[..leads.size - size] {
      return leads.size / size
    }
  }

  1
}
