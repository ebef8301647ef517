// All that's worked out about a composition when it's loaded, so that drawing is quick.
import ./composition { Composition, Lead }
import ./marks
import ./music
import ./row { Stage }
import ./sections { Course }
import ./stretch { Stretch, has_row }
import ./truth { Truth }
import ./work { Work }

pub type Score {
  pub readonly title: Text,
  pub readonly stage: Stage,
  pub readonly is_spliced: Bool,
  letters: List<Char?>,  // Each method's.
  pub readonly longest_lead: Size,
  pub readonly truth: Truth,
  pub readonly leads: List<Lead>,
  pub readonly edges: List<Size>,               // As in the composition.
  pub readonly call_rows: List<Size>,           // The first row that each call alters.
  pub readonly method_change_rows: List<Size>,  // The first row after each change of method.
  pub readonly run_rows: List<Size>,            // The rows that have a run.
  pub readonly courses: List<Course>,
  pub readonly parts: Size,
  pub readonly work: Work,
}
  claim @edges.size == @leads.size + 1 and @truth.rows.size - 1 <= @edges[@leads.size]
  claim @parts > 0 and @leads.size % @parts == 0
  claim every at in 1..@truth.rows.size {
    any course in @courses { has_row(course.rows, at) }
  }

pub fn Score.new(written: Composition) -> Score {
  // What's checked and shown is what was rung, so rules 1, 2 and 5 carry over.
  claim result.truth.rows == written.ring().rows

  // Rule 9 is judged on those same rows.
  claim result.work.is_all() == work.is_all_the_work(written, result.truth.rows)

  found = Truth.new(written.ring())
  Score {
    title: written.title,
    stage: written.repertoire.stage,
    is_spliced: written.repertoire.kind is :spliced,
    letters: written.repertoire.methods.map(method => method.letter),
    longest_lead: longest_lead(written),
    leads: written.leads,
    edges: written.edges,
    call_rows: call_rows(written),
    method_change_rows: method_change_rows(written),
    run_rows: music.rows_with_runs(found.rows),
    courses: sections.courses(written, found.rows),
    parts: sections.part_count(written.leads),
    work: Work.new(written, found.rows),
    truth: found,
  }
}

// The number of the last row, which is how many changes there are.
pub fn Score.last(self) -> Size { @truth.last() }

// A lead ends with the row that the next one starts from. Row 0 counts as part of the first.
pub fn Score.lead_of(self, at: Size) -> Size {
  @edges_between(0, @leads.size).partition_point(edge => edge < at)
}

// The rows at which one of the leads `first..end` gives way to another of them.
pub fn Score.edges_between(self, first: Size, end: Size) -> [Size] { @edges[first + 1..end] }

// The rows of the lead that has row `at`, with any that it lost by being cut short.
pub fn Score.whole_lead(self, at: Size) -> Stretch {
  lead = @lead_of(at)
  Stretch { start: @edges[lead], last: @edges[lead + 1] }
}

// Whether a lead ends with this row, or would if the ringing went on that far.
pub fn Score.is_lead_end(self, at: Size) -> Bool {
  lead = @whole_lead(at)
  (at - lead.start) % lead.size() == 0
}

// The letter of the method that a row is rung in, if the composition is spliced.
pub fn Score.method_at(self, at: Size) -> Char? { @letters[@leads[@lead_of(at)].method] }

// The same, but only for a lead's first row.
pub fn Score.method_starting_at(self, at: Size) -> Char? {
  if at == @whole_lead(at).start + 1 { @method_at(at) } else { none }
}

pub fn Score.course_of(self, at: Size) -> Course {
  @courses[@courses.partition_point(course => course.rows.last < at)]
}

pub fn Score.part_size(self) -> Size { @edges[@leads.size / @parts] }
pub fn Score.part_of(self, at: Size) -> Size { max(at - 1, 0) / @part_size() }

pub fn Score.has_come_round_at(self, at: Size) -> Bool { at == @last() and @truth.comes_round() }

// Another occurrence of a row, which is the earlier one if there's a choice.
pub fn Score.link_from(self, at: Size) -> Size? {
  require at < @truth.rows.size

  // Rule 4: the link that's drawn leads to the same row, and only a row that's rung once has none.
  spec rows = @truth.rows
  claim if result is some(to) { to != at and to < rows.size and rows[to] == rows[at] }
  claim if any before in 0..at { rows[before] == rows[at] } { truth.links_back(rows, at, result) }
  claim if result is none { truth.links_forward(rows, at, none) }

  @truth.earlier[at] else @truth.later[at]
}

// The letter of the first call that's made in these rows.
pub fn Score.call_in(self, rows: Stretch) -> Char? {
  at = try marks.within(@call_rows, rows).first()
  @leads[@lead_of(at)].call
}

// The letter of the first method that's changed to in these rows.
pub fn Score.method_change_in(self, rows: Stretch) -> Char? {
  @method_at(try marks.within(@method_change_rows, rows).first())
}

pub fn Score.count_run_rows_in(self, rows: Stretch) -> Size { marks.within(@run_rows, rows).size }

pub fn Score.has_repeat_in(self, rows: Stretch) -> Bool {
  require rows.start <= rows.last

  // Rule 6: however many rows share a cell of the screen, a repeat among them is found.
  claim result == any at in rows.start + 1..=rows.last { truth.is_repeat(@truth.rows, at) }

  marks.has_any(@truth.repeats, rows)
}

pub fn Score.call_at(self, at: Size) -> Char? { @call_in(Stretch.only(at)) }
pub fn Score.has_run_at(self, at: Size) -> Bool { @count_run_rows_in(Stretch.only(at)) > 0 }
pub fn Score.has_repeat_at(self, at: Size) -> Bool { @has_repeat_in(Stretch.only(at)) }

fn longest_lead(written: Composition) -> Size {
  var longest = 0
  for lead in written.leads {
    longest = max(longest, written.repertoire.methods[lead.method].changes.size)
  }

  longest
}

fn call_rows(written: Composition) -> List<Size> {
  var rows = List<Size>()
  for index, lead in written.leads {
    call = written.repertoire.methods[lead.method].calls.get(lead.call) else continue
    rows.push(written.edges[index] + call.start + 1)
  }

  rows
}

fn method_change_rows(written: Composition) -> List<Size> {
  var rows = List<Size>()
  for index in 1..written.leads.size {
    if written.leads[index].method != written.leads[index - 1].method {
      rows.push(written.edges[index] + 1)
    }
  }

  rows
}
