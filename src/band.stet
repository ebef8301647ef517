// A band is a stretch of rows laid across the screen, with several rows to a cell.
import extra/tui { Frame, Style }
import ./app { App }
import ./dots
import ./look
import ./path { Area }
import ./sections { Course }
import ./stretch { Stretch, has_row }

// `width` cells stand for `span` rows. Bands that share those line up, though one may end early.
pub data Band { rows: Stretch, span: Size, width: Size }
  where 0 < width <= span and 0 <= rows.start < rows.last <= rows.start + span

pub fn Band.cell_count(self) -> Size { @cell_of(@rows.last) + 1 }

// Row 0 comes before any change, and goes with the first cell of the first band.
pub fn Band.cell_of(self, at: Size) -> Size { max(at - @rows.start - 1, 0) * @width / @span }

// The rows that a cell stands for, or that several do from that one on.
pub fn Band.rows_in(self, cell: Size, cells: Size = 1) -> Stretch {
  Stretch { start: @edge(cell), last: @edge(cell + cells) }
}

// The row that a cell starts from, which is the last row of the cell before it.
fn Band.edge(self, cell: Size) -> Size {
  min(@rows.start + (cell * @span).ceil_div(@width), @rows.last)
}

// Rule 6: no row falls between two cells.
pub proof fn every_row_has_a_cell(band: Band, at: Size) {
  require has_row(band.rows, at)
  claim band.cell_of(at) < band.cell_count() <= band.width
  claim has_row(band.rows_in(band.cell_of(at)), at)
}

pub fn Band.draw_courses(self, edit frame: Frame, app: App, left: Int, line: Int) {
  for cell in 0..@cell_count() {
    frame.put(left + cell, line, "━", look.course(app.score.course_of(@rows_in(cell).first())))
  }
}

// Each course's name at its start, if there's room, and each call's letter.
pub fn Band.draw_labels(self, edit frame: Frame, app: App, left: Int, line: Int) {
  score = app.score
  for cell in 0..@cell_count() {
    course = score.course_of(@rows_in(cell).first())
    is_first_cell = cell == 0 or not course.rows.has(@rows_in(cell - 1).first())
    if is_first_cell and @has_room_for_name(app, course, cell) {
      frame.put(left + cell, line, course.name(), Style { ..look.course(course), reverse: true })
    }

    // A call has its course's color, so that sections still show when every cell has a call.
    if score.call_in(@rows_in(cell)) is some(letter) {
      frame.put(left + cell, line, "{letter}", Style { ..look.course(course), bold: true })
    }
  }
}

// A name has to leave some of its course in sight. Nothing may cut it off or be drawn over it,
// since a part of A2 would name another course.
fn Band.has_room_for_name(self, app: App, course: Course, cell: Size) -> Bool {
  cells = course.name().size
  under = @rows_in(cell, cells)
  is_covered = app.score.call_in(under) is not none
    or under.has(app.cursor)
    or (app.linked_row() is some(other) and under.has(other))

  under.last < course.rows.last and cell + cells <= @cell_count() and not is_covered
}

pub fn Band.draw_runs(self, edit frame: Frame, app: App, left: Int, line: Int) {
  for cell in 0..@cell_count() {
    count = app.score.count_run_rows_in(@rows_in(cell))
    if count > 0 {
      frame.put(left + cell, line, look.runs_mark(count), look.run)
    }
  }
}

pub fn Band.draw_method_changes(self, edit frame: Frame, app: App, left: Int, line: Int) {
  for cell in 0..@cell_count() {
    if app.score.method_change_in(@rows_in(cell)) is some(letter) {
      frame.put(left + cell, line, "{letter}", look.method)
    }
  }
}

pub fn Band.draw_repeats(self, edit frame: Frame, app: App, left: Int, line: Int) {
  for cell in 0..@cell_count() {
    if app.score.has_repeat_in(@rows_in(cell)) {
      frame.put(left + cell, line, look.repeat_mark, look.bad)
    }
  }
}

// The path runs from left to right, with the first place at the top.
pub fn Band.draw_path(self, edit frame: Frame, app: App, left: Int, top: Int, lines: Size) {
  // If the band ends early, its last dot can fall just after its last cell.
  area = Area { left, top, columns: @width, lines }
  dots_per_place = lines * dots.cell_height / app.score.stage
  path.draw(
    edit frame,
    app,
    area,
    @rows,
    with_treble: false,
    (at, place) => (
      (at - @rows.start) * (@width * dots.cell_width - 1) / @span,
      place * dots_per_place,
    ),
  )
}
