// The second zoom level, which draws the path in columns, as a ringer's book does. Each column is
// headed by the row that it starts from, and each line below that stands for two rows.
import extra/tui { Frame, Style }
import ./app { App, Steps }
import ./dots
import ./look
import ./path { Area }
import ./row
import ./score { Score }
import ./stretch { Stretch }

const rows_per_line = 2
const heading_lines = 2
const margin = 2  // On each side of the path, for marks.

// `room` is the most rows that a column can have, and `shown` the number of columns on the screen.
data Layout { room: Size, width: Size, shown: Size }

fn Layout.new(score: Score, columns: Size, lines: Size) -> Layout {
  room = max(lines - heading_lines, 1) * rows_per_line
  width = max(score.stage, "{score.last()}".size) + 2 * margin + 1
  Layout { room, width, shown: max(columns / width, 1) }
}

// A column has whole leads if there's room for one, and otherwise a share of a lead, rounded up.
// In spliced, each lead starts a new column. The last column may run past the last row.
fn Layout.column_of(self, score: Score, at: Size) -> Stretch {
  lead = score.whole_lead(at)
  size = lead.size()
  span = if size <= @room { @room / size * size } else { size.ceil_div(size.ceil_div(@room)) }
  origin = if score.is_spliced { lead.start } else { 0 }
  start = origin + max(at - origin - 1, 0) / span * span
  Stretch {
    start,
    last: if score.is_spliced { min(start + span, lead.last) } else { start + span },
  }
}

// The columns for a screenful on each side of the cursor's, and the index of the cursor's own.
fn Layout.columns_near(self, app: App) -> (List<Stretch>, Size) {
  var columns: List<Stretch> = [@column_of(app.score, app.cursor)]
  while columns.size <= @shown and columns[0].start > 0 {
    columns.insert(0, @column_of(app.score, columns[0].start))
  }

  here = columns.size - 1
  for index in here..here + @shown {
    if columns[index].last >= app.score.last() { break }
    columns.push(@column_of(app.score, columns[index].last + 1))
  }

  (columns, here)
}

pub fn steps(app: App, screen_columns: Size, lines: Size) -> Steps {
  (layout, at, last) = (Layout(app.score, screen_columns, lines), app.cursor, app.score.last())
  (columns, here) = layout.columns_near(app)
  Steps {
    left: at - (level_with(at, columns, here, -1) else 0),
    right: (level_with(at, columns, here, 1) else last) - at,
    page_up: at - (level_with(at, columns, here, -layout.shown) else 0),
    page_down: (level_with(at, columns, here, layout.shown) else last) - at,
  }
}

// The row that's as far down another column as `at` is down its own, if there's such a column. The
// foot of one is level with the foot of any other.
fn level_with(at: Size, columns: [Stretch], here: Size, across: Int) -> Size? {
  (own, other) = (columns[here], try columns.get(here + across))
  if at == own.last { other.last } else { min(other.start + at - own.start, other.last) }
}

pub fn draw(edit frame: Frame, app: App) {
  layout = Layout(app.score, frame.columns, frame.rows)
  (columns, here) = layout.columns_near(app)
  first = look.first_shown(here, columns.size, layout.shown)
  for index, column in columns[first..].first_items(layout.shown) {
    rows = Stretch { ..column, last: min(column.last, app.score.last()) }
    draw_column(edit frame, app, 1 + index * layout.width + margin, rows)
  }
}

fn draw_column(edit frame: Frame, app: App, left: Int, rows: Stretch) {
  (score, start) = (app.score, rows.start)
  frame.put(left, 0, "{start}", look.muted)
  if score.method_starting_at(rows.first()) is some(letter) {
    frame.put(left - margin, 0, "{letter}", look.method)
  }

  for place, bell in score.truth.rows[start].bells {
    frame.put(
      left + place,
      1,
      "{row.symbol(bell)}",
      if bell == app.bell { look.line } else { Style {} },
    )
  }

  if start == 0 { draw_marks(edit frame, app, left, 1, Stretch.only(0)) }

  lines = rows.size().ceil_div(rows_per_line)
  for line in 0..lines {
    above = start + line * rows_per_line
    on_line = Stretch { start: above, last: min(above + rows_per_line, rows.last) }
    draw_marks(edit frame, app, left, heading_lines + line, on_line)

    ends_a_lead = any at in on_line.first()..=on_line.last { score.is_lead_end(at) }
    if ends_a_lead {
      frame.put(left, heading_lines + line, "┈".repeat(score.stage), look.muted)
    }
  }

  area = Area { left, top: heading_lines, columns: score.stage, lines }
  path.draw(
    edit frame,
    app,
    area,
    rows,
    with_treble: true,
    (at, place) => (place * dots.cell_width, (at - start) * dots.cell_height / rows_per_line - 1),
  )
}

// Marks what's in the rows that one line stands for.
fn draw_marks(edit frame: Frame, app: App, left: Int, line: Int, rows: Stretch) {
  (score, right) = (app.score, left + app.score.stage)
  if rows.has(app.cursor) {
    frame.put(left - 2, line, "▸", look.cursor)
  } else if app.linked_row() is some(other) and rows.has(other) {
    frame.put(left - 2, line, look.link_mark, look.link(score, app.cursor))
  }

  if score.call_in(rows) is some(letter) { frame.put(left - 1, line, "{letter}", look.call) }

  // Rule 6: a column that's wider than the screen is the only one, and has its repeats at the left.
  if score.has_repeat_in(rows) {
    frame.put(if right < frame.columns { right } else { 0 }, line, look.repeat_mark, look.bad)
  }

  if score.count_run_rows_in(rows) > 0 { frame.put(right + 1, line, look.run_mark, look.run) }
}
