// The second zoom level, which draws the path in columns, as a ringer's book does. Each column is
// headed by the row that it starts from, and each line below that stands for two rows.
import extra/tui { Frame, Style }
import ./app { App, Steps }
import ./dots
import ./look
import ./path { Area }
import ./row
import ./score { Score }

const rows_per_line = 2
const heading_lines = 2
const margin = 2  // On each side of the path, for marks.

// `span` is the number of rows in a column, and `shown` the number of columns on the screen.
data Layout { span: Size, width: Size, shown: Size }

// A column has whole leads if there's room for one, and otherwise a share of a lead, rounded up.
fn Layout.new(score: Score, columns: Size, lines: Size) -> Layout {
  room = max(lines - heading_lines, 1) * rows_per_line
  lead = score.longest_lead
  span = if lead <= room { room / lead * lead } else { lead.ceil_div(lead.ceil_div(room)) }
  width = max(score.stage, "{score.last()}".size) + 2 * margin + 1
  Layout { span, width, shown: max(columns / width, 1) }
}

pub fn steps(score: Score, columns: Size, lines: Size) -> Steps {
  layout = Layout(score, columns, lines)
  page = layout.span * layout.shown
  Steps { left: layout.span, right: layout.span, page_up: page, page_down: page }
}

pub fn draw(edit frame: Frame, app: App) {
  layout = Layout(app.score, frame.columns, frame.rows)
  count = max(app.score.last().ceil_div(layout.span), 1)
  first = look.first_shown(max(app.cursor - 1, 0) / layout.span, count, layout.shown)
  for column in first..min(first + layout.shown, count) {
    start = column * layout.span
    last = min(start + layout.span, app.score.last())
    draw_column(edit frame, app, 1 + (column - first) * layout.width + margin, start, last)
  }
}

// Draws the rows after `start`, up to and including `last`.
fn draw_column(edit frame: Frame, app: App, left: Int, start: Size, last: Size) {
  score = app.score
  frame.put(left, 0, "{start}", look.muted)
  for place, bell in score.truth.rows[start].bells {
    frame.put(
      left + place,
      1,
      "{row.symbol(bell)}",
      if bell == app.bell { look.line } else { Style {} },
    )
  }

  if start == 0 { draw_marks(edit frame, app, left, 1, 0, 1) }

  lines = (last - start).ceil_div(rows_per_line)
  for line in 0..lines {
    first = start + 1 + line * rows_per_line
    end = min(first + rows_per_line, last + 1)
    draw_marks(edit frame, app, left, heading_lines + line, first, end)

    ends_a_lead = any at in first..end { score.is_lead_end(at) }
    if ends_a_lead {
      frame.put(left, heading_lines + line, "┈".repeat(score.stage), look.muted)
    }
  }

  area = Area { left, top: heading_lines, columns: score.stage, lines }
  path.draw(
    edit frame,
    app,
    area,
    start,
    last,
    with_treble: true,
    (at, place) => (place * dots.cell_width, (at - start) * dots.cell_height / rows_per_line - 1),
  )
}

// Marks what's in the rows `first..end`.
fn draw_marks(edit frame: Frame, app: App, left: Int, line: Int, first: Int, end: Int) {
  (score, right) = (app.score, left + app.score.stage)
  if first <= app.cursor < end {
    frame.put(left - 2, line, "▸", look.cursor)
  } else if app.linked_row() is some(other) and first <= other < end {
    frame.put(left - 2, line, look.link_mark, look.link(score, app.cursor))
  }

  if score.call_in(first, end) is some(letter) { frame.put(left - 1, line, "{letter}", look.call) }

  // Rule 6: a column that's wider than the screen is the only one, and has its repeats at the left.
  if score.has_repeat_in(first, end) {
    frame.put(if right < frame.columns { right } else { 0 }, line, look.repeat_mark, look.bad)
  }

  if score.runs_in(first, end) > 0 { frame.put(right + 1, line, look.run_mark, look.run) }
}
