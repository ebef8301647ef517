// The farthest zoom levels, which stack bands so that repeating sections line up.
import extra/tui { Frame, Style }
import ./app { App, Steps }
import ./band { Band }
import ./dots { Dots }
import ./look
import ./score { Score }
import ./stretch { Stretch, has_row }

// A band's runs, its sections and its repeats. Its path comes below those.
const lines_without_path = 3

// With more rows than this to a cell, the path is only a smear.
const most_rows_per_path_cell = 6

// `span` is the number of rows across the screen, and `pitch` the lines from one band to the next.
pub data Layout { stretches: List<Stretch>, span: Size, path_lines: Size, pitch: Size }

// Rule 6: every row after the first is in a band, and no band has more rows than the span.
spec fn has_every_row(layout: Layout, score: Score) -> Bool {
  (every stretch in layout.stretches { stretch.last - stretch.start <= layout.span })
    and every at in 1..score.truth.rows.size {
      any stretch in layout.stretches { has_row(stretch, at) }
    }
}

// A band for each course. One with more leads than any plain course is continued on another band.
pub fn by_course(score: Score, lines: Size) -> Layout {
  claim has_every_row(result, score)

  stretches = score.courses.flat_map(course => {
    course.rows.split(score.edges_between(course.first_lead, course.end_lead), score.stage)
  })

  span = longest(stretches)

  // The path is drawn large if three bands still fit.
  path_lines = max(path_height(score, lines / 3), min(path_height(score, lines), least_path(score)))
  Layout { stretches, span, path_lines, pitch: path_lines + lines_without_path }
}

// Everything at once. Each band has whole parts, so that they line up, or else whole leads.
pub fn whole(score: Score, columns: Size, lines: Size) -> Layout {
  claim has_every_row(result, score)
  claim if lines >= 3 {
    result.pitch >= 3 + result.path_lines and result.stretches.size * result.pitch <= lines
  }

  most_bands = max(lines / lines_without_path, 1)
  (unit, count) = if score.parts > 1 {
    (score.part_size(), score.parts)
  } else {
    (score.longest_lead, score.leads.size)
  }

  // A short composition fills a band before it starts another.
  units_per_band = max(count.ceil_div(most_bands), band_room(score, columns) / unit)
  leads_per_band = units_per_band * (score.leads.size / count)
  all_rows = Stretch { start: 0, last: score.last() }
  stretches = all_rows.split(score.edges_between(0, score.leads.size), leads_per_band)
  span = longest(stretches)
  prove stretches.size <= most_bands

  band_lines = lines / stretches.size
  is_path_clear = span <= band_room(score, columns) * most_rows_per_path_cell
  path_lines = if is_path_clear { path_height(score, band_lines) } else { 0 }
  tight = path_lines + lines_without_path
  Layout { stretches, span, path_lines, pitch: if band_lines > tight { tight + 1 } else { tight } }
}

fn longest(stretches: [Stretch]) -> Size {
  stretches.map(stretch => stretch.size()).max() else panic("a composition has a band")
}

fn least_path(score: Score) -> Size { score.stage.ceil_div(dots.cell_height) }

// The lines for the path in a band this tall, with two dots to a place, or one, or none.
fn path_height(score: Score, band_lines: Size) -> Size {
  min(max(band_lines - lines_without_path, 0) / least_path(score), 2) * least_path(score)
}

pub fn steps(app: App, layout: Layout, columns: Size, lines: Size) -> Steps {
  (at, here, page) = (app.cursor, layout.index_of(app.cursor), layout.shown(lines))
  rows_per_cell = layout.span.ceil_div(layout.band(app.score, here, columns).width)
  (left, right) = app.lead_steps(least: rows_per_cell)
  Steps {
    left,
    right,
    up: at - (layout.level_with(at, here - 1) else at),
    down: (layout.level_with(at, here + 1) else at) - at,
    page_up: at - (layout.level_with(at, here - page) else 0),
    page_down: (layout.level_with(at, here + page) else app.score.last()) - at,
  }
}

pub fn draw(edit frame: Frame, app: App, layout: Layout) {
  score = app.score
  (count, shown) = (layout.stretches.size, layout.shown(frame.rows))
  first = look.first_shown(layout.index_of(app.cursor), count, shown)
  left = heading_width(score, frame.columns)
  cursor = layout.spot(score, app.cursor, first, frame.columns)
  linked = app.linked_row().map(other => layout.spot(score, other, first, frame.columns))
  if linked is some(other) { draw_link(edit frame, app, cursor, other) }

  // One more band is drawn if there's room for its marks, though its path may be cut off.
  for index in first..min(first + shown + 1, count) {
    top = (index - first) * layout.pitch
    if index > first and top + lines_without_path > frame.rows { break }

    each = layout.band(score, index, frame.columns)
    frame.put(1, top, "{each.rows.start}", look.muted)
    if left > score.stage + 1 {
      frame.put(1, top + 1, "{score.truth.rows[each.rows.start]}", look.strong)
    }

    each.draw_runs(edit frame, app, left, top)
    each.draw_courses(edit frame, app, left, top + 1)
    each.draw_labels(edit frame, app, left, top + 1)
    each.draw_method_changes(edit frame, app, left, top + 2)  // Rule 6: repeats go over these.
    each.draw_repeats(edit frame, app, left, top + 2)
    each.draw_path(edit frame, app, left, top + lines_without_path, layout.path_lines)
  }

  if linked is some((column, line)) and line + 1 < frame.rows {
    frame.put(column, line, look.link_mark, look.link(score, app.cursor))
  }

  frame.put(cursor.0, cursor.1, "▾", look.cursor)
}

// The whole composition on one line, which shows where a closer view has got to.
pub fn draw_overview(edit frame: Frame, app: App) {
  (last, width) = (app.score.last(), frame.columns)
  if width == 0 { return }

  overview = Band { rows: Stretch { start: 0, last }, span: last, width: min(width, last) }
  frame.put(0, 0, "─".repeat(width), look.muted)
  overview.draw_courses(edit frame, app, 0, 0)
  overview.draw_repeats(edit frame, app, 0, 0)

  // Rule 6: the cursor takes the mark and the color of a repeat that it covers.
  cell = overview.cell_of(app.cursor)
  if app.score.has_repeat_in(overview.rows_in(cell)) {
    frame.put(cell, 0, look.repeat_mark, Style { ..look.cursor, color: look.bad.color })
  } else {
    frame.put(cell, 0, "▴", look.cursor)
  }
}

// A line from the cursor toward the other occurrence of its row, unless the cursor is at the start
// or at the return to rounds.
fn draw_link(edit frame: Frame, app: App, from: (Int, Int), to: (Int, Int)) {
  if app.cursor == 0 or app.score.has_come_round_at(app.cursor) { return }

  var picture = Dots.new(frame.columns, frame.rows)
  picture.line(dots.middle_of(from), dots.middle_of(to))
  picture.paint(edit frame, 0, 0, look.link(app.score, app.cursor))
}

// Each band is headed by the number of the row that it starts from, and by that row if there's
// room.
fn heading_width(score: Score, columns: Size) -> Size {
  max("{score.last()}".size, if score.stage * 6 <= columns { score.stage } else { 0 }) + 2
}

fn band_room(score: Score, columns: Size) -> Size {
  max(columns - heading_width(score, columns) - 1, 1)
}

fn Layout.shown(self, lines: Size) -> Size { max(lines / @pitch, 1) }

fn Layout.index_of(self, at: Size) -> Size {
  @stretches.partition_point(stretch => stretch.last < at)
}

fn Layout.band(self, score: Score, index: Size, columns: Size) -> Band {
  width = min(band_room(score, columns), @span)
  Band { rows: @stretches[index], span: @span, width }
}

// The column and the line of a row, when band `first` is at the top. It may be off the screen.
fn Layout.spot(self, score: Score, at: Size, first: Size, columns: Size) -> (Int, Int) {
  index = @index_of(at)
  column = heading_width(score, columns) + @band(score, index, columns).cell_of(at)
  (column, (index - first) * @pitch + 1)
}

// The row that's as far along band `index` as `at` is along its own, if there's such a band.
fn Layout.level_with(self, at: Size, index: Int) -> Size? {
  other = try @stretches.get(index)
  min(other.start + max(at - @stretches[@index_of(at)].start, 1), other.last)
}
