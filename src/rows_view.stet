// The closest zoom level, with a line of the screen for each row.
import extra/tui { Frame, Style }
import ./app { App, Steps }
import ./dots
import ./look
import ./music
import ./path { Area }
import ./row
import ./score { Score }
import ./stretch { Stretch }

// Where a list of rows goes on the screen.
data Listing { left: Int, number_width: Size, method_width: Size, stage: Size, place_width: Size }

fn Listing.bells_column(self) -> Int { @left + @number_width + @method_width + 5 }
fn Listing.bells_width(self) -> Size { @stage * @place_width }
fn Listing.path_column(self) -> Int { @bells_column() + @bells_width() + 1 }
fn Listing.marks_column(self) -> Int { @path_column() + @bells_width() }
fn Listing.link_column(self) -> Int { @marks_column() + 2 }
fn Listing.end_column(self) -> Int { @link_column() + 2 + @number_width }

pub fn steps(app: App, lines: Size) -> Steps {
  (left, right) = app.lead_steps()
  Steps { left, right, page_up: lines, page_down: lines }
}

pub fn draw(edit frame: Frame, app: App) {
  score = app.score
  roomy = Listing {
    left: 1,
    number_width: "{score.last()}".size,
    method_width: if score.is_spliced { 1 } else { 0 },
    stage: score.stage,
    place_width: 2,
  }

  listing = if roomy.end_column() <= frame.columns {
    roomy
  } else {
    Listing { ..roomy, place_width: 1 }
  }

  first = look.first_shown(app.cursor, score.last() + 1, frame.rows)
  for at in first..min(first + frame.rows, score.last() + 1) {
    draw_row(edit frame, app, listing, at - first, at)
    if score.has_run_at(at) {
      frame.put(listing.marks_column(), at - first, look.run_mark, look.run)
    }

    draw_link(edit frame, score, listing, at - first, at)
  }

  draw_other_occurrence(edit frame, app, listing, app.cursor - first)

  // The path starts and ends a row out of sight, so that it runs to the edges.
  area = Area {
    left: listing.path_column(),
    top: 0,
    columns: listing.bells_width(),
    lines: frame.rows,
  }

  path.draw(
    edit frame,
    app,
    area,
    Stretch { start: max(first - 1, 0), last: min(first + frame.rows, score.last()) },
    with_treble: true,
    (at, place) => (
      place * listing.place_width * dots.cell_width + 1,
      (at - first) * dots.cell_height + 1,
    ),
  )
}

// Rule 4: a link that doesn't fit is left out, since a part of its number would name another row.
fn draw_link(edit frame: Frame, score: Score, listing: Listing, line: Int, at: Size) {
  other = score.link_from(at) else return
  link = "= {other}"
  if listing.link_column() + link.size <= frame.columns {
    frame.put(listing.link_column(), line, link, look.link(score, at))
  }
}

// If there's room, lists the rows around the other end of the cursor's link, level with the cursor.
fn draw_other_occurrence(edit frame: Frame, app: App, beside: Listing, cursor_line: Int) {
  other = app.linked_row() else return
  wide = Listing { ..beside, left: beside.link_column() + beside.number_width + 4 }
  listing = if wide.path_column() <= frame.columns {
    wide
  } else {
    Listing { ..wide, place_width: 1 }
  }

  if listing.path_column() > frame.columns { return }

  for line in 0..frame.rows {
    at = other + line - cursor_line
    if 0 <= at <= app.score.last() { draw_row(edit frame, app, listing, line, at) }
  }

  arrow = "─".repeat(beside.number_width + 4)
  frame.put(
    beside.link_column(),
    cursor_line,
    "{arrow}▶{"{other}".pad_start(listing.number_width)}",
    look.link(app.score, app.cursor),
  )
}

fn draw_row(edit frame: Frame, app: App, listing: Listing, line: Int, at: Size) {
  score = app.score
  number = "{at}".pad_start(listing.number_width)
  if at == app.cursor {
    frame.put(listing.left, line, "▸{number} ", look.cursor)
  } else {
    frame.put(listing.left + 1, line, number, look.muted)
  }

  if score.call_at(at) is some(letter) {
    frame.put(listing.bells_column() - 2, line, "{letter}", look.call)
  }

  if score.method_starting_at(at) is some(letter) {
    frame.put(listing.bells_column() - 3, line, "{letter}", look.method)
  }

  if score.has_repeat_at(at) {
    frame.put(listing.bells_column() - 3 - listing.method_width, line, look.repeat_mark, look.bad)
  }

  // Ringers rule a line under the treble's last row of a lead.
  underline = score.is_lead_end(at + 1)
  runs: List<music.Run> = if at > 0 { music.runs_in(score.truth.rows[at]) } else { [] }
  frame.put(listing.bells_column(), line, "", Style {})
  for place, bell in score.truth.rows[at].bells {
    if place > 0 {
      frame.append(" ".repeat(listing.place_width - 1), Style { underline })
    }

    is_in_run = runs.any(run => run.first <= place < run.end)
    style = if bell == app.bell { look.line } else if is_in_run { look.run } else { Style {} }
    frame.append("{row.symbol(bell)}", Style { ..style, underline })
  }
}
