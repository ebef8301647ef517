// The closest zoom level, with a line of the screen for each row.
import extra/tui { Frame, Style }
import ./app { App, Steps }
import ./dots
import ./look
import ./music
import ./path { Area }
import ./row
import ./score { Score }
import ./stretch { Stretch }

const margin = 1       // Before the main listing.
const listing_gap = 2  // Between that and the listing of the other occurrence.
const gap = 1          // Between two parts of a line.
const mark_width = 1   // Of the cursor, a repeat's or a run's mark, or a letter.
const link_prefix = "= "

// How many dots across and down its cell the path passes through a place.
const dot_inset = 1

// The columns for each bell, with a space after it and with none.
const wide_place = 2
const narrow_place = 1

// Where a list of rows goes on the screen. A line has the cursor, the row's number, a repeat's
// mark, a method's letter if it's spliced, a call's letter, the bells, the path, a run's mark and a
// link:
//
//     ▸120 ✗Lb 1 2 3 4 6 5    ⢀⠔⠁     ♪ = 24
data Listing { left: Int, number_width: Size, method_width: Size, stage: Size, place_width: Size }

fn Listing.number_column(self) -> Int { @left + mark_width }
fn Listing.repeat_column(self) -> Int { @number_column() + @number_width + gap }
fn Listing.method_column(self) -> Int { @repeat_column() + mark_width }
fn Listing.call_column(self) -> Int { @method_column() + @method_width }
fn Listing.bells_column(self) -> Int { @call_column() + mark_width + gap }
fn Listing.path_column(self) -> Int { @bells_column() + @bells_width() + gap }
fn Listing.run_column(self) -> Int { @path_column() + @bells_width() }
fn Listing.link_column(self) -> Int { @run_column() + mark_width + gap }
fn Listing.end_column(self) -> Int { @link_column() + link_prefix.size + @number_width }

// The path is as wide as the bells.
fn Listing.bells_width(self) -> Size { @stage * @place_width }

// The bells close up if the listing needs more columns than the screen has.
fn Listing.fitted(self, needed: Int, columns: Size) -> Listing {
  if needed <= columns { self } else { Listing { ..self, place_width: narrow_place } }
}

pub fn steps(app: App, lines: Size) -> Steps {
  (left, right) = app.lead_steps()
  Steps { left, right, page_up: lines, page_down: lines }
}

pub fn draw(edit frame: Frame, app: App) {
  score = app.score
  roomy = Listing {
    left: margin,
    number_width: "{score.last()}".size,
    method_width: if score.is_spliced { mark_width } else { 0 },
    stage: score.stage,
    place_width: wide_place,
  }

  listing = roomy.fitted(roomy.end_column(), frame.columns)
  first = look.first_shown(app.cursor, score.last() + 1, frame.rows)
  for at in first..min(first + frame.rows, score.last() + 1) {
    draw_row(edit frame, app, listing, at - first, at)
    if score.has_run_at(at) {
      frame.put(listing.run_column(), at - first, look.run_mark, look.run)
    }

    draw_link(edit frame, score, listing, at - first, at)
  }

  draw_other_occurrence(edit frame, app, listing, app.cursor - first)

  // The path starts and ends a row out of sight, so that it runs to the edges.
  area = Area {
    left: listing.path_column(),
    top: 0,
    columns: listing.bells_width(),
    lines: frame.rows,
  }

  path.draw(
    edit frame,
    app,
    area,
    Stretch { start: max(first - 1, 0), last: min(first + frame.rows, score.last()) },
    with_treble: true,
    (at, place) => (
      place * listing.place_width * dots.cell_width + dot_inset,
      (at - first) * dots.cell_height + dot_inset,
    ),
  )
}

// Rule 4: a link that doesn't fit is left out, since a part of its number would name another row.
fn draw_link(edit frame: Frame, score: Score, listing: Listing, line: Int, at: Size) {
  other = score.link_from(at) else return
  link = "{link_prefix}{other}"
  if listing.link_column() + link.size <= frame.columns {
    frame.put(listing.link_column(), line, link, look.link(score, at))
  }
}

// If there's room, lists the rows around the other end of the cursor's link, level with the cursor.
fn draw_other_occurrence(edit frame: Frame, app: App, beside: Listing, cursor_line: Int) {
  other = app.linked_row() else return

  // This listing has no path and no links, so it ends where its path would start.
  roomy = Listing { ..beside, left: beside.end_column() + listing_gap }
  listing = roomy.fitted(roomy.path_column(), frame.columns)
  if listing.path_column() > frame.columns { return }

  for line in 0..frame.rows {
    at = other + line - cursor_line
    if 0 <= at <= app.score.last() { draw_row(edit frame, app, listing, line, at) }
  }

  // The arrow takes the place of the cursor's link, and its head is in the listing's first column.
  arrow = "─".repeat(listing.left - beside.link_column())
  frame.put(
    beside.link_column(),
    cursor_line,
    "{arrow}▶{"{other}".pad_start(listing.number_width)}",
    look.link(app.score, app.cursor),
  )
}

fn draw_row(edit frame: Frame, app: App, listing: Listing, line: Int, at: Size) {
  score = app.score
  number = "{at}".pad_start(listing.number_width)
  if at == app.cursor {
    frame.put(listing.left, line, "▸{number} ", look.cursor)
  } else {
    frame.put(listing.number_column(), line, number, look.muted)
  }

  if score.call_at(at) is some(letter) {
    frame.put(listing.call_column(), line, "{letter}", look.call)
  }

  if score.method_starting_at(at) is some(letter) {
    frame.put(listing.method_column(), line, "{letter}", look.method)
  }

  if score.has_repeat_at(at) {
    frame.put(listing.repeat_column(), line, look.repeat_mark, look.bad)
  }

  // Ringers rule a line under the treble's last row of a lead.
  underline = score.is_lead_end(at + 1)
  runs: List<music.Run> = if at > 0 { music.runs_in(score.truth.rows[at]) } else { [] }
  frame.put(listing.bells_column(), line, "", Style {})
  for place, bell in score.truth.rows[at].bells {
    if place > 0 {
      frame.append(" ".repeat(listing.place_width - 1), Style { underline })
    }

    is_in_run = runs.any(run => run.first <= place < run.end)
    style = if bell == app.bell { look.line } else if is_in_run { look.run } else { Style {} }
    frame.append("{row.symbol(bell)}", Style { ..style, underline })
  }
}
