// The closest zoom level, with a line of the screen for each row.
import extra/tui { Frame, Style }
import ./app { App }
import ./look
import ./row

// Where a list of rows goes on the screen.
data Listing { left: Int, number_width: Size, place_width: Size }

fn Listing.bells_column(self) -> Int { @left + @number_width + 5 }

pub fn draw(edit frame: Frame, app: App) {
  score = app.score
  listing = Listing { left: 1, number_width: "{score.last()}".size, place_width: 2 }
  first = look.first_shown(app.cursor, score.last() + 1, frame.rows)
  for at in first..min(first + frame.rows, score.last() + 1) {
    draw_row(edit frame, app, listing, at - first, at)
  }
}

fn draw_row(edit frame: Frame, app: App, listing: Listing, line: Int, at: Size) {
  score = app.score
  number = "{at}".pad_start(listing.number_width)
  if at == app.cursor {
    frame.put(listing.left, line, "▸{number} ", look.cursor)
  } else {
    frame.put(listing.left + 1, line, number, look.muted)
  }

  for call in score.calls_in(at, at + 1) {
    frame.put(listing.bells_column() - 2, line, look.call_mark(call.letter), look.call)
  }

  // Ringers rule a line under the treble's last row of a lead.
  underline = (at + 1) % score.lead_size == 0
  frame.put(listing.bells_column(), line, "", Style {})
  for place, bell in score.truth.rows[at].bells {
    if place > 0 {
      frame.append(" ".repeat(listing.place_width - 1), Style { underline })
    }

    frame.append("{row.symbol(bell)}", Style { underline })
  }
}
