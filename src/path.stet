// Draws the traced bell's zigzag, which ringers call the blue line.
import extra/tui { Frame }
import ./app { App }
import ./dots { Dots }
import ./look
import ./row { Bell }
import ./stretch { Stretch }

const treble = 0

// A part of the screen, in cells.
pub data Area { left: Int, top: Int, columns: Size, lines: Size }

// Draws a line to the bell's place in each of these rows, from its place in the row before. `dot`
// says where a row and a place go in the area. The treble is drawn faintly behind it if
// `with_treble`, since ringers steer by it.
pub fn draw(
  edit frame: Frame,
  app: App,
  area: Area,
  rows: Stretch,
  with_treble: Bool,
  dot: fn(Size, Bell) -> (Int, Int),
) {
  rung = app.score.truth.rows
  bells: List<Bell> = if with_treble and app.bell != treble {
    [treble, app.bell]
  } else {
    [app.bell]
  }

  for bell in bells {
    var picture = Dots.new(area.columns, area.lines)
    var from = dot(rows.start, rung[rows.start].place_of(bell))
    for at in rows.start..=rows.last {
      to = dot(at, rung[at].place_of(bell))
      picture.line(from, to)
      from = to
    }

    picture.paint(
      edit frame,
      area.left,
      area.top,
      if bell == app.bell { look.line } else { look.muted },
    )
  }
}
