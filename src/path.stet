// Draws the traced bell's zigzag, which ringers call the blue line.
import extra/tui { Frame }
import ./app { App }
import ./dots { Dots }
import ./look
import ./row { Bell }

const treble = 0

// A part of the screen, in cells.
pub data Area { left: Int, top: Int, columns: Size, lines: Size }

// Joins up the bell's places in the rows `first..=last`. `dot` says where a row and a place go in
// the area. The treble is drawn faintly behind it if `with_treble`, since ringers steer by it.
pub fn draw(
  edit frame: Frame,
  app: App,
  area: Area,
  first: Size,
  last: Size,
  with_treble: Bool,
  dot: fn(Size, Bell) -> (Int, Int),
) {
  rows = app.score.truth.rows
  bells: List<Bell> = if with_treble and app.bell != treble {
    [treble, app.bell]
  } else {
    [app.bell]
  }

  for bell in bells {
    var picture = Dots.new(area.columns, area.lines), from = dot(first, rows[first].place_of(bell))
    for at in first..=last {
      to = dot(at, rows[at].place_of(bell))
      picture.line(from, to)
      from = to
    }

    picture.paint(
      edit frame,
      area.left,
      area.top,
      if bell == app.bell { look.line } else { look.muted },
    )
  }
}
