// Draws lines with Braille characters, each of which is two dots wide and four tall.
import extra/tui { Frame, Style }

pub const cell_width = 2
pub const cell_height = 4

const blank_braille: u32 = 0x2800
const bits: [[u8; 2]; 4] = [[0x01, 0x08], [0x02, 0x10], [0x04, 0x20], [0x40, 0x80]]

pub type Dots { columns: Size, lines: Size, cells: List<u8> }

pub fn Dots.new(columns: Size, lines: Size) -> Dots {
  Dots { columns, lines, cells: List.filled(columns * lines, u8(0)) }
}

pub fn middle_of(cell: (Int, Int)) -> (Int, Int) { (cell.0 * cell_width, cell.1 * cell_height + 1) }

// The line is straight, and whatever falls outside the picture is left out.
pub fn Dots.line(edit self, from: (Int, Int), to: (Int, Int)) {
  (across, down) = (to.0 - from.0, to.1 - from.1)
  steps = max(max(across.abs(), down.abs()), 1)
  for step in 0..=steps {
    @set(from.0 + nearest(across * step, steps), from.1 + nearest(down * step, steps))
  }
}

// Cells that have no dots keep what the frame already shows.
pub fn Dots.paint(self, edit frame: Frame, left: Int, top: Int, style: Style) {
  for at, cell in @cells {
    if cell == 0 { continue }
    glyph = Char.of(blank_braille + cell) else panic("every pattern of dots is a character")
    frame.put(left + at % @columns, top + at / @columns, "{glyph}", style)
  }
}

fn Dots.set(edit self, x: Int, y: Int) {
  if 0 <= x < @columns * cell_width and 0 <= y < @lines * cell_height {
    @cells[y / cell_height * @columns + x / cell_width] |= bits[y % cell_height][x % cell_width]
  }
}

fn nearest(top: Int, bottom: Int) -> Int { (2 * top + bottom).floor_div(2 * bottom) }

test "a line is drawn dot by dot, and cut off at the edges" {
  var picture = Dots.new(3, 1), frame = Frame.new((4, 1))
  picture.line((-2, -2), (9, 9))
  picture.line((5, 3), (5, 0))
  picture.paint(edit frame, 1, 0, Style {})
  expect frame.text().trim_end() == " ⠑⢄⢸"
}
