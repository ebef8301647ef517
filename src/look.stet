// The colors and the marks that every zoom level shares.
import extra/tui { Style }
import ./score { Score }
import ./sections { Course }

pub const muted = Style { dim: true }
pub const strong = Style { bold: true }
pub const cursor = Style { reverse: true, bold: true }
pub const line = Style { color: :numbered(33), bold: true }
pub const call = Style { color: :numbered(170), bold: true }
pub const method = Style { bold: true }  // It has no color, since a course's name has one.
pub const run = Style { color: :numbered(178), bold: true }
pub const good = Style { color: :green, bold: true }
pub const bad = Style { color: :numbered(196), bold: true }

pub const run_mark = "♪"
pub const repeat_mark = "✗"
pub const link_mark = "◆"

// The link from a row is a fault, the return to rounds, or a pointer to what comes later.
pub fn link(score: Score, at: Size) -> Style {
  if score.has_repeat_at(at) { return bad }
  if score.truth.earlier[at] is not none { good } else { muted }
}

// These can be told apart on a dark screen or a light one.
const course_colors: [u8; 7] = [37, 208, 99, 70, 211, 110, 137]

pub fn course(which: Course) -> Style {
  Style { color: :numbered(course_colors[which.kind % course_colors.size]) }
}

// For a cell that stands for several rows, of which this many have a run.
pub fn runs_mark(count: Size) -> Str {
  if count > 1 { "♫" } else { run_mark }
}

pub fn call_name(letter: Char) -> Text {
  match letter {
    'b' => "bob"
    's' => "single"
    else => "call {letter}"
  }
}

// The first of the `shown` items to draw, out of `count`, so that `current` is near the middle.
pub fn first_shown(current: Size, count: Size, shown: Size) -> Size {
  claim if current < count and shown > 0 { result <= current < result + shown }

  (current - shown / 2).clamp(0, max(count - shown, 0))
}
