// The colors and the marks that every zoom level shares.
import extra/tui { Style }
import ./score { Score }

pub const muted = Style { dim: true }
pub const strong = Style { bold: true }
pub const cursor = Style { reverse: true, bold: true }
pub const line = Style { color: :numbered(33), bold: true }
pub const call = Style { color: :numbered(170), bold: true }
pub const run = Style { color: :numbered(178), bold: true }
pub const good = Style { color: :green, bold: true }
pub const bad = Style { color: :numbered(196), bold: true }

pub const run_mark = "♪"
pub const repeat_mark = "✗"
pub const link_mark = "◆"

// The link from a row is a fault, the return to rounds, or a pointer to what comes later.
pub fn link(score: Score, at: Size) -> Style {
  if score.has_repeat_in(at, at + 1) { return bad }
  if score.truth.earlier[at] is not none { good } else { muted }
}

pub fn call_name(letter: Char) -> Text {
  match letter {
    'b' => "bob"
    's' => "single"
    else => "call {letter}"
  }
}

// The first of the `shown` items to draw, out of `count`, so that `current` is near the middle.
pub fn first_shown(current: Size, count: Size, shown: Size) -> Size {
  claim if current < count and shown > 0 { result <= current < result + shown }

  (current - shown / 2).clamp(0, max(count - shown, 0))
}
