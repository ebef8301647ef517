// The colors and the marks that every zoom level shares.
import extra/tui { Style }

pub const muted = Style { dim: true }
pub const strong = Style { bold: true }
pub const cursor = Style { reverse: true, bold: true }
pub const line = Style { color: :numbered(33), bold: true }
pub const call = Style { color: :numbered(170), bold: true }
pub const run = Style { color: :numbered(178), bold: true }
pub const good = Style { color: :green, bold: true }
pub const bad = Style { color: :numbered(196), bold: true }

pub const run_mark = "♪"
pub const repeat_mark = "✗"

// Ringers write a bob as a dash.
pub fn call_mark(letter: Char) -> Text {
  if letter == 'b' { "-" } else { "{letter}" }
}

pub fn call_name(letter: Char) -> Text {
  match letter {
    'b' => "bob"
    's' => "single"
    else => "call {letter}"
  }
}

// The first of the `shown` items to draw, out of `count`, so that `current` is near the middle.
pub fn first_shown(current: Size, count: Size, shown: Size) -> Size {
  claim if current < count and shown > 0 { result <= current < result + shown }

  (current - shown / 2).clamp(0, max(count - shown, 0))
}
