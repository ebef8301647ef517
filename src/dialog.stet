// The box that the help and the table of the work are shown in.
import extra/term_ui as ui

// Returns true when the user closes it, by Esc, Enter or one of `closing_keys`. It scrolls if it
// needs more than `max_lines`.
pub fn show(title: Str, closing_keys: [Char], max_lines: Size, contents: fn()) -> Bool {
  var is_closed = false
  ui.dialog(
    title,
    "{title} (Esc closes this)",
    width: :fixed(66),
    height: :at_most(max_lines),
    () => {
      contents()
      is_closed = ui.is_pressed(:escape)
        or ui.is_pressed(:enter)
        or closing_keys.any(key => ui.is_pressed(:char(key)))
      if ui.is_pressed(:char('q')) { ui.quit() }
    },
  )

  is_closed
}
