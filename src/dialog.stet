// The box that the help and the table of the work are shown in.
import extra/term_ui as ui

// Returns true when the user closes it. It scrolls if it needs more than `max_lines`.
pub fn show(title: Str, max_lines: Size, contents: fn()) -> Bool {
  var is_closed = false
  ui.dialog(
    title,
    "{title} (Esc closes this)",
    width: :fixed(66),
    height: :at_most(max_lines),
    () => {
      contents()
      is_closed = ui.is_pressed(:escape) or ui.is_pressed(:char('?')) or ui.is_pressed(:enter)
      if ui.is_pressed(:char('q')) { ui.quit() }
    },
  )

  is_closed
}
