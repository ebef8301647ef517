// What the screen shows, and what each key does.
import extra/term_ui as ui
import ./app { App }

pub fn show(edit app: App) {
  ui.column(height: :fill, () => for row in app.rows { ui.label("{row}") })
  if ui.is_pressed(:char('q'), help: "quit") { ui.quit() }
  ui.key_help()
}
