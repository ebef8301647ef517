// What the screen shows, and what each key does.
import extra/term_ui as ui
import extra/tui { Run }
import ./app { App }
import ./look
import ./rows_view
import ./score { Score }
import ./truth { Truth }

pub fn show(edit app: App) {
  header(app.score)
  ui.separator()
  ui.with_size((_, lines) => {
    ui.canvas((edit frame) => rows_view.draw(edit frame, app))
    move_cursor(edit app, across: app.score.lead_size, down: 1, page: lines)
  })

  ui.separator()
  ui.label(" {describe_cursor(app)}")
  ui.label(" arrows move  q quit", style: look.muted)

  if ui.is_pressed(:char('q')) { ui.quit() }
}

// Each step is a number of rows.
fn move_cursor(edit app: App, across: Int, down: Int, page: Int) {
  if ui.is_pressed(:left) { app.move_by(-across) }
  if ui.is_pressed(:right) { app.move_by(across) }
  if ui.is_pressed(:up) { app.move_by(-down) }
  if ui.is_pressed(:down) { app.move_by(down) }
  if ui.is_pressed(:page_up) { app.move_by(-page) }
  if ui.is_pressed(:page_down) { app.move_by(page) }
  if ui.is_pressed(:home) { app.move_by(-app.cursor) }
  if ui.is_pressed(:end) { app.move_by(app.score.last() - app.cursor) }
}

fn header(score: Score) {
  counts =
    "{score.last().with_noun("change", "changes")}, {score.calls.size.with_noun("call", "calls")}"
  ui.row(gap: 2, padding: (1, 0), () => {
    ui.label(score.title, style: look.strong, width: :fill)
    ui.label(counts, style: look.muted)
  })

  ui.row(gap: 2, padding: (1, 0), () => {
    ui.styled_text([verdict(score.truth)], wraps: false, width: :fill)
  })
}

fn verdict(truth: Truth) -> Run {
  if truth.is_sound() {
    return Run { text: "✓ Sound: it comes round, and no other row repeats", style: look.good }
  }

  var faults = List<Text>()
  if not truth.repeats.is_empty() {
    faults.push(truth.repeats.size.with_noun("row repeats", "rows repeat"))
  }

  if not truth.comes_round() {
    faults.push("it ends at {truth.rows[truth.last()]}, not in rounds")
  }

  Run { text: "✗ Not sound: {faults.join(", and ")}", style: look.bad }
}

fn describe_cursor(app: App) -> Text {
  score = app.score
  var text =
    "Row {app.cursor}: {score.truth.rows[app.cursor]}, lead {score.lead_of(app.cursor) + 1}"
  for call in score.calls_in(app.cursor, app.cursor + 1) {
    text.add(", {look.call_name(call.letter)}")
  }

  text
}
