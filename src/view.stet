// What the screen shows, and what each key does.
import io
import extra/term_ui as ui
import extra/tui { Frame, Run }
import ./app { App, Steps }
import ./header
import ./help
import ./leads_view
import ./look
import ./map_view
import ./row
import ./rows_view
import ./score { Score }
import ./work_view

// The smallest screen that shows a composition.
const min_columns = 20
const min_lines = 9

pub fn show(edit app: App) {
  // Rule 12: no key reads a file that could keep it waiting. Each is looked at first, and it's an
  // ordinary one, or else nothing that can be opened as a file.
  claim before io.read_text(path, _) {
    last io.stat(seen) returned found
      and identical(seen, path)
      and found?.kind is none | some(:file | :folder | :socket)
  }

  claim never uses files except [io.stat, io.read_text]

  ui.with_size((columns, lines) => {
    if columns < min_columns or lines < min_lines {
      ask_to_enlarge()
    } else {
      show_composition(edit app, columns, lines)
    }
  })

  if ui.is_pressed(:char('q')) { ui.quit() }
}

fn ask_to_enlarge() {
  ui.canvas((edit frame) => frame.put(0, 0, "Enlarge to {min_columns}x{min_lines}", look.strong))
  _ = ui.is_pressed(:char('z'), mods: :ctrl)  // It would otherwise suspend the program.
}

fn show_composition(edit app: App, screen_columns: Size, screen_lines: Size) {
  ui.intercept_keys(_ => {
    app.notice.clear()
    false
  })

  header.show(app, screen_columns)
  ui.separator()
  ui.with_size((columns, lines) => {
    ui.canvas((edit frame) => draw(edit frame, app))
    move_cursor(edit app, steps(app, columns, lines))
  })

  ui.canvas(height: :fixed(1), (edit frame) => map_view.draw_overview(edit frame, app))
  status_line(app)
  ui.label(
    " - + zoom  b bell  r repeat  m music  c call  Enter link  ? help  q quit",
    style: look.muted,
  )

  choose_bell(edit app)
  jump(edit app)
  if ui.is_pressed(:char('-')) { app.zoom_by(1) }
  if ui.is_pressed(:char('+')) or ui.is_pressed(:char('=')) { app.zoom_by(-1) }
  if ui.is_pressed(:char('l')) { app.reload() }
  if ui.is_pressed(:char('?')) { app.dialog = :help }
  if ui.is_pressed(:char('w')) { app.dialog = :work }
  show_dialog(edit app, screen_lines)
}

fn show_dialog(edit app: App, screen_lines: Size) {
  open = app.dialog else return

  // Rule 8: a dialog is centered, and mustn't cover the verdict.
  max_lines = screen_lines - 2 * header.lines
  is_closed = match open {
    :help => help.show(max_lines)
    :work => work_view.show(app.score, max_lines)
  }

  if is_closed { app.dialog = none }
}

fn draw(edit frame: Frame, app: App) {
  match app.zoom {
    :rows => rows_view.draw(edit frame, app)
    :leads => leads_view.draw(edit frame, app)
    :courses => map_view.draw(edit frame, app, map_view.by_course(app.score, frame.rows))
    :whole => map_view.draw(edit frame, app, map_view.whole(app.score, frame.columns, frame.rows))
  }
}

fn steps(app: App, columns: Size, lines: Size) -> Steps {
  match app.zoom {
    :rows => rows_view.steps(app, lines)
    :leads => leads_view.steps(app, columns, lines)
    :courses => map_view.steps(app, map_view.by_course(app.score, lines), columns, lines)
    :whole => map_view.steps(app, map_view.whole(app.score, columns, lines), columns, lines)
  }
}

fn move_cursor(edit app: App, step: Steps) {
  if ui.is_pressed(:left) { app.move_by(-step.left) }
  if ui.is_pressed(:right) { app.move_by(step.right) }
  if ui.is_pressed(:up) { app.move_by(-step.up) }
  if ui.is_pressed(:down) { app.move_by(step.down) }
  if ui.is_pressed(:page_up) { app.move_by(-step.page_up) }
  if ui.is_pressed(:page_down) { app.move_by(step.page_down) }
  if ui.is_pressed(:home) { app.move_by(-app.cursor) }
  if ui.is_pressed(:end) { app.move_by(app.score.last() - app.cursor) }
}

fn jump(edit app: App) {
  if ui.is_pressed(:char('r')) { app.go_to_next(:repeat, :forward) }
  if ui.is_pressed(:char('R')) { app.go_to_next(:repeat, :backward) }
  if ui.is_pressed(:char('c')) { app.go_to_next(:call, :forward) }
  if ui.is_pressed(:char('C')) { app.go_to_next(:call, :backward) }
  if ui.is_pressed(:char('m')) { app.go_to_next(:run, :forward) }
  if ui.is_pressed(:char('M')) { app.go_to_next(:run, :backward) }
  if ui.is_pressed(:char('s')) { app.go_to_next(:method_change, :forward) }
  if ui.is_pressed(:char('S')) { app.go_to_next(:method_change, :backward) }
  if ui.is_pressed(:enter) { app.follow_link(:backward) }

  // Some terminals send Backspace as Ctrl-H.
  if ui.is_pressed(:backspace) or ui.is_pressed(:char('h'), mods: :ctrl) {
    app.follow_link(:forward)
  }
}

fn choose_bell(edit app: App) {
  if ui.is_pressed(:char('b')) { app.trace_next(1) }
  if ui.is_pressed(:char('B')) { app.trace_next(-1) }
  for bell in 0..app.score.stage {
    if row.symbol(bell).is_digit() and ui.is_pressed(:char(row.symbol(bell))) {
      app.trace_bell(bell)
    }
  }
}

fn status_line(app: App) {
  if not app.notice.is_empty() { return ui.label(" {app.notice}", style: look.strong) }

  (score, at) = (app.score, app.cursor)
  var runs: List<Run> = [Run { text: " Row {at}: {score.truth.rows[at]}" }]
  if score.truth.earlier[at] is some(other) {
    runs.push(
      if score.has_repeat_at(at) {
        Run { text: ", repeats row {other} (Enter)", style: look.bad }
      } else {
        Run { text: ", comes round", style: look.good }
      }
    )
  }

  if score.truth.later[at] is some(other) {
    runs.push(Run { text: ", again at {other} (Backspace)" })
  }

  if score.call_at(at) is some(letter) {
    runs.push(Run { text: ", {look.call_name(letter)}", style: look.call })
  }

  // If there isn't room for both, the link matters more.
  ui.row(gap: 2, () => {
    ui.styled_text(runs, wraps: false)
    ui.label("{section_name(score, at)} ", style: look.muted, align: :right, width: :fill)
  })
}

fn section_name(score: Score, at: Size) -> Text {
  part = if score.parts > 1 { "part {score.part_of(at) + 1}/{score.parts}, " } else { "" }
  method = if score.method_at(at) is some(letter) { " ({letter})" } else { "" }
  "{part}course {score.course_of(at).name()}, lead {score.lead_of(at) + 1}{method}"
}
