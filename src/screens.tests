// Runs the view with no terminal, for other modules' tests.
import extra/term_ui as ui
import extra/tui { Frame, Style }
import ./app { App }
import ./score { Score }
import ./source
import ./view

pub const up = "\x1b[A"
pub const down = "\x1b[B"
pub const right = "\x1b[C"
pub const left = "\x1b[D"
pub const home = "\x1b[H"
pub const end = "\x1b[F"
pub const page_up = "\x1b[5~"
pub const page_down = "\x1b[6~"

pub fn app_for(text: Str) -> App {
  App.new(Score.new(source.parse(text) catch problem { panic("{problem}") }))
}

// The screen after these keys are typed, in a session that goes on.
pub fn type_keys(edit session: ui.Session, edit app: App, keys: Str) -> Frame {
  session.send_keys(keys)
  session.render((edit provider) => with ui.View = edit provider { view.show(edit app) })
}

// The same, in a new session.
pub fn frame_after(edit app: App, keys: Str, size: (Int, Int) = (80, 24)) -> Frame {
  var session = ui.Session.new(size)
  type_keys(edit session, edit app, keys)
}

// The lines of the screen, after these keys are typed at this composition.
pub fn screen_after(text: Str, keys: Str, size: (Int, Int) = (80, 24)) -> List<Text> {
  var app = app_for(text)
  frame = frame_after(edit app, keys, size)
  frame.runs().map(runs => copy runs.map(run => run.text).join("").trim_end())
}

// The columns of a line that have this style's color.
pub fn columns_in_style(frame: Frame, line: Size, style: Style) -> List<Int> {
  var columns = List<Int>(), column = 0
  for run in frame.runs()[line] {
    for _ in run.text.chars {
      if run.style.color == style.color { columns.push(column) }
      column += 1
    }
  }

  columns
}
