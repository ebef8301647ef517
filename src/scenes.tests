// Draws any composition on any screen, with the cursor anywhere, so that other modules' tests can
// read the screen back. They compare it with the score's rows and lists, whose links and repeats
// are proved, and don't call the functions that the views use to search those.
import random { Rng }
import extra/tui { Style }
import ./app { App, Zoom }
import ./look
import ./model
import ./samples
import ./score { Score }
import ./screens
import ./source

// Those of every method that a scene can have.
pub const method_letters = "ALPZ"

pub data Cell { char: Char, style: Style }

// `view` is the part of the screen that zooms, between the header and the overview.
pub data Scene {
  app: App,
  columns: Size,
  view: List<List<Cell>>,
  overview: List<Cell>,
  status: Text,
}

pub fn any_scene(seed: Int, zoom: Zoom) -> Scene {
  var rng = random.stream(seed, Int(zoom)), app = App.new(any_score(edit rng))
  on_repeat = if rng.chance(0.5) { rng.choice(app.score.truth.repeats) } else { none }
  anywhere = rng.below(app.score.last() + 1)
  app.move_by(on_repeat else [0, app.score.last(), anywhere, anywhere][rng.below(4)])
  app.trace_bell(rng.below(app.score.stage))
  app.zoom_by(Int(zoom))
  columns = 20 + rng.below(if rng.chance(0.3) { 12 } else { 110 })
  scene_of(app, (columns, 9 + rng.below(42)))
}

// Generated compositions have many repeats on few bells, and hardly any on many. So the flawed peal
// is here for its few, and plain hunt for its repeats on the most bells.
fn any_score(edit rng: Rng) -> Score {
  loop {
    text: Text = match rng.below(16) {
      0 => samples.flawed
      1 => samples.bob_minor
      2 => "bells: 33\npattern: Z.1\nbob: 3\ncalls: 40p b"
      3 | 4 => model.any_plan(edit rng, most_bells: 33).text()
      5 | 6 => uneven_courses(edit rng)
      7 => model.any_spliced_plan(edit rng, most_bells: 33, longest_lead: 40).text()
      8 => samples.spliced_minor + "leads: " + any_leads(edit rng)
      9..=11 => model.any_spliced_plan(edit rng, most_bells: 8, longest_lead: 12).text()
      else => model.any_plan(edit rng, most_bells: 8).text()
    }

    return Score.new(source.parse(text) catch _ { continue })
  }
}

// Little Bob Minor, called at random. Its courses have many lengths, and more kinds than there are
// letters.
fn uneven_courses(edit rng: Rng) -> Text {
  calls = List.filled_by(400, _ => ["p", "p", "b", "s"][rng.below(4)]).join(" ")
  "bells: 6\npattern: x16x14,12\nbob: 14\nsingle: 1234\ncalls: {calls}"
}

fn any_leads(edit rng: Rng) -> Text {
  List.filled_by(1 + rng.below(300), _ => ["P", "L", "Pb", "Lb"][rng.below(4)]).join("")
}

pub fn scene_of(take app: App, size: (Int, Int)) -> Scene {
  (columns, lines) = size
  var cells = List<List<Cell>>()
  for runs in screens.frame_after(edit app, "", size).runs() {
    var line =
      runs.flat_map(run => run.text.char_list().map(char => Cell { char, style: run.style }))
    line.grow_to(columns, Cell { char: ' ', style: Style {} })
    cells.push(line)
  }

  Scene {
    app,
    columns,
    view: cells[3..lines - 3],
    overview: cells[lines - 3],
    status: text_of(cells[lines - 2]),
  }
}

// A page key moves the cursor its own way, and no row lies between the screen before it and the one
// after. `rows_in` reads the first row and the last that a scene shows.
pub fn expect_pages_to_meet(scene: Scene, rows_in: fn(Scene) -> (Size, Size)) {
  size = (scene.columns, scene.view.size + 6)
  at = scene.app.cursor
  var above = copy scene.app, below = copy scene.app
  _ = screens.frame_after(edit above, screens.page_up, size)
  _ = screens.frame_after(edit below, screens.page_down, size)
  expect above.cursor < at or above.cursor == 0
  expect below.cursor > at or below.cursor == scene.app.score.last()

  (first, last) = rows_in(scene)
  expect rows_in(scene_of(above, size)).1 >= first - 1
  expect rows_in(scene_of(below, size)).0 <= last + 1
}

pub fn text_of(cells: [Cell]) -> Text { cells.map(cell => "{cell.char}").join("") }

// The column and the line of each cell of the view that has one of these characters.
pub fn Scene.spots(self, chars: Str) -> Map<(Int, Int), Char> {
  var found = Map<(Int, Int), Char>()
  for line, cells in @view {
    for column, cell in cells {
      if chars.char_list().has(cell.char) { found[(column, line)] = cell.char }
    }
  }

  found
}

// The nearest earlier occurrence of a row, or else the nearest later one.
pub fn Scene.link(self, at: Size) -> Size? {
  @app.score.truth.earlier[at] else @app.score.truth.later[at]
}

// The index of the lead that has a row.
pub fn Scene.lead(self, at: Size) -> Size { @app.score.edges[1..].count(edge => edge < at) }

// The letter of the call that a row is marked with.
pub fn Scene.call(self, at: Size) -> Char? {
  score = @app.score
  if score.call_rows.has(at) { score.leads[@lead(at)].call } else { none }
}

// The letter of the method whose lead has this as its first row.
pub fn Scene.method(self, at: Size) -> Char? {
  if at > 0 and @app.score.edges.has(at - 1) { @app.score.method_at(at) } else { none }
}

// Where the traced bell is in a row.
pub fn Scene.place(self, at: Size) -> Int {
  @app.score.truth.rows[at].bells.find(@app.bell) else panic("every row has every bell")
}

// The dots of the traced bell's path, counted from the view's top left. Unicode numbers a Braille
// character's dots down each side, with the two lowest ones last.
pub fn Scene.path_dots(self) -> Set<(Int, Int)> {
  var found = Set<(Int, Int)>()
  for line, cells in @view {
    for column, cell in cells {
      if cell.char is not '⠁'..='⣿' or cell.style != look.line { continue }
      for bit, (x, y) in [(0, 0), (0, 1), (0, 2), (1, 0), (1, 1), (1, 2), (0, 3), (1, 3)] {
        if ((Int(cell.char) >> bit) & 1) == 1 { found.add((2 * column + x, 4 * line + y)) }
      }
    }
  }

  found
}
