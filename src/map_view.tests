import ./app { Zoom }
import ./samples { minimus }
import ./scenes { Scene, any_scene }
import ./screens { app_for, down, end, frame_after, page_down, right, screen_after, up }

test "each course has a band, with its first row, its name and its calls" {
  screen = screen_after(samples.bob_minor, "--")
  expect screen[3].starts_with(" 0 ") and screen[8].starts_with(" 60 ")
  expect screen[4] == " 123456 ▾" + "━".repeat(10) + "b" + "━".repeat(47) + "b"
  expect screen[9] == " 145236 B" + "━".repeat(10) + "b" + "━".repeat(48)
}

test "Down and Up keep to the same lead of another course, or to the end of a shorter one" {
  expect screen_after(samples.bob_minor, "--" + right + down)[22].starts_with(" Row 72: ")
  expect screen_after(samples.bob_minor, "--" + right + down + up + up)[22].starts_with(" Row 12: ")
  expect screen_after(samples.middleton, "--" + right.repeat(10) + up)[22].starts_with(" Row 128: ")
}

test "Page Down doesn't pass over short courses" {
  // In Bristol Major, each further bob at Home is a course of one lead. The first course has seven.
  bristol = "bells: 8\npattern: x58x14.58x58.36.14x14.58x14x18,18\nbob: 14\ncalls: pH 30H"
  expect screen_after(bristol, "--")[18].starts_with(" 288 ")
  expect screen_after(bristol, "--" + page_down)[3].starts_with(" 256 ")
}

test "the whole view has a band for each part, and they line up" {
  screen = screen_after(samples.flawed, down + "---")  // Row 0 would mark its link to the last row.
  expect [3, 6, 9, 12, 15].map(line => screen[line].words().list()[0])
    == ["0", "1120", "2240", "3360", "4480"]
  for line in [10, 13, 16] { expect screen[line][10..] == screen[7][10..] }
  expect screen[7].count("b") == 8 and screen[7][10..].starts_with("A━")
}

test "a call doesn't cut a course's name down to another course's" {
  // Each course has one more bob than the last, so the 27th is A2, with a bob in its second cell.
  calls = List.filled_by(27, index => "p {index + 1}b p").join(" ")
  screen = screen_after("bells: 3\npattern: 1\nbob: 123\ncalls: {calls}", "---" + end)
  expect screen[22].contains("course A2") and screen[3..21].join("").count("Ab") == 1
}

test "a line joins the cursor to the earlier occurrence" {
  screen = screen_after(samples.flawed, "---r")
  expect screen[7].char_list()[10] == '▾' and screen[4].char_list()[10 + 581 * 69 / 1120] == '◆'
  expect screen[5].chars.any(char => char is '⠁'..='⣿')
}

test "the whole view marks the cells that have a repeat, and no others" (wide: u8, tall: u8) {
  (columns, lines) = (20 + Int(wide), 9 + Int(tall) % 60)
  var app = app_for(each(samples.flawed, samples.grandsire + "calls: b p ..."))
  screen = frame_after(edit app, "---", (columns, lines)).text().lines()
  layout = whole(app.score, columns, lines - 6)
  expected = Set.of(app.score.truth.repeats.map(at => layout.spot(app.score, at, 0, columns)))
  var marked = Set<(Int, Int)>()
  for line in 3..lines - 3 {
    for column, char in screen[line].char_list() {
      if char == '✗' { marked.add((column, line - 4)) }
    }
  }

  expect marked == expected and marked.size > 0
}

test "the overview shows the cursor and the repeats at every zoom level" {
  overview = screen_after(minimus + "calls: 4p", down + down + "-".repeat(each(0..4)))[21]
  expect overview == "━▴" + "━".repeat(21) + "✗".repeat(9) + "─".repeat(48)
}

// A band as it's read from the screen. It has the rows after `start`, up to and including `last`.
data Drawn { top: Int, left: Int, start: Size, last: Size, width: Size, span: Size }

fn Drawn.column(self, at: Size) -> Int { @left + max(at - @start - 1, 0) * @width / @span }
fn Drawn.has(self, at: Size) -> Bool { (@start < at or @start == 0) and at <= @last }

// Each band is found by the number at its head. They have to follow on from each other, and the
// whole view's have to run from the first row to the last.
fn bands_in(scene: Scene) -> List<Drawn> {
  score = scene.app.score
  var heads = List<(Int, Size)>(), top = 0
  while top < scene.view.size {
    if scenes.text_of(scene.view[top][1..]).cut(' ').0.to_int() is some(start) {
      heads.push((top, start))
      top += 2
    }

    top += 1
  }

  starts = heads.map(head => head.1)
  edges = (if scene.app.zoom is :whole { starts } else { course_starts(score) }) + [score.last()]
  first = edges.find(starts[0]) else panic("no course starts at row {starts[0]}")
  expect edges[0] == 0 and edges[first..].first_items(starts.size) == starts

  sizes = List.filled_by(edges.size - 1, index => edges[index + 1] - edges[index])
  span = sizes.max() else panic("there are no bands")
  var left = if scene.view[1][1].char == ' ' { 1 } else { 1 + score.stage }
  while scene.view[1][left].char == ' ' { left += 1 }
  List.filled_by(heads.size, index => Drawn {
    top: heads[index].0,
    left,
    start: starts[index],
    last: edges[first + index + 1],
    width: min(scene.columns - left - 1, span),
    span,
  })
}

// A course is continued on another band after as many leads as there are bells.
fn course_starts(score: Score) -> List<Size> {
  var starts = List<Size>()
  for course in score.courses {
    inside = score.edges.filter(edge => course.rows.start <= edge < course.rows.last)
    for leads in inside.chunks(score.stage) { starts.push(leads[0]) }
  }

  starts
}

test "every band on the screen marks its repeats and its runs, and nothing else" (seed: Int) {
  scene = any_scene(seed, each(Zoom.courses, :whole))
  var marks = Map<(Int, Int), Char>()
  for band in bands_in(scene) {
    for at in scene.app.score.truth.repeats.filter(at => band.has(at)) {
      marks[(band.column(at), band.top + 2)] = '✗'
    }

    for at in scene.app.score.run_rows.filter(at => band.has(at)) {
      spot = (band.column(at), band.top)
      marks[spot] = if marks.has(spot) { '♫' } else { '♪' }
    }
  }

  expect scene.spots("✗♪♫") == marks
}

test "the calls, the cursor and the other end of its link are in their rows' cells" (seed: Int) {
  scene = any_scene(seed, each(Zoom.courses, :whole))
  (bands, cursor) = (bands_in(scene), scene.app.cursor)
  var marks = Map<(Int, Int), Char>()
  for band in bands {
    for at in reverse scene.app.score.call_rows.filter(at => band.has(at)) {
      marks[(band.column(at), band.top + 1)] = try scene.call(at)
    }

    if scene.link(cursor) is some(other) and band.has(other) {
      marks[(band.column(other), band.top + 1)] = '◆'
    }
  }

  here = try bands.first_where(band => band.has(cursor))
  marks[(here.column(cursor), here.top + 1)] = '▾'
  expect scene.spots("bs◆▾") == marks
}

test "a band is headed by its first row, and has its courses' colors to its end" (seed: Int) {
  scene = any_scene(seed, each(Zoom.courses, :whole))
  score = scene.app.score
  for band in bands_in(scene) {
    cells = scene.view[band.top + 1]
    heading = scenes.text_of(cells[..band.left]).trim()
    expect heading == "{score.truth.rows[band.start]}"
      or (heading == "" and scene.columns < score.stage * 6)

    for at in band.start + 1..=band.last {
      cell = cells[band.column(at)]
      is_first_in_cell = at == band.start + 1 or band.column(at - 1) < band.column(at)
      if is_first_in_cell and cell.char == '━' {
        expect cell.style == look.course(try score.courses.first_where(one => at <= one.rows.last))
      }

      expect cell.char != ' '
    }

    expect not cells[band.column(band.last) + 1..].any(cell => cell.char == '━')
  }
}

test "each name on a band is the whole name of the course that's there" (seed: Int) {
  scene = any_scene(seed, each(Zoom.courses, :whole))
  for band in bands_in(scene) {
    chars = scene.view[band.top + 1].map(cell => cell.char)
    var at = band.start + 1, column = band.left
    while column < chars.size {
      first = column
      column += 1
      if chars[first] is not 'A'..='Z' | '0'..='9' { continue }

      while chars.get(column) is some('0'..='9') { column += 1 }
      while band.column(at) < first { at += 1 }
      course = try scene.app.score.courses.first_where(one => at <= one.rows.last)
      expect chars[first..column] == course.name().char_list()
      expect column - 1 <= band.column(band.last)
    }
  }
}

test "the courses view shows as many bands as there's room for" (seed: Int) {
  scene = any_scene(seed, :courses)
  (bands, lines) = (bands_in(scene), scene.view.size)
  pitch = by_course(scene.app.score, lines).pitch
  for index, band in bands { expect band.top == index * pitch }
  expect bands.size >= min(lines / pitch, course_starts(scene.app.score).size)
}

fn path_lines_in(scene: Scene) -> Size {
  (score, lines) = (scene.app.score, scene.view.size)
  if scene.app.zoom is :whole { return whole(score, scene.columns, lines).path_lines }
  by_course(score, lines).path_lines
}

// Where rows share a cell, a row's dot may be in the cell beside its own.
test "the path passes through the traced bell's place in every row, and nowhere else" (seed: Int) {
  scene = any_scene(seed, each(Zoom.courses, :whole))
  drawn = Set.of(scene.path_dots().map(dot => (dot.0 / 2, dot.1)))
  dots_per_place = 4 * path_lines_in(scene) / scene.app.score.stage
  var allowed = Set<(Int, Int)>()
  for band in bands_in(scene).filter(_ => dots_per_place > 0) {
    slack = if band.width < band.span { 1 } else { 0 }
    for at in band.start + 1..=band.last {
      from = 4 * (band.top + 3) + dots_per_place * scene.place(at - 1)
      to = 4 * (band.top + 3) + dots_per_place * scene.place(at)
      near = List.filled_by(1 + 2 * slack, index => band.column(at) - slack + index)
      expect to >= 4 * scene.view.size or near.any(column => drawn.has((column, to)))
      for column in band.column(at - 1) - slack..=band.column(at) + slack {
        for y in min(from, to)..=max(from, to) { allowed.add((column, y)) }
      }
    }
  }

  expect drawn.difference(allowed).is_empty()
}

test "plain hunt is drawn from left to right, with the first place at the top" {
  screen = screen_after("bells: 4\npattern: x14\ncalls: 4p", "1" + each("--", "---") + down)
  expect screen[6..8] == ["      ⠱⡀   ⡠⠊⠉", "       ⠈⠢⠤⠊"]
}

test "the whole view has a path unless it would be a smear" {
  (text, has_path) = each((samples.bob_minor, true), (samples.flawed, false))
  var app = app_for(text)
  app.zoom_by(3)
  expect scenes.scene_of(app, (80, 50)).path_dots().is_empty() != has_path
}

test "the cursor doesn't hide a repeat on the overview" {
  var app = app_for("bells: 4\npattern: x14.14x\ncalls: p")
  app.move_by(3)
  cell = scenes.scene_of(app, (80, 24)).overview[2]
  expect cell.char == '✗' and cell.style.reverse and cell.style.color == look.bad.color
}

test "the overview shows a repeat under the cursor without any color" {
  expect screen_after("bells: 4\npattern: x14.14x\ncalls: p", "r")[21].starts_with("━━✗━─")
}

test "the overview has every repeat, however far off the screen it is" (seed: Int) {
  scene = any_scene(seed, each(Zoom.all))
  last = scene.app.score.last()
  band = Drawn { top: 0, left: 0, start: 0, last, width: min(scene.columns, last), span: last }
  with_repeats = Set.of(scene.app.score.truth.repeats.map(at => band.column(at)))
  for column, cell in scene.overview {
    is_cursor = column == band.column(scene.app.cursor)

    // Neither the cursor nor a repeat depends on color, which a terminal may not show.
    expect cell.style.reverse == is_cursor
    expect (cell.char == '✗') == with_repeats.has(column)
    expect (cell.char == '▴') == (is_cursor and not with_repeats.has(column))
    expect (cell.style.color == look.bad.color) == with_repeats.has(column)
  }
}

test "the line of a link runs straight from the cursor to the other occurrence" {
  var app = app_for(samples.flawed)
  _ = frame_after(edit app, "---r")
  scene = scenes.scene_of(app, (80, 24))
  expect scene.spots("▾◆") == Map.of_pairs([((10, 4), '▾'), ((45, 1), '◆')])

  // It crosses 35 columns in three lines, so about 12 in each of the two between its ends.
  for (line, first, last) in [(3, 14, 26), (2, 26, 37)] {
    for column, cell in scene.view[line] {
      is_covered = cell.char is '♪' | '♫' | '✗'
      expect (cell.char is '⠁'..='⣿' and cell.style == look.bad)
        == (first <= column <= last and not is_covered)
    }
  }
}

test "the page keys pass over no band" (seed: Int) {
  scenes.expect_pages_to_meet(any_scene(seed, each(Zoom.courses, :whole)), scene => {
    bands = bands_in(scene)
    (bands[0].start + 1, bands[bands.size - 1].last)
  })
}

test "in spliced, Left and Right go to the nearest lead end that's a cell away" {
  // The whole view of the longer one has 25 rows to a cell.
  (count, stops) = each((5, [12, 20, 12, 0]), (500, [32, 60, 32, 0]))
  var app = app_for(samples.spliced_minor + "leads: {count}(PL)")
  app.zoom_by(3)
  for index, key in [right, right, screens.left, screens.left] {
    _ = frame_after(edit app, key)
    expect app.cursor == stops[index]
  }
}

test "a change of method has its letter under the band" {
  screen = screen_after(samples.spliced_minor + "leads: 3(PLPb)", "--" + down + down)
  expect screen[4] == " 123456 A" + "━".repeat(30) + "b"
  expect screen[5] == " ".repeat(20) + "L       P"
}

test "each cell with a change of method and no repeat has the first one's letter" (seed: Int) {
  scene = any_scene(seed, each(Zoom.courses, :whole))
  score = scene.app.score
  for band in bands_in(scene) {
    with_repeats = Set.of(score.truth.repeats.filter(at => band.has(at)).map(at => band.column(at)))
    var letters = Map<Int, Char>()
    for at in reverse score.method_change_rows.filter(at => band.has(at)) {
      if not with_repeats.has(band.column(at)) { letters[band.column(at)] = try scene.method(at) }
    }

    for column, cell in scene.view[band.top + 2] {
      expect (cell.char is 'A'..='Z') == letters.has(column)

      // A course's name is reversed and colored.
      expect if letters.get(column) is some(letter) {
        cell.char == letter and not cell.style.reverse and cell.style.color is :usual
      }
    }
  }
}

test "every band starts at a lead end" (seed: Int) {
  scene = any_scene(seed, each(Zoom.courses, :whole))
  for band in bands_in(scene) { expect scene.app.score.edges.has(band.start) }
}
