import ./samples { minimus }
import ./scenes { Scene, any_scene }
import ./screens { app_for, columns_in_style, end, frame_after, right, screen_after }

test "rows are listed with their numbers, and a call is beside the row that it alters" {
  screen = screen_after(minimus + "calls: b", "")
  expect screen[3].starts_with(" ▸0    1 2 3 4")
  expect screen[4].starts_with("  1    2 1 4 3")
  expect screen[11].starts_with("  8  b 1 2 3 4")
}

test "the list scrolls to keep the cursor in sight" {
  expect screen_after(samples.middleton, right)[12].starts_with(" ▸  32    1 5 7 3 8 2 6 4")
  expect screen_after(samples.middleton, end)[20].starts_with(" ▸5056  b 1 2 3 4 5 6 7 8")
}

test "the traced bell is picked out, and its path passes through its place in every row" {
  var app = app_for(samples.middleton)
  frame = frame_after(edit app, each("1", "5", "8"))
  for at in 0..18 {
    // Further right, the end of the composition is listed, since row 0 links to it.
    blue = columns_in_style(frame, 3 + at, look.line).filter(column => column < 53)
    place = app.score.truth.rows[at].place_of(app.bell)
    expect blue[0] == 10 + 2 * place and blue.has(27 + 2 * place)
    expect blue[1..].all(column => (column - 27 - 2 * place).abs() <= 1)
  }
}

test "the bells close up on a narrow screen" {
  expect screen_after(samples.bristol, "", (50, 24))[3].starts_with(" ▸  0    1234567890ET ")
}

test "a repeat is marked, and its earlier occurrence is listed level with it" {
  screen = screen_after(minimus + "calls: 4p", "r")
  expect screen[13].starts_with("  25 ✗  2 1 4 3") and screen[13].contains("= 1     1    2 1 4 3")
  expect screen[12].starts_with(" ▸24 ✗  1 2 3 4") and screen[12].ends_with("──▶ 0    1 2 3 4")
}

test "m finds a run, whose bells are picked out and marked" {
  var app = app_for(minimus)
  frame = frame_after(edit app, "1m")
  expect app.cursor == 4 and frame.text().lines()[7].contains("4 3 2 1")
  expect columns_in_style(frame, 7, look.run) == [8, 10, 12, 25]
  expect columns_in_style(frame, 3, look.run).is_empty()
}

test "a link is never cut short, so that it seems to lead to another row" {
  hunting = "bells: 16\npattern: x1D\ncalls: 600p"
  expect screen_after(hunting, end)[19].contains(" = 1167 ")
  expect screen_after(hunting, end, (51, 24))[19].ends_with(" = 1167")
  expect not screen_after(hunting, end, (50, 24))[19].contains("=")
}

// The listing as it's read from the screen. `first` is the row on its top line.
data Drawn { first: Size, count: Size, bells_column: Int, place_width: Int, path_column: Int }

fn listing_in(scene: Scene) -> Drawn {
  score = scene.app.score
  cursor_line = scene.view.find_where(cells => cells[1].char == '▸') else panic("there's no cursor")
  first = scene.app.cursor - cursor_line
  bells_column = "{score.last()}".size + if score.is_spliced { 7 } else { 6 }
  place_width = if scene.view[0][bells_column + 1].char == ' ' { 2 } else { 1 }
  Drawn {
    first,
    count: min(scene.view.size, score.last() + 1 - first),
    bells_column,
    place_width,
    path_column: bells_column + score.stage * place_width + 1,
  }
}

// A row's number, its marks and its bells, without any spaces.
fn entry(scene: Scene, at: Size) -> Text {
  truth = scene.app.score.truth
  cursor = if at == scene.app.cursor { "▸" } else { "" }
  repeat_mark = if truth.repeats.has(at) { "✗" } else { "" }
  letters = [scene.method(at), scene.call(at)].filter_map(mark => mark.map(letter => "{letter}"))
  "{cursor}{at}{repeat_mark}{letters.join("")}{truth.rows[at]}"
}

fn squeezed(cells: [scenes.Cell]) -> Text { scenes.text_of(cells).replace(" ", "") }

test "every line has its own row, with that row's marks and its link" (seed: Int) {
  scene = any_scene(seed, :rows)
  (score, listing) = (scene.app.score, listing_in(scene))
  run_column = listing.path_column + score.stage * listing.place_width
  has_other_listing = not scene.spots("▶").is_empty()
  for line in 0..listing.count {
    (at, cells) = (listing.first + line, scene.view[line])
    cut_off = max(listing.path_column - 1 - scene.columns, 0)
    expected = entry(scene, at)
    expect squeezed(cells.first_items(listing.path_column)) == expected[..expected.size - cut_off]
    expect if cells.get(run_column) is some(cell) { (cell.char == '♪') == score.run_rows.has(at) }
    if has_other_listing and at == scene.app.cursor { continue }

    shown = scenes.text_of(cells).cut_text("= ").1.map(rest => copy rest.cut(' ').0)
    link = scene.link(at).map(other => "{other}")
    fits = link is some(number) and run_column + 4 + number.size <= scene.columns
    expect shown == if fits { link } else { none }
  }

  for cells in scene.view[listing.count..] { expect squeezed(cells.first_items(run_column)) == "" }
}

test "the rows around the other end of the link are listed level with the cursor" (seed: Int) {
  scene = any_scene(seed, :rows)
  [(left, cursor_line)] = scene.spots("▶").keys() else {
    // This many columns are room for both listings.
    expect scene.link(scene.app.cursor) is none or scene.columns < 35 + 5 * scene.app.score.stage
    return
  }

  other = try scene.link(scene.app.cursor)
  expect scene.view[cursor_line][1].char == '▸'
  for line, cells in scene.view {
    at = other + line - cursor_line
    expected = if 0 <= at <= scene.app.score.last() { entry(scene, at) } else { "" }
    expect squeezed(cells[left..]) == if line == cursor_line { "▶{expected}" } else { expected }
  }
}

test "the path has one dot at each height, from the bell's place in one row to the next" (
  seed: Int,
) {
  scene = any_scene(seed, :rows)
  (listing, last) = (listing_in(scene), scene.app.score.last())
  var expected = Set<(Int, Int)>()
  for y in 0..4 * scene.view.size {
    // A row is four dots down, and has its own dot at the second of them.
    quarters = 4 * listing.first + y - 1
    if quarters < 0 or quarters > 4 * last { continue }

    (at, part) = (quarters / 4, quarters % 4)
    in_quarters = scene.place(at) * (4 - part) + scene.place(min(at + 1, last)) * part
    x = 2 * listing.path_column + 1 + (in_quarters * listing.place_width + 1) / 2
    if x < 2 * scene.columns { expected.add((x, y)) }
  }

  expect scene.path_dots() == expected
}

test "the treble's path is drawn faintly behind the traced bell's" {
  var app = app_for(samples.middleton)
  scene = scenes.scene_of(app, (80, 24))
  for at, cells in scene.view {
    treble = cells[27 + 2 * app.score.truth.rows[at].place_of(0)]
    expect treble.char is '⠁'..='⣿' and treble.style == look.muted
  }
}

test "a link's color tells a repeat from the return to rounds and from what comes later" {
  var app = app_for(minimus + "calls: 6p")
  (at, style) = each((1, look.muted), (25, look.bad), (48, look.good))
  app.move_by(at)
  scene = scenes.scene_of(app, (80, 24))
  [(column, line)] = scene.spots("▶").keys() else panic("there's no link")
  expect scene.view[line][column].style == style
}

test "a line is ruled under the treble's last row of each lead" {
  for at, cells in scenes.scene_of(app_for(minimus), (80, 24)).view {
    expect cells[8].style.underline == (at == 7 or at == 15)
  }
}

test "the page keys pass over no row" (seed: Int) {
  scenes.expect_pages_to_meet(any_scene(seed, :rows), scene => {
    listing = listing_in(scene)
    (listing.first, listing.first + listing.count - 1)
  })
}

test "each lead of spliced has its method beside its first row, and a line at its own end" {
  text = samples.spliced_minor + "call e: 16 at 1\nleads: L L Pe P"
  screen = screen_after(text, "", (80, 50))
  expect screen[4].starts_with("   1  L  2 1 4 3 6 5") and screen[12].starts_with("   9  L  ")
  expect screen[20].starts_with("  17  Pe ") and screen[3].starts_with(" ▸ 0     1 2")
  for at, cells in scenes.scene_of(app_for(text), (80, 50)).view {
    expect cells[9].style.underline == [7, 15, 27, 39].has(at)
  }
}
