import ./samples { minimus }
import ./scenes { Scene, any_scene }
import ./screens { app_for, down, frame_after, right, screen_after }

test "each column has a lead, under its first row" {
  screen = screen_after(samples.middleton, "-")
  expect screen[3].words().list() == ["0", "32", "64", "96", "128", "160"]
  expect screen[4].starts_with(" ▸ 12345678     15738264     17864523")
  last_line = screen[20].char_list()
  expect last_line[15] == 'b' and last_line[41] == 'b' and screen[20].count("b") == 2
}

test "a column has several short leads, or a share of a long one" {
  expect screen_after(samples.bob_minor, "-")[3].words().list()[..3] == ["0", "24", "48"]
  expect screen_after(samples.bristol, "-")[3].words().list()[..3] == ["0", "24", "48"]
}

test "Right moves by a column, and Down by a row" {
  expect screen_after(samples.bob_minor, "-" + right + down)[22].starts_with(" Row 25: ")
}

test "repeats and runs are marked beside their lines, and so is the other end of a link" {
  screen = screen_after(minimus + "calls: 4p", "-rr")
  expect screen[5].starts_with(" ◆") and screen[17].starts_with(" ▸")
  expect screen[5..21].map(line => line.contains("✗"))
    == List.filled(11, false) + List.filled(5, true)
  expect screen[6].ends_with("♪") and screen[16].ends_with("✗♪")
}

test "a repeat is marked on the left if the screen is too narrow for it on the right" {
  screen = screen_after("bells: 33\npattern: Z.1\ncalls: 40p", "r-", (36, 14))
  expect screen[6].starts_with("   ") and screen[7].starts_with("✗▸ ")
}

// A column as it's read from the screen. It has the rows after `start`, up to and including `last`.
data Drawn { left: Int, start: Size, last: Size }

fn Drawn.has(self, at: Size) -> Bool { (@start < at or @start == 0) and at <= @last }
fn Drawn.line(self, at: Size) -> Int { 1 + (at - @start).ceil_div(2) }

fn end_of_column(scene: Scene, start: Size) -> Size {
  (edges, lead, room) = (scene.app.score.edges, scene.lead(start + 1), 2 * (scene.view.size - 2))
  size = edges[lead + 1] - edges[lead]
  share = size.ceil_div(size.ceil_div(room))
  if scene.app.score.is_spliced { return min(start + share, edges[lead + 1]) }
  start + max(share, room - room % size)
}

// Each column is found by the number at its head, and has to follow on from the one before.
fn columns_in(scene: Scene) -> List<Drawn> {
  (score, heads) = (scene.app.score, scenes.text_of(scene.view[0]))
  var found = List<Drawn>()
  for left in 1..heads.size {
    if heads[left - 1] == ' ' and heads[left..].cut(' ').0.to_int() is some(start) {
      expect if found.last() is some(before) { start == before.last }
      found.push(Drawn { left, start, last: min(end_of_column(scene, start), score.last()) })
    }
  }

  found
}

test "every column on the screen marks its repeats and its runs, and nothing else" (seed: Int) {
  scene = any_scene(seed, :leads)
  score = scene.app.score
  var marks = Map<(Int, Int), Char>()
  for column in columns_in(scene) {
    beside = column.left + score.stage
    for at in score.truth.repeats.filter(at => column.has(at)) {
      marks[(if beside < scene.columns { beside } else { 0 }, column.line(at))] = '✗'
    }

    for at in score.run_rows.filter(at => column.has(at) and beside + 1 < scene.columns) {
      marks[(beside + 1, column.line(at))] = '♪'
    }
  }

  expect scene.spots("✗♪") == marks
}

test "the calls, the cursor and the other end of its link are on their rows' lines" (seed: Int) {
  scene = any_scene(seed, :leads)
  (columns, cursor) = (columns_in(scene), scene.app.cursor)
  var marks = Map<(Int, Int), Char>()
  for column in columns {
    heading = scenes.text_of(scene.view[1][column.left..].first_items(scene.app.score.stage))
    expect "{scene.app.score.truth.rows[column.start]}".starts_with(heading)
    for at in reverse scene.app.score.call_rows.filter(at => column.has(at)) {
      marks[(column.left - 1, column.line(at))] = try scene.call(at)
    }

    if scene.link(cursor) is some(other) and column.has(other) {
      marks[(column.left - 2, column.line(other))] = '◆'
    }
  }

  here = try columns.first_where(column => column.has(cursor))
  marks[(here.left - 2, here.line(cursor))] = '▸'
  expect scene.spots("bs◆▸") == marks
}

test "the path is the traced bell's place in every row, joined up" (seed: Int) {
  scene = any_scene(seed, :leads)
  var expected = Set<(Int, Int)>()
  for column in columns_in(scene) {
    // A place is two dots across, and a row two dots down.
    for at in column.start + 1..=column.last {
      (x, y) = (2 * column.left + scene.place(at), 8 + 2 * (at - column.start - 1))
      expected.extend([(x + scene.place(at - 1), y), (x + scene.place(at), y + 1)])
    }
  }

  expected.retain(dot => dot.0 < 2 * scene.columns)
  expect scene.path_dots() == expected
}

test "each lead's end is ruled off, and each heading picks out the traced bell" {
  var app = app_for(samples.bob_minor)
  app.zoom_by(1)
  scene = scenes.scene_of(app, (80, 24))
  expect Set.of(scene.spots("┈").keys().map(spot => spot.1)) == Set.of([7, 13])
  expect scenes.text_of(scene.view[1].filter(cell => cell.style == look.line)) == "6666666"
}

test "the page keys pass over no column" (seed: Int) {
  scenes.expect_pages_to_meet(any_scene(seed, :leads), scene => {
    columns = columns_in(scene)
    (columns[0].start + 1, columns[columns.size - 1].last)
  })
}

test "in spliced, each lead starts a column, under its method's letter" {
  heads = screen_after(samples.spliced_minor + "leads: 5(P Lb)", "-")[3]
  expect heads.starts_with(" P 0        L 12       P 20       L 32 ")
}

test "in spliced, Left and Right keep to a line, or to the foot of a column" {
  (from, stops) = each((0, [12, 20, 32, 20]), (3, [15, 23, 35, 23]), (10, [20, 32, 40, 32]))
  var app = app_for(samples.spliced_minor + "leads: 5(P Lb)")
  app.zoom_by(1)
  app.move_by(from)
  for index, key in [right, right, right, screens.left] {
    _ = frame_after(edit app, key)
    expect app.cursor == stops[index]
  }
}

test "a column has a letter only if it starts a spliced lead, and a line only at a lead end" (
  seed: Int,
) {
  scene = any_scene(seed, :leads)
  score = scene.app.score
  var letters = Map<(Int, Int), Char>(), ruled = Map<(Int, Int), Char>()
  for column in columns_in(scene) {
    if scene.method(column.start + 1) is some(letter) { letters[(column.left - 2, 0)] = letter }
    for at in score.edges[1..].filter(at => column.has(at)) {
      for x in column.left..min(column.left + score.stage, scene.columns) {
        is_under_path = scene.view[column.line(at)][x].char is '⠁'..='⣿'
        if not is_under_path { ruled[(x, column.line(at))] = '┈' }
      }
    }
  }

  var heads = scene.spots(scenes.method_letters)
  heads.retain((spot, _) => spot.1 == 0)  // Those on the next line are bells.
  expect heads == letters and scene.spots("┈") == ruled
}
