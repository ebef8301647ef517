import ./app { Zoom }
import ./samples { minimus, plain_and_little }
import ./scenes { any_scene, scene_of }
import ./screens {
  app_for, frame_after, down, end, home, left, page_down, page_up, right, screen_after, type_keys,
  up,
}

const all_keys: List<Text> = [
  up,
  down,
  left,
  right,
  home,
  end,
  page_up,
  page_down,
  "-",
  "--",
  "+",
  "r",
  "R",
  "m",
  "M",
  "c",
  "C",
  "s",
  "S",
  "b",
  "B",
  "1",
  "0",
  "l",
  "\r",
  "\x7f",
  "??",
  "ww",
]

// Each key that terminals send in more than one way: the tests' usual code, and then the others.
const key_codes: List<(Text, List<Text>)> = [
  ("\x7f", ["\x08", "\x1b[127u"]),
  ("\r", ["\x1bOM", "\x1b[13u"]),
  (up, ["\x1bOA"]),
  (down, ["\x1bOB"]),
  (right, ["\x1bOC"]),
  (left, ["\x1bOD"]),
  (home, ["\x1bOH", "\x1b[1~", "\x1b[7~"]),
  (end, ["\x1bOF", "\x1b[4~", "\x1b[8~"]),
]

// Ordinary ones, the fewest and the most bells, a single change, and a tenor that never moves.
const odd_compositions: List<Text> = [
  samples.bob_minor,
  samples.grandsire + "calls: b p ...",
  samples.spliced_doubles + "leads: P P Gb ...",
  samples.spliced_minor + "method X: x\nleads: 9(P X Lb 3X)",
  "bells: 2\npattern: x\ncalls: 40p",
  "bells: 33\npattern: Z.1\nbob: 3\ncalls: 3(20p b)",
  "bells: 3\npattern: 1\ncalls: p",
  "bells: 6\npattern: 56.16.56.16.56,1256\nbob: 1456\ncalls: 9(b p)",
]

type Keys = List<u8> where it.size <= 12

// The status line, with a bar in place of the gap in it.
fn status_after(keys: Str, text: Str = samples.middleton) -> Text {
  screen_after(text, keys)[22]
    .split_text("  ")
    .filter(part => not part.is_blank())
    .map(part => part.trim())
    .join(" | ")
}

// ## The status line

test "the status line gives the cursor's row, its links and its call" (seed: Int) {
  scene = scene_of(any_scene(seed, each(Zoom.all)).app, (200, 9))
  (truth, at) = (scene.app.score.truth, scene.app.cursor)
  var expected = " Row {at}: {truth.rows[at]}"
  if truth.rows[..at].find_last_where(other => other == truth.rows[at]) is some(before) {
    is_return = at == truth.rows.size - 1 and truth.rows[at] == truth.rows[0]
    expected.add(if is_return { ", comes round" } else { ", repeats row {before} (Enter)" })
  }

  if truth.rows[at + 1..].find(truth.rows[at]) is some(skipped) {
    expected.add(", again at {at + 1 + skipped} (Backspace)")
  }

  if scene.call(at) is some(letter) {
    expected.add(if letter == 'b' { ", bob" } else { ", single" })
  }

  expect scene.status.cut_text("  ").0 == expected
}

test "a narrow status line keeps the link" {
  expect screen_after(samples.flawed, "r", (50, 24))[22].contains("repeats row 582 (Enter)")
}

test "the status line names the part" {
  expect status_after("r", samples.flawed)
    == "Row 1124: 65124837, repeats row 582 (Enter) | part 2/5, course A, lead 36"
}

test "a part includes the row that it ends with" {
  expect status_after(right.repeat(35), samples.flawed).contains("| part 1/5, ")
  expect status_after(right.repeat(35) + down, samples.flawed).contains("| part 2/5, ")
}

test "a call that isn't a bob or a single is named by its letter" {
  expect status_after("c", minimus + "call e: 34 at 3\ncalls: e").starts_with("Row 3: 4213, call e")
}

test "a key that can do nothing says why, until the next key" {
  expect status_after("r") == "There are no repeats."
  expect status_after("\r\r") == "This row hasn't been rung before."
  expect status_after(down + "\x7f") == "This row isn't rung again."
  expect status_after("r" + down).starts_with("Row 1: ")
}

// ## Moving

test "the keys move by a row, a lead and a page, and stop at the ends" {
  expect status_after(up + left + page_up)
    .starts_with("Row 0: 12345678, again at 5056 (Backspace) | course A, lead 1")
  expect status_after(down + down + up).starts_with("Row 1: 21436587 | course A, lead 1")
  expect status_after(right + right + left).starts_with("Row 32: 15738264 | course A, lead 1")
  expect status_after(page_down).starts_with("Row 18: ")
  expect status_after(end + down)
    .starts_with("Row 5056: 12345678, comes round, bob | course B, lead 158")
  expect status_after(end + home).starts_with("Row 0: ")
}

test "the page keys move by a screenful at every zoom level" {
  // Three courses fit on the screen, and the fourth starts with row 577.
  (zoom, page) = each(("", 18), ("-", 6 * 32), ("--", 577))
  expect status_after(zoom + page_down + page_down + page_up).starts_with("Row {page}: ")
}

test "in spliced, Left and Right go to the nearest lead end" {
  (keys, status) = each(
    (right.repeat(1), "Row 12: 135264 |"),
    (right.repeat(2), "Row 20: 164235, bob |"),
    (right.repeat(3), "Row 32: 143652 |"),
    (down.repeat(15) + left, "Row 12: "),
  )
  expect status_after(keys, plain_and_little).starts_with(status)
}

test "Left and Right go to a lead end in spliced, and otherwise move by a lead" (seed: Int) {
  before = any_scene(seed, :rows).app
  (at, edges, last) = (before.cursor, before.score.edges, before.score.last())
  var behind = copy before, ahead = copy before
  _ = frame_after(edit behind, left)
  _ = frame_after(edit ahead, right)
  if before.score.is_spliced {
    expect behind.cursor == (edges.last_where(edge => edge < at) else 0)
    expect ahead.cursor == (edges.first_where(edge => at < edge <= last) else last)
  } else {
    expect (behind.cursor, ahead.cursor) == (max(at - edges[1], 0), min(at + edges[1], last))
  }
}

// ## Searches and links

test "r finds a repeat, Enter follows its link, and Backspace comes back" {
  stumble = "bells: 4\npattern: x14.14x\ncalls: p"
  expect status_after("r", stumble) == "Row 3: 2143, repeats row 1 (Enter) | course A, lead 1"
  expect status_after("r\r", stumble) == "Row 1: 2143, again at 3 (Backspace) | course A, lead 1"
  expect screen_after(stumble, "r\r\x7f") == screen_after(stumble, "R")
}

test "spliced can come round and still repeat" {
  text = samples.spliced_minor + "leads: 5(PL)"
  expect screen_after(text, "")[1].starts_with(" ✗ Not sound: 40 rows repeat  ")
  expect status_after("r", text).starts_with("Row 32: 123456, repeats row 0 ")
  expect status_after("rr", text).starts_with("Row 33: 214365, repeats row 1 ")
}

test "c steps through the calls" {
  expect status_after("c").starts_with("Row 64: ")
    and status_after("c").ends_with("bob | course A, lead 2")
  expect status_after("ccC") == status_after("c") and status_after("C") == status_after(end)
}

test "a call in spliced is marked where its own method has it" {
  text = samples.spliced_doubles + "leads: Gb Pb"
  expect app_for(text).score.call_rows == [9, 20]
  expect app_for(samples.spliced_doubles + "leads: P P Gb ...").score.call_rows == [29]
  leads = each("3(PLPb)", "PLPb LPPb PLPb")
  expect app_for(samples.spliced_minor + "leads: {leads}").score.call_rows == [32, 64, 96]
}

test "s steps through the changes of method, and the status line names each lead's" {
  expect screen_after(plain_and_little, "")[0].contains("100 changes, 5 calls")
  expect status_after("", plain_and_little).ends_with("lead 1 (P)")
  expect status_after("s", plain_and_little).ends_with("| part 1/5, course A, lead 2 (L)")
  (keys, at) = each(("s", 13), ("ss", 21), ("sss", 33), ("S", 93))
  expect status_after(keys, plain_and_little).starts_with("Row {at}: ")
}

test "s says so if there's only one method" {
  text = each(samples.spliced_minor + "leads: 5P", minimus + "")
  expect status_after(each("s", "S"), text) == "There are no changes of method."
}

test "a search key goes to the nearest mark of its kind, and round the ends" (seed: Int) {
  var app = any_scene(seed, Zoom.all[seed.floor_mod(4)]).app
  (score, at) = (app.score, app.cursor)
  for (keys, rows) in [
    ("rR", score.truth.repeats),
    ("cC", score.call_rows),
    ("mM", score.run_rows),
    ("sS", score.method_change_rows),
  ] {
    var ahead = copy app, behind = copy app
    _ = frame_after(edit ahead, keys[..1])
    _ = frame_after(edit behind, keys[1..])
    expect ahead.cursor == (rows.first_where(mark => mark > at) else rows.first() else at)
    expect behind.cursor == (rows.last_where(mark => mark < at) else rows.last() else at)
  }
}

// ## The bell and the zoom

test "a digit picks the bell to trace, and b steps round them all" {
  (keys, bell) = each(("", "8"), ("3", "3"), ("9", "8"), ("b", "1"), ("1B", "8"), ("2bb", "4"))
  expect screen_after(samples.middleton, keys)[1].ends_with("bell {bell}")
  expect screen_after(samples.bristol, "0b")[1].ends_with("bell E")
}

test "the zoom keys change the level by one, and keep the row and the bell" (seed: Int) {
  before = any_scene(seed, each(Zoom.all)).app
  for (key, step) in [("-", 1), ("+", -1), ("=", -1)] {
    var app = copy before
    _ = frame_after(edit app, key)
    expect Int(app.zoom) == (Int(before.zoom) + step).clamp(0, 3)
    expect (app.cursor, app.bell) == (before.cursor, before.bell)
  }
}

test "every zoom level shows a repeat that the cursor is on" (columns: u8, lines: u8, skips: u8) {
  var app = app_for(samples.grandsire + "calls: b p ...")
  size = (20 + Int(columns) % 110, 9 + Int(lines) % 40)
  _ = frame_after(edit app, "r".repeat(1 + skips % 20), size)
  repeat = app.cursor
  for key in ["+", "-", "-", "-"] {
    screen = frame_after(edit app, key, size).text().lines()
    expect app.cursor == repeat and screen[3..size.1 - 3].any(line => line.contains("✗"))
  }
}

// ## Any key

test "Backspace can be byte 8 or byte 127" {
  for (keys, at) in [("", 582), ("\x08", 1124), ("\x08\r", 582), ("\x08\r\x7f", 1124)] {
    expect status_after("r\r{keys}", samples.flawed).starts_with("Row {at}: ")
  }
}

test "a key does the same, whichever of its codes the terminal sends" (seed: Int) {
  before = any_scene(seed, Zoom.all[seed.floor_mod(4)]).app
  (usual, others) = each(key_codes)
  for dialog in ["", "?"] {
    var app = copy before
    expected = frame_after(edit app, dialog + usual).text()
    for code in others {
      app = copy before
      expect (code, frame_after(edit app, dialog + code).text()) == (code, expected)
    }
  }
}

test "no keys crash any screen, and the cursor is always in sight" (
  which: u8,
  columns: u8,
  lines: u8,
  keys: Keys,
) {
  var app = app_for(odd_compositions[which % odd_compositions.size])
  size = (Int(columns) % 130, Int(lines) % 50)
  for key in keys {
    screen = frame_after(edit app, all_keys[key % all_keys.size], size).text().lines()
    if size.0 >= 20 and size.1 >= 9 {
      expect screen[3..size.1 - 3].any(line => line.contains("▸") or line.contains("▾"))
      expect screen[size.1 - 2].starts_with(" Row {app.cursor}: ") or not app.notice.is_empty()
    }
  }
}

// ## A screen that's too small

test "a screen that's too small asks to be enlarged, and then the view comes back" {
  var app = app_for(samples.flawed), session = ui.Session.new((80, 24))
  before = type_keys(edit session, edit app, "r3-").text()
  expect app.zoom is :leads and app.cursor == 1124 and before.contains("bell 3")

  session.resize(each((80, 8), (19, 24)))
  expect type_keys(edit session, edit app, "").text().trim_end() == "Enlarge to 20x9"
  expect type_keys(edit session, edit app, "r-").text().trim_end() == "Enlarge to 20x9"
  session.resize((80, 24))
  expect type_keys(edit session, edit app, "").text() == before
}

test "any screen that's too small has only the request, and only q does anything" (
  cramped: u8,
  other: u8,
  keys: Keys,
) {
  (columns, lines) = each((Int(cramped) % 20, Int(other) % 50), (Int(other), Int(cramped) % 9))
  var app = app_for(samples.bob_minor), session = ui.Session.new((80, 24))

  // A notice, the help and the table have to come back too.
  before = type_keys(edit session, edit app, "c3-" + each("", "r", "?", "w")).text()
  session.resize((columns, lines))
  request = "Enlarge to 20x9".first_bytes(if lines > 0 { columns } else { 0 }).trim_end()
  for key in keys.map(key => all_keys[key % all_keys.size]) + ["?", "\x1b"] {
    expect type_keys(edit session, edit app, key).text().trim_end() == request
  }

  session.resize((80, 24))
  expect type_keys(edit session, edit app, "").text() == before and not session.has_quit()
  session.resize((columns, lines))
  _ = type_keys(edit session, edit app, "q")
  expect session.has_quit()
}

test "a key that arrives with a resize goes by the new size" {
  var app = app_for(minimus), session = ui.Session.new((80, 24))
  _ = type_keys(edit session, edit app, "")
  session.resize((80, 8))
  _ = type_keys(edit session, edit app, "1")
  session.resize((80, 24))
  _ = type_keys(edit session, edit app, page_down)
  expect (app.bell, app.cursor) == (3, 18)
}
