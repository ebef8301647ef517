// These tests reload a file on a fake disk, by typing at the view.
import file_details
import io
import random
import system { FakeDisk }
import extra/term_ui as ui
import extra/tui { Run }
import ./look
import ./model
import ./samples { cambridge_major, minor }
import ./screens

with Fs, Disk, FileInfo, FileControl = FakeDisk.new()

// `lines` is the screen after the last key, and `verdict_runs` is its second line with the styles.
type Viewer { app: App, session: ui.Session, lines: List<Text> = [], verdict_runs: List<Run> = [] }

fn save(contents: [u8]) { Fs.write_file("c.txt", contents) }

fn open(text: Str) -> Viewer {
  save(text)
  file: Path = "c.txt"
  Viewer { app: App.new(loading.load(file), file), session: ui.Session.new((140, 30)) }
}

fn Viewer.press(edit self, keys: Str) {
  frame = screens.type_keys(edit @session, edit @app, keys)
  @lines = frame.text().lines().map(line => copy line.trim())
  @verdict_runs = frame.runs()[1]
}

fn Viewer.status(self) -> Str { @lines[28] }

test "l shows a mended peal at the same row, zoom and bell" {
  var viewer = open(cambridge_major + "calls: 5(2M W 2H 2M H)")
  viewer.press("r-")
  save(cambridge_major + "calls: 5(2M 2W 3H)")
  viewer.press("5")
  expect viewer.lines[0].contains("40 calls") and viewer.lines[1].contains("80 rows repeat")
  expect viewer.status().starts_with("Row 1124: 65124837")

  viewer.press("l")
  expect viewer.lines[0].contains("5,600 changes, 35 calls") and viewer.status() == "Reloaded."
  expect viewer.lines[1].starts_with("✓ Sound") and viewer.lines[1].ends_with("leads  bell 5")
  viewer.press("+")
  expect viewer.status().starts_with("Row 1124: 34125867")
  viewer.press("r")
  expect viewer.status() == "There are no repeats."
  viewer.press("ll")
  expect viewer.status() == "Reloaded."
}

test "l goes by the file's name, and to the last row if the cursor's is gone" {
  var viewer = open(minor + "calls: 6H")
  viewer.press(screens.end)
  expect viewer.status().starts_with("Row 360: ")

  Fs.write_file("new.txt", minor + "calls: 3H")
  io.rename("new.txt", "c.txt")
  viewer.press("l")
  expect viewer.lines[0].contains(" 180 changes") and viewer.lines[1].starts_with("✓ Sound")
  expect viewer.app.cursor == 180

  save(minor + "calls: 6H")
  viewer.press("l+")
  expect viewer.lines[1].contains(" 180 rows repeat")
  expect viewer.status().starts_with("Row 180: 123456, repeats row 0 ")
}

test "the bells and the kind of file may change, and the tenor stands in for a bell that's gone" {
  var viewer = open(cambridge_major + "calls: 3H")
  viewer.press(screens.down.repeat(60))
  expect viewer.lines[1].ends_with("bell 8")

  save(samples.plain_and_little)
  viewer.press("l8")
  expect viewer.lines[1].ends_with("bell 6")
  expect viewer.status().starts_with("Row 60: 136524") and viewer.status().ends_with("lead 6 (L)")
  viewer.press("sw")
  expect viewer.status().starts_with("Row 61: ")
  expect viewer.lines.any(line => line.contains("9 changes of method"))
  expect viewer.lines.any(line => line.contains("All the work"))

  save(cambridge_major + "calls: 3H")
  viewer.press("wl")
  expect viewer.app.score.stage == 8 and viewer.lines[1].ends_with("bell 6")
}

const unclosed = "Not reloaded: line 4: a ( isn't closed on this line"

test "a file with a mistake isn't reloaded, and the warning stays until it's mended" {
  var viewer = open(minor + "calls: 3H")
  save(minor + "calls: 3(H")
  viewer.press("cl")
  expect viewer.lines[0].contains(" 180 changes") and viewer.status().starts_with("Row 60: ")
  expect viewer.lines[1].ends_with(unclosed) and not viewer.lines[1].contains("bell")
  expect viewer.verdict_runs.any(run => run.text == unclosed and run.style == look.bad)
  viewer.press("c")
  expect viewer.status().starts_with("Row 120: ") and viewer.lines[1].ends_with(unclosed)
  viewer.press("-3??w")
  expect viewer.lines[1].ends_with(unclosed)

  save(minor + "calls: W H W H")
  viewer.press("wl")
  expect viewer.lines[0].contains(" 120 changes, 4 calls") and viewer.app.cursor == 120
  expect viewer.lines[1].ends_with("leads  bell 3") and not viewer.lines[1].contains("reloaded")
}

test "another failure replaces the warning" {
  var viewer = open(minor + "calls: 3H")
  save(minor + "calls: 200000p")
  viewer.press("l")
  expect viewer.lines[1].ends_with(
    "  Not reloaded: line 4: a composition can't have more than 2,000,000 changes"
  )

  io.remove("c.txt")
  viewer.press("l")
  expect viewer.lines[1].ends_with("  Not reloaded: c.txt: no such file or folder")
  expect viewer.lines[1].starts_with("✓ Sound: it comes round, and no other row repeats  ")
  expect viewer.lines[0].contains(" 180 changes")
}

test "at any width, the warning gives way only to the verdict's words" {
  (calls, words) = each(("3H", "✓ Sound"), ("6H", "✗ Not sound"), ("6H p", "✗ Not sound"))

  // The second has a character that takes two columns.
  (mistake, warning) =
    each(("3(H", unclosed), ("鐘", "Not reloaded: line 4: expected a call, but found 鐘"))
  var viewer = open(minor + "calls: {calls}")
  save(minor + "calls: {mistake}")
  viewer.press("l")
  for columns in 20..=130 {
    viewer.session.resize((columns, 9))
    viewer.press("")
    (verdict, rest) = viewer.lines[1].cut_text("  ")
    shown = (rest else "").trim()
    expect verdict.starts_with(words)
    if tui.display_width(" {words}  {warning} ") <= columns {
      expect shown == warning
    } else {
      expect shown.ends_with("…") and warning.starts_with(shown.trim_suffix("…"))
      expect verdict == words and rest == shown
    }

    expect tui.display_width(" {viewer.lines[1]} ") == columns
  }
}

test "l does nothing while the help or the table is open" {
  key = each("?", "w")
  var viewer = open(minor + "calls: 3H")
  save(minor + "calls: H")
  viewer.press("{key}l{key}")
  expect viewer.lines[0].contains(" 180 changes")
  viewer.press("l")
  expect viewer.lines[0].contains(" 60 changes")
}

test "l does nothing on a screen that's too small" {
  var viewer = open(minor + "calls: 3H")
  save(minor + "calls: H")
  viewer.session.resize(each((140, 8), (19, 30)))
  viewer.press("l")
  expect viewer.app.score.last() == 180
}

test "with the sample, l only says that there's no file" {
  var expected = screens.screen_after(samples.flawed, "r")
  expect expected[22].starts_with(" Row 1124: ")
  expected[22] = " There's no file to reload."
  expect screens.screen_after(samples.flawed, "rl") == expected
}

test "a folder in the file's place is warned of, until the file is back" {
  var viewer = open(minor + "calls: 3H")
  viewer.session.resize((120, 24))
  viewer.press("c")
  io.remove("c.txt")
  io.make_folders("c.txt")
  viewer.press("l")
  expect viewer.lines[0].contains(" 180 changes") and viewer.lines[22].starts_with("Row 60: ")
  expect viewer.lines[1].starts_with("✓ Sound")
  expect viewer.lines[1].ends_with("  Not reloaded: c.txt: it's a folder")

  io.remove("c.txt")
  save(minor + "calls: H")
  viewer.press("l")
  expect viewer.lines[0].contains(" 60 changes") and viewer.lines[1].contains("ends at 142356")
  expect not viewer.lines[1].contains("reloaded")
}

test "a pipe isn't read again" {
  var viewer = open(minor + "calls: 3H")
  io.remove("c.txt")
  file_details.make_pipe("c.txt", 0o600)
  viewer.press("l")
  expect viewer.lines[0].contains(" 180 changes")
  expect viewer.lines[1].ends_with("Not reloaded: a pipe can only be read once")
}

test "a terminal or other device isn't read again, by any name" {
  var viewer = open(minor + "calls: 3H")
  Fs.write_file("/dev/tty", minor)
  io.remove("c.txt")
  file_details.make_symlink(each<Path>("/dev/tty", "/dev/null"), "c.txt")
  viewer.press("cl")
  expect viewer.lines[0].contains(" 180 changes") and viewer.status().starts_with("Row 60: ")
  expect viewer.lines[1].ends_with("Not reloaded: a terminal or other device can only be read once")
}

// Some are cut off, as if the editor were still saving them.
fn any_file(edit rng: random.Rng) -> Text {
  most_bells = if rng.chance(0.3) { 33 } else { 8 }
  text = if rng.chance(0.5) {
    model.any_plan(edit rng, most_bells).text()
  } else {
    model.any_spliced_plan(edit rng, most_bells, longest_lead: 12).text()
  }

  if rng.chance(0.3) { text.first_bytes(rng.below(text.size)) } else { text }
}

test "a reload is like opening the file afresh, or else changes only the warning" (seed: Int) {
  var rng = random.new(seed), viewer = open(samples.bob_minor)
  for _ in 0..4 {
    viewer.app.move_by(rng.below(viewer.app.score.last() + 1) - viewer.app.cursor)
    viewer.app.trace_bell(rng.below(viewer.app.score.stage))
    viewer.press(["+", "-", "--"][rng.below(3)])
    (before, screen) = (copy viewer.app, copy viewer.lines)
    text = any_file(edit rng)
    save(text)
    viewer.press("lx")  // The second key only clears the notice.

    var fresh = open(text) catch _ {
      after = viewer.app
      expect after.score == before.score
      expect (after.cursor, after.bell, after.zoom) == (before.cursor, before.bell, before.zoom)
      expect viewer.lines[0] == screen[0] and viewer.lines[2..] == screen[2..]
      expect viewer.lines[1].contains("Not reloaded: ")
      continue
    }

    fresh.app.move_by(before.cursor)
    fresh.app.zoom_by(Int(before.zoom))
    if before.bell < fresh.app.score.stage { fresh.app.trace_bell(before.bell) }
    for keys in ["", "w", "w"] {
      viewer.press(keys)
      fresh.press(keys)
      expect viewer.lines == fresh.lines
    }
  }
}
