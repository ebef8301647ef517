// Types into the built program, PROGRAM, on a terminal of its own, and checks what it draws. The
// long compositions have a million rows and two million, which is the most that's allowed.
import exec
import io
import net
import settings
import tasks
import extra/tui

// Plays the program's output on `screen`, which is a terminal emulator, until that shows `text`.
fn wait_for(terminal: net.Conn, edit screen: tui.Pane, text: Str) {
  while not screen.frame(0).text().contains(text) {
    output = tasks.limit_waits(10s, () => terminal.next()) catch _ { none }
    _ = screen.push(output else panic("it didn't show {text}, but {screen.frame(0).text()}"))
  }
}

// Middleton's sound 5,600, rung 180 times over.
const million_rows = """
  bells: 8
  pattern: x38x14x1258x36x14x58x16x78,12
  bob: 14
  calls: 180(5(2M 2W 3H))
  """

// Each group of keys, and what the screen shows after it.
const session: List<(Text, Text)> = [
  ("", "Not sound: 1,002,400 rows repeat"),
  ("R", "Row 1007999: 13246587, repeats row 1002399"),
  ("-\r", "Row 1002399: 13246587, repeats row 996799"),
  ("-\r", "Row 996799: 13246587, repeats row 991199"),
  ("-3", "whole  bell 3"),
  ("\x7f", "Row 1002399: "),
]

const longest = "bells: 4\npattern: x14x14,12\ncalls: 250000p"

// No verdict on twelve bells is wider than this one's.
const widest = "bells: 12\npattern: x1Tx1Tx1Tx1Tx1Tx1T,12\ncalls: 83326p"

const spliced = """
  bells: 6
  method P Plain Bob: x16x16x16,12
  method L Little Bob: x16x14,12
  bob: 14
  leads: 100000(PL)
  """

const spliced_session: List<(Text, Text)> = [
  ("", "2,000,000 changes"),
  ("w", "199,999 changes of method"),
  ("wS", "Row 1999993: "),
  ("-", "L 1999992"),
  ("--", "whole  bell 6"),
]

fn main() {
  play(million_rows, session)
  play(longest, [("", "2,000,000 changes"), ("---R", "Row 2000000: 1342, repeats row 1999976")])
  play(widest, [("--", "1,999,561 rows repeat, ends at 13527496E8T0       courses  bell T")])
  play(spliced, spliced_session)
  reload()
  reload_terminal()
}

fn play(composition: Str, steps: [(Text, Text)]) {
  io.save("long.txt", composition)
  with_viewer("long.txt", press => {
    for (keys, expected) in steps { press(keys, expected) }
  })
}

// Each save puts a new file in the old one's place, which the program's limits have to allow.
fn reload() {
  io.save("long.txt", longest)
  with_viewer("long.txt", press => {
    press("R", "Row 2000000: 1342")
    io.save("long.txt", spliced)
    press("lS", "Row 1999993: ")
    io.remove("long.txt")
    press("l", "Not reloaded: long.txt: no such file or folder")
    io.save("long.txt", "bells: 4\npattern: x14")
    press("l+", "Row 8: 1234, comes round")
  })
}

// The composition is typed at the program's own terminal, and ended by Ctrl-D.
fn reload_terminal() {
  with_viewer("/dev/stdin", press => {
    press("bells: 6\npattern: x16x16x16,12\n\x04", "60 changes")
    press("\x1b[B", "Row 1: ")
    press("l", "Not reloaded: a terminal or other device can only be read once")
    press("", "✓ Sound")
    press("", "Row 1: ")
    press("\x1b[B", "Row 2: ")
  })
}

// `use` is given a function that types some keys, and waits for the screen to show some text.
fn with_viewer<E>(file: Path, use: fn(fn(Str, Str)) fails E) {
  program = settings.program("PROGRAM") else panic("PROGRAM isn't set")
  options = exec.Start {
    input: :terminal,
    output: :terminal,
    rows: 24,
    columns: 80,
    input_permit: exec.any_input(),
  }

  :started(child) =
    exec.start("{program} {exec.any_argument(file)}", options) else panic("it didn't start")
  terminal = Exec.stream(child, :input) else panic("it has no terminal")
  var screen = tui.Pane.new(80, 24, 0)
  use((keys, expected) => {
    terminal.add(keys.bytes) catch e { panic("it didn't take the keys: {e}") }
    wait_for(terminal, edit screen, expected)
  })

  terminal.add("q".bytes)

  // Read to the end, since it can't end while the terminal's buffer is full.
  while tasks.limit_waits(10s, () => terminal.next()) is not none {}
  if not exec.wait_for_end(child) is :exited(0) { panic("it didn't end cleanly") }
}
