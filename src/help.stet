// The dialog that explains the keys and the marks.
import extra/term_ui as ui
import extra/tui { Run, Style }
import ./dialog
import ./look

const keys: List<(Text, Text)> = [
  ("- +", "zoom out or in: rows, leads, courses, whole"),
  ("arrows", "move, as do Page Up, Page Down, Home and End"),
  ("1-9 0 b B", "trace that bell, the next or the one before"),
  ("r R", "go to the next repeat, or the one before"),
  ("m M", "the same for music, which is a row with a run"),
  ("c C", "the same for a call"),
  ("s S", "the same for a change of method (P under a band)"),
  ("Enter", "go to where this row was last rung"),
  ("Backspace", "go to where it's next rung"),
  ("w", "show whether every bell rings all the work"),
  ("l", "reload the file"),
  ("q", "quit"),
]

// Returns true when the user closes it.
pub fn show(max_lines: Size) -> Bool {
  dialog.show("Keys and marks", closing_keys: ['?'], max_lines, () => {
    for (key, meaning) in keys { entry(key, look.strong, meaning) }
    entry("⠑⢄⡠⠊", look.line, "the traced bell's path. The treble's is faint")
    entry(
      "{look.run_mark} {look.runs_mark(2)}",
      look.run,
      "a run of four or more bells, or several such rows",
    )
    entry(look.repeat_mark, look.bad, "a row that has been rung before")
    entry("{look.link_mark} = 582", look.bad, "where else that row is rung")
    entry("b s", look.call, "a bob or a single, or another call by its letter")
    entry("A━━━", Style { color: :cyan }, "a course. Those with one name have the same calls")
  })
}

fn entry(term: Str, style: Style, meaning: Str) {
  ui.styled_text([Run { text: " {term}".pad_end(12), style }, Run { text: meaning }], wraps: false)
}
