// The table of the work. Its lines wrap, since a part of one would say that less is missed.
import extra/term_ui as ui
import extra/tui { Run }
import ./dialog
import ./look
import ./row
import ./score { Score }
import ./work { MethodWork, Work }

// Returns true when the user closes it.
pub fn show(score: Score, max_lines: Size) -> Bool {
  dialog.show("The work", closing_keys: ['w', '?'], max_lines, () => {
    ui.text(score.method_change_rows.size.with_noun("change of method", "changes of method"))
    ui.styled_text([verdict(score.work)])
    for method in score.work.methods { show_method(method) }
  })
}

fn verdict(work: Work) -> Run {
  // Rule 9.
  claim result.text == if work.is_all() { "All the work" } else { "Not all the work" }

  if work.is_all() { return Run { text: "All the work", style: look.good } }
  Run { text: "Not all the work", style: look.bad }
}

fn show_method(method: MethodWork) {
  heading = "{method.letter else ' '} {method.name}"
  ui.label("")
  ui.styled_text([
    Run { text: heading.trim(), style: look.method },
    Run { text: ": {method.changes.with_noun("change", "changes")}" },
  ])

  for bell, places in method.missed {
    if places.is_empty() { continue }
    symbols = places.map(place => "{row.symbol(place)}").join("")
    ui.text("bell {row.symbol(bell)} misses {symbols}")
  }
}
