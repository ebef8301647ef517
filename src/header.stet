// The top two lines of the screen, which have the title and the verdict.
import extra/term_ui as ui
import extra/tui { Run, Style }
import ./app { App }
import ./look
import ./row
import ./score { Score }
import ./truth { Truth }

pub const lines = 2

const gap = 2     // Between two things on a line.
const margin = 1  // At each end of a line.

// The words are always shown whole, and the reasons follow them if there's room.
data Verdict { words: Text, reasons: Text, brief_reasons: Text, style: Style }

const sound_reasons = "it comes round, and no other row repeats"

const sound = Verdict {
  words: "✓ Sound",
  reasons: sound_reasons,
  brief_reasons: sound_reasons,
  style: look.good,
}

pub fn show(app: App, columns: Size) {
  title_line(app.score)
  verdict_line(app, columns)
}

fn title_line(score: Score) {
  counts = [
    score.last().with_noun("change", "changes"),
    score.call_rows.size.with_noun("call", "calls"),
    "{score.run_rows.size.with_commas()} {look.run_mark}",
  ].join(", ")
  ui.row(gap: gap, padding: (margin, 0), () => {
    ui.label(score.title, style: look.strong, width: :fill)
    ui.label(counts, style: look.muted)
  })
}

// Rule 8: the room goes first to the verdict's words, then to the labels, and last to the reasons.
fn verdict_line(app: App, columns: Size) {
  (verdict, room) = (verdict_on(app.score.truth), columns - 2 * margin)
  labels = labels_within(app, room - verdict.words.char_count())
  text = verdict.text_within(room - labels.sum(label => room_for(label)))
  ui.row(gap: gap, padding: (margin, 0), () => {
    ui.styled_text([Run { text, style: verdict.style }], wraps: false, width: :fill)
    for label in labels { ui.label(label.text, style: label.style) }
  })
}

// A reload's warning, which is cut to fit, or else the bell and the zoom, each if it fits. They
// take their room from right to left.
fn labels_within(app: App, room: Int) -> List<Run> {
  wanted: List<Run> = if app.warning is some(warning) {
    [Run { text: tui.truncate(warning, room - gap), style: look.bad }]
  } else {
    [
      Run { text: "bell {row.symbol(app.bell)}", style: look.line },
      Run { text: app.zoom.name, style: look.muted },
    ]
  }

  var labels = List<Run>(), spare = room
  for label in wanted {
    if room_for(label) > spare { continue }
    labels.insert(0, label)
    spare -= room_for(label)
  }

  labels
}

fn room_for(label: Run) -> Size { gap + tui.display_width(label.text) }

// The full reasons are given if they fit, and otherwise the brief ones, which the screen may cut.
fn Verdict.text_within(self, room: Int) -> Text {
  claim result.starts_with(@words)

  full = "{@words}: {@reasons}"
  if full.char_count() <= room { return full }

  // The screen ends a cut line with an ellipsis. If that would be all that's left of the reasons,
  // the words look better alone.
  if room <= "{@words}: …".char_count() { return @words }
  "{@words}: {@brief_reasons}"
}

fn verdict_on(truth: Truth) -> Verdict {
  claim (result == sound) == truth.is_sound()
  claim result.words == if truth.is_sound() { "✓ Sound" } else { "✗ Not sound" }

  if truth.is_sound() { return sound }

  Verdict {
    words: "✗ Not sound",
    reasons: faults(truth, is_brief: false),
    brief_reasons: faults(truth, is_brief: true),
    style: look.bad,
  }
}

fn faults(truth: Truth, is_brief: Bool) -> Text {
  var found = List<Text>()
  if not truth.repeats.is_empty() {
    found.push(truth.repeats.size.with_noun("row repeats", "rows repeat"))
  }

  if not truth.comes_round() {
    last = truth.rows[truth.last()]
    found.push(if is_brief { "ends at {last}" } else { "it ends at {last}, not in rounds" })
  }

  found.join(if is_brief { ", " } else { ", and " })
}
