import ./app { Zoom }
import ./samples { minimus }
import ./scenes { any_scene }
import ./screens { app_for, frame_after, screen_after }

const zoom_keys: List<Text> = ["", "-", "--", "---"]

// A sound composition, and one with each fault and with both, and the words for each.
const verdicts: List<(Text, Text)> = [
  (minimus, "✓ Sound"),
  (minimus + "calls: 6p", "✗ Not sound"),
  (minimus + "calls: p", "✗ Not sound"),
  ("bells: 33\npattern: Z.1\ncalls: 40p", "✗ Not sound"),
]

test "the header gives the title and the verdict" {
  screen = screen_after(samples.middleton, "")
  expect screen[0].starts_with(" Cambridge Surprise Major, by Middleton")
  expect screen[0].contains("5,056 changes, 32 calls, 167 ♪")
  expect screen[1].starts_with(" ✓ Sound: it comes round, and no other row repeats")
}

test "the verdict says why a composition isn't sound" {
  expect screen_after(samples.flawed, "")[1].starts_with(" ✗ Not sound: 80 rows repeat")
  expect screen_after(minimus + "calls: p", "")[1]
    .contains("Not sound: it ends at 1342, not in rounds")
  expect screen_after(minimus + "calls: 4p", "")[1].contains("9 rows repeat, and it ends at 1342")
}

test "the header's verdict follows from the rows, at every zoom level" (seed: Int) {
  var app = any_scene(seed, each(Zoom.all)).app
  rows = app.score.truth.rows.map(one => "{one}")
  comes_round = rows.last() == rows[0]
  repeats = rows.size - Set.of(rows).size - if comes_round { 1 } else { 0 }
  line = frame_after(edit app, "", (200, 9)).text().lines()[1].replace(",", "")
  expect line.starts_with(if comes_round and repeats == 0 { " ✓ Sound" } else { " ✗ Not sound" })
  expect line.contains(": {repeats} row") == (repeats > 0)
  expect line.contains("not in rounds") != comes_round
}

test "the smallest screen has the verdict's words" {
  keys = each(zoom_keys)
  expect screen_after(samples.flawed, keys, (20, 9))[1].starts_with(" ✗ Not sound")
  expect screen_after(samples.bare_minor, keys, (20, 9))[1].starts_with(" ✓ Sound")
}

test "as the screen widens, the bell, the zoom and the reasons each find room" {
  (columns, line) = each(
    (20, " ✗ Not sound   rows"),
    (21, " ✗ Not sound  bell 6"),
    (26, " ✗ Not sound: en…  bell 6"),
    (27, " ✗ Not sound  rows  bell 6"),
    (44, " ✗ Not sound: ends at 135264   rows  bell 6"),
    (62, " ✗ Not sound: it ends at 135264, not in rounds   rows  bell 6"),
  )
  expect screen_after(samples.minor + "calls: p", "", (columns, 24))[1] == line
}

test "the verdict's words are whole at any width, and only what must gives way to them" {
  (text, words) = each(verdicts)
  var app = app_for(text)
  app.zoom_by(each(0..4))
  for columns in 20..=130 {
    line = frame_after(edit app, "", (columns, 9)).text().lines()[1]
    expect line.starts_with(" {words}")

    labels: List<Text> = ["  {app.zoom.name}", "  bell {row.symbol(app.bell)}"]
    shown = labels.filter(label => line.contains(label))
    for label in labels {
      expect shown.has(label) or " {words}{shown.join("")}{label} ".char_count() > columns
    }
  }
}

test "80 columns have both reasons, the zoom and the bell" {
  maximus = "bells: 12\npattern: x1Tx1Tx1Tx1Tx1Tx1T,12\ncalls: 210p"
  zoom = each(Zoom.all)
  line = screen_after(maximus, zoom_keys[Int(zoom)])[1]
  expect line.starts_with(" ✗ Not sound: 4,777 rows repeat, ends at 13527496E8T0  ")
  expect line.ends_with("  {zoom.name}  bell T") and not line.contains("…")
}

test "from 80 columns, on up to twelve bells, the reasons are whole" {
  // Plain hunt, which comes round after as many leads as there are bells.
  stage = each(3..=12)
  back = row.symbol(stage - 1)
  hunt = if stage % 2 == 0 { "x1{back}" } else { "{back}.1" }
  var app = app_for("bells: {stage}\npattern: {hunt}\ncalls: {each(1, stage, 500 * stage, 5003)}p")
  truth = copy app.score.truth
  for keys in ["", "-", "-", "-"] {
    _ = frame_after(edit app, keys)
    for columns in 80..=100 {
      line = frame_after(edit app, "", (columns, 9)).text().lines()[1]
      expect line.ends_with("  {app.zoom.name}  bell {back}") and not line.contains("…")
      expect line.contains(" {truth.repeats.size.with_commas()} row") != truth.repeats.is_empty()
      expect line.contains("ends at {truth.rows[truth.last()]}") != truth.comes_round()
    }
  }
}
