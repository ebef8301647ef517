import ./samples
import ./screens { app_for, columns_in_style, end, frame_after, minimus, right, screen_after }

test "rows are listed with their numbers, and a call is beside the row that it alters" {
  screen = screen_after(minimus + "calls: b", "")
  expect screen[3].starts_with(" ▸0    1 2 3 4")
  expect screen[4].starts_with("  1    2 1 4 3")
  expect screen[11].starts_with("  8  b 1 2 3 4")
}

test "the list scrolls to keep the cursor in sight" {
  expect screen_after(samples.middleton, right)[12].starts_with(" ▸  32    1 5 7 3 8 2 6 4")
  expect screen_after(samples.middleton, end)[20].starts_with(" ▸5056  b 1 2 3 4 5 6 7 8")
}

test "the traced bell is picked out, and its path passes through its place in every row" {
  var app = app_for(samples.middleton)
  frame = frame_after(edit app, each("1", "5", "8"))
  for at in 0..18 {
    // Further right, the end of the composition is listed, since row 0 links to it.
    blue = columns_in_style(frame, 3 + at, look.line).filter(column => column < 53)
    place = app.score.truth.rows[at].place_of(app.bell)
    expect blue[0] == 10 + 2 * place and blue.has(27 + 2 * place)
    expect blue[1..].all(column => (column - 27 - 2 * place).abs() <= 1)
  }
}

test "the bells close up on a narrow screen" {
  expect screen_after(samples.bristol, "", (50, 24))[3].starts_with(" ▸  0    1234567890ET ")
}

test "a repeat is marked, and its earlier occurrence is listed level with it" {
  screen = screen_after(minimus + "calls: 4p", "r")
  expect screen[13].starts_with("  25 ✗  2 1 4 3") and screen[13].contains("= 1     1    2 1 4 3")
  expect screen[12].starts_with(" ▸24 ✗  1 2 3 4") and screen[12].ends_with("──▶ 0    1 2 3 4")
}

test "m finds a run, whose bells are picked out and marked" {
  var app = app_for(minimus)
  frame = frame_after(edit app, "1m")
  expect app.cursor == 4 and frame.text().lines()[7].contains("4 3 2 1")
  expect columns_in_style(frame, 7, look.run) == [8, 10, 12, 25]
  expect columns_in_style(frame, 3, look.run).is_empty()
}
