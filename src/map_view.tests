import ./samples
import ./screens { app_for, down, frame_after, minimus, right, screen_after, up }

test "each course has a band, with its first row, its name and its calls" {
  screen = screen_after(samples.bob_minor, "--")
  expect screen[3].starts_with(" 0 ") and screen[8].starts_with(" 60 ")
  expect screen[4] == " 123456 ▾" + "━".repeat(10) + "b" + "━".repeat(47) + "b"
  expect screen[9] == " 145236 B" + "━".repeat(10) + "b" + "━".repeat(48)
}

test "Down and Up keep to the same lead of another course, or to the end of a shorter one" {
  expect screen_after(samples.bob_minor, "--" + right + down)[22].starts_with(" Row 72: ")
  expect screen_after(samples.bob_minor, "--" + right + down + up + up)[22].starts_with(" Row 12: ")
  expect screen_after(samples.middleton, "--" + right.repeat(10) + up)[22].starts_with(" Row 128: ")
}

test "the whole view has a band for each part, and they line up" {
  screen = screen_after(samples.flawed, down + "---")  // Row 0 would mark its link to the last row.
  expect [3, 6, 9, 12, 15].map(line => screen[line].words().list()[0])
    == ["0", "1120", "2240", "3360", "4480"]
  for line in [10, 13, 16] { expect screen[line][10..] == screen[7][10..] }
  expect screen[7].count("b") == 8 and screen[7][10..].starts_with("A━")
}

test "a line joins the cursor to the earlier occurrence" {
  screen = screen_after(samples.flawed, "---r")
  expect screen[7].char_list()[10] == '▾' and screen[4].char_list()[10 + 581 * 69 / 1120] == '◆'
  expect screen[5].chars.any(char => char is '⠁'..='⣿')
}

test "the whole view marks the cells that have a repeat, and no others" (wide: u8, tall: u8) {
  (columns, lines) = (20 + Int(wide), 9 + Int(tall) % 60)
  var app = app_for(each(samples.flawed, samples.grandsire + "calls: b p ..."))
  screen = frame_after(edit app, "---", (columns, lines)).text().lines()
  layout = whole(app.score, columns, lines - 6)
  expected = Set.of(app.score.truth.repeats.map(at => layout.spot(app.score, at, 0, columns)))
  var marked = Set<(Int, Int)>()
  for line in 3..lines - 3 {
    for column, char in screen[line].char_list() {
      if char == '✗' { marked.add((column, line - 4)) }
    }
  }

  expect marked == expected and marked.size > 0
}

test "the overview shows the cursor and the repeats at every zoom level" {
  overview = screen_after(minimus + "calls: 4p", down + down + "-".repeat(each(0..4)))[21]
  expect overview == "━▴" + "━".repeat(21) + "✗".repeat(9) + "─".repeat(48)
}
