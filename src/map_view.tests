import ./samples
import ./screens { down, right, screen_after, up }

test "each course has a band, with its first row, its name and its calls" {
  screen = screen_after(samples.bob_minor, "--")
  expect screen[3].starts_with(" 0 ") and screen[8].starts_with(" 60 ")
  expect screen[4] == " 123456 ▾" + "━".repeat(10) + "b" + "━".repeat(47) + "b"
  expect screen[9] == " 145236 B" + "━".repeat(10) + "b" + "━".repeat(48)
}

test "Down and Up keep to the same lead of another course, or to the end of a shorter one" {
  expect screen_after(samples.bob_minor, "--" + right + down)[22].starts_with(" Row 72: ")
  expect screen_after(samples.bob_minor, "--" + right + down + up + up)[22].starts_with(" Row 12: ")
  expect screen_after(samples.middleton, "--" + right.repeat(10) + up)[22].starts_with(" Row 128: ")
}
