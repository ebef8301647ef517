import ./samples
import ./screens { end, minimus, right, screen_after }

test "rows are listed with their numbers, and a call is beside the row that it alters" {
  screen = screen_after(minimus + "calls: s p", "")
  expect screen[3].starts_with(" ▸ 0    1 2 3 4")
  expect screen[4].starts_with("   1    2 1 4 3")
  expect screen[11].starts_with("   8  s 1 3 2 4")
}

test "the list scrolls to keep the cursor in sight" {
  expect screen_after(samples.middleton, right)[12].starts_with(" ▸  32    1 5 7 3 8 2 6 4")
  expect screen_after(samples.middleton, end)[20].starts_with(" ▸5056  - 1 2 3 4 5 6 7 8")
}
