import ./samples
import ./screens { down, end, home, left, minimus, page_down, page_up, right, screen_after, up }

fn status_after(keys: Str) -> Text { screen_after(samples.middleton, keys)[22] }

test "the header gives the title and the verdict" {
  screen = screen_after(samples.middleton, "")
  expect screen[0].starts_with(" Cambridge Surprise Major, by Middleton")
  expect screen[0].contains("5,056 changes, 32 calls")
  expect screen[1].starts_with(" ✓ Sound: it comes round, and no other row repeats")
}

test "the verdict says why a composition isn't sound" {
  expect screen_after(samples.flawed, "")[1].starts_with(" ✗ Not sound: 80 rows repeat")
  expect screen_after(minimus + "calls: p", "")[1]
    .contains("Not sound: it ends at 1342, not in rounds")
  expect screen_after(minimus + "calls: 4p", "")[1].contains("9 rows repeat, and it ends at 1342")
}

test "the keys move by a row, a lead and a page, and stop at the ends" {
  expect status_after(up + left + page_up).starts_with(" Row 0: 12345678, lead 1")
  expect status_after(down + down + up).starts_with(" Row 1: 21436587, lead 1")
  expect status_after(right + right + left).starts_with(" Row 32: 15738264, lead 1")
  expect status_after(page_down).starts_with(" Row 18: ")
  expect status_after(end + down).starts_with(" Row 5056: 12345678, lead 158, bob")
  expect status_after(end + home).starts_with(" Row 0: ")
}

test "a digit picks the bell to trace, and b steps round them all" {
  (keys, bell) = each(("", "8"), ("3", "3"), ("9", "8"), ("b", "1"), ("1B", "8"), ("2bb", "4"))
  expect screen_after(samples.middleton, keys)[1].ends_with("bell {bell}")
  expect screen_after(samples.bristol, "0b")[1].ends_with("bell E")
}
