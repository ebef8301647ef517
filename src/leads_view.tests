import ./samples
import ./screens { down, minimus, right, screen_after }

test "each column has a lead, under its first row" {
  screen = screen_after(samples.middleton, "-")
  expect screen[3].words().list() == ["0", "32", "64", "96", "128", "160"]
  expect screen[4].starts_with(" ▸ 12345678     15738264     17864523")
  last_line = screen[20].char_list()
  expect last_line[15] == 'b' and last_line[41] == 'b' and screen[20].count("b") == 2
}

test "a column has several short leads, or a share of a long one" {
  expect screen_after(samples.bob_minor, "-")[3].words().list()[..3] == ["0", "24", "48"]
  expect screen_after(samples.bristol, "-")[3].words().list()[..3] == ["0", "24", "48"]
}

test "Right moves by a column, and Down by a row" {
  expect screen_after(samples.bob_minor, "-" + right + down)[22].starts_with(" Row 25: ")
}

test "repeats and runs are marked beside their lines, and so is the other end of a link" {
  screen = screen_after(minimus + "calls: 4p", "-rr")
  expect screen[5].starts_with(" ◆") and screen[17].starts_with(" ▸")
  expect screen[5..21].map(line => line.contains("✗"))
    == List.filled(11, false) + List.filled(5, true)
  expect screen[6].ends_with("♪") and screen[16].ends_with("✗♪")
}
