test "a stretch can have only one row, even row 0" {
  at = each(0, 1, 5)
  rows = Stretch.only(at)
  expect (rows.first(), rows.size()) == (at, 1)
  for other in 0..8 { expect rows.has(other) == (other == at) }
}

test "a stretch is split between leads, whatever their lengths" {
  (most_leads, ends) = each((1, "12 20 32 33 40"), (2, "20 33 40"), (4, "33 40"), (5, "40"))
  pieces = Stretch { start: 4, last: 40 }.split([12, 20, 32, 33], most_leads)
  expect pieces.map(piece => "{piece.last}").join(" ") == ends
  expect pieces.map(piece => piece.start) + [40] == [4] + pieces.map(piece => piece.last)
}
