import ./screens { app_for }

test "the path reaches the last row of a band that ends early" {
  band = Band { rows: Stretch { start: 0, last: 16 }, span: 66, width: 26 }
  var frame = Frame.new((26, 1))
  band.draw_path(edit frame, app_for("bells: 4\npattern: x14\ncalls: 8p"), 0, 0, 1)
  expect band.cell_count() == 6 and frame.text().trim_end().char_count() == 7
}
