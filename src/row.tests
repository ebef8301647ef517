test "rounds is written in ringers' symbols" {
  expect "{rounds(6)}" == "123456"
  expect "{rounds(12)}" == "1234567890ET"
  expect "{rounds(33)}" == symbols
}

test "a change swaps its pairs, and leaves the other bells where they are" {
  crossed = rounds(6).after(Change { swaps: [0, 2, 4] })
  expect "{crossed}" == "214365" and not crossed.is_rounds()
  expect "{crossed.after(Change { swaps: [1, 3] })}" == "241635"
  expect crossed.place_of(5) == 4
}
