test "deep brackets take no longer than their calls do" {
  depth = 200_000
  (open, close) = (each("(", "1(", "(p"), each(")", "p)"))
  expect parse(
    open.repeat(depth) + "200000p" + close.repeat(depth),
    :unspliced,
    limit: 1_000_000,
  ).size == 200_000 + depth * (open + close).count("p")
}
