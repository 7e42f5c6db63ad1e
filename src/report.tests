test "a column has the fewest places that lose no digit, and at least three" {
  lengths: List<Mm> = [100, -0.5, 0.00025, 0.000001]
  expect column(lengths[..2]) == ["100.000", "-0.500"]
  expect column(lengths[..3]) == ["100.00000", "-0.50000", "0.00025"]
  expect column(lengths) == ["100.000000", "-0.500000", "0.000250", "0.000001"]
}

test "a column reads back as its numbers" (lengths: List<Mm>) {
  expect column(lengths).filter_map(text => Mm.read(text)) == lengths
}
