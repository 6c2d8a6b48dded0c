fn numbered(first: Int, count: Size) -> Customers {
  Customers.of(List.filled_by(count, i => CustomerKey("c{first + i}")))
}

test "lists overlap when they share a fifth of the shorter one" {
  (short, long) = (numbered(0, 10), numbered(8, 1000))
  expect short.overlap(long) and long.overlap(short)
  expect not short.overlap(numbered(9, 1000)) and not numbered(9, 1000).overlap(short)
}

test "an empty list overlaps nothing" {
  expect not numbered(0, 0).overlap(numbered(0, 5)) and not numbered(0, 0).overlap(numbered(0, 0))
}

test "a customer counts once, however they're typed" {
  expect Customers.of(["Zoé@example.com", " ZOÉ@example.com "]) == Customers.of(["zoé@example.com"])
}
