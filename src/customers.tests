fn numbered(first: Int, count: Size) -> Upload {
  Upload.of(List.filled_by(count, i => CustomerKey("c{first + i}")))
}

fn overlap(a: Upload, b: Upload) -> Bool { a.overlaps(b.customers) }

test "lists overlap when they share a fifth of the shorter one" {
  (short, long) = (numbered(0, 10), numbered(8, 1000))
  expect overlap(short, long) and overlap(long, short)
  expect not overlap(short, numbered(9, 1000)) and not overlap(numbered(9, 1000), short)
}

test "an empty list overlaps nothing" {
  expect not overlap(numbered(0, 0), numbered(0, 5)) and not overlap(numbered(0, 0), numbered(0, 0))
}

test "a customer counts once, however they're typed" {
  expect Upload.of(["Zoé@example.com", " ZOÉ@example.com "]) == Upload.of(["zoé@example.com"])
  expect Upload.of(["Jo Strauß", "JO STRAUSS"]).customers == Upload.of(["jo strauss"]).customers
}

test "a list that was saved in plain lower case still matches" {
  saved = Customers { fingerprints: Set.of([u64(0xc2e132dca503c904)]) }  // "jo strauß"
  expect Upload.of(["Jo Strauß"]).overlaps(saved) and not Upload.of(["Jo Straub"]).overlaps(saved)
}
