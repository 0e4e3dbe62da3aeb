test "1 CE comes straight after 1 BCE" {
  expect bce(1).plus(1) == ce(1)
  expect ce(1).plus(-1) == bce(1)
  expect bce(5).plus(10) == ce(6)
  expect bce(1279).plus(66) == bce(1213)
}

test "a span names its era once, unless it crosses into the next" {
  expect Span { first: bce(1279), last: bce(1279) }.text() == "1279 BCE"
  expect Span { first: bce(1279), last: bce(1213) }.text() == "1279–1213 BCE"
  expect Span { first: ce(14), last: ce(37) }.text() == "14–37 CE"
  expect Span { first: bce(1), last: ce(1) }.text() == "1 BCE–1 CE"
}
