fn span(start: Size, end: Size) -> Span { Span { start, end } }

test "gaps are found between spans that overlap, touch and are out of order" {
  heard = [span(6, 8), span(1, 3), span(2, 4), span(8, 9)]
  expect format(uncovered(span(0, 12), heard)) == "0-0,4-5,9-11"
}

test "nothing is covered by no spans, and everything by a larger one" {
  expect uncovered(span(2, 5), []) == [span(2, 5)]
  expect uncovered(span(2, 5), [span(0, 9)]).is_empty()
}

test "spans outside the whole are ignored" {
  expect uncovered(span(4, 6), [span(0, 2), span(8, 9)]) == [span(4, 6)]
}

test "spans that touch or overlap are joined, in order" {
  heard = [span(6, 8), span(1, 3), span(2, 4), span(8, 9)]
  expect format(joined(span(0, 12), heard)) == "1-3,6-8"
}

test "ranges are read as they're written" {
  expect parse("0-0,4-9") == [span(0, 1), span(4, 10)]
  expect parse(each("", "3", "3-2", "1-2,", "-1-2", "0-9223372036854775807")) is none
}
