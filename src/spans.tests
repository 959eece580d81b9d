import ./samples { span }

test "spans overlap only if they share a moment" {
  expect span(0, 10).overlaps(span(9, 20))
  expect span(0, 10).overlaps(span(4, 5))
  expect not span(0, 10).overlaps(span(10, 20))
  expect not span(10, 20).overlaps(span(0, 10))
}

test "a union joins the spans that meet, and keeps the others" {
  expect union([span(0, 5), span(30, 40), span(8, 12)], span(5, 9)) == [span(30, 40), span(0, 12)]
}

test "a span that's empty, backwards or negative can't be read" {
  text = each(
    `{"start_ms": 5, "end_ms": 5}`,
    `{"start_ms": 6, "end_ms": 5}`,
    `{"start_ms": -1, "end_ms": 5}`,
  )
  expect json.try_decode<Span>(text) is none
}
