import ./samples { free, story }

test "a quotation has its context, and a space for a line break" {
  source = book.parse(free("一二三四五六七八\n\n\u{3000}九十"))
  expect in_context(source, Span(7, 9)) == "二三四五六七⟦八 九⟧十"
  expect in_context(source, Span(0, 0)) == "⟦⟧一二三四五六"
}

test "only a long quotation is cut" {
  source = book.parse(free(story(0, 100)))
  expect quote(source, Span(0, 60)) == story(0, 60)
  expect quote(source, Span(0, 61)) == "{story(0, 20)} ⋯ {story(41, 61)}"
}
