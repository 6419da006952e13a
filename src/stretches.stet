// Turns a verdict on each character into stretches of characters that have the same one.
import ./span { Span }

pub data Stretch<T> { span: Span, value: T }

// Whether the stretches go from 0 to `size`, with no gap and no overlap.
pub spec fn tiles<T: Plain>(stretches: [Stretch<T>], size: Int) -> Bool {
  if stretches.size == 0 { return size == 0 }
  stretches[0].span.start == 0
    and stretches[stretches.size - 1].span.end == size
    and every at in 1..stretches.size { stretches[at - 1].span.end == stretches[at].span.start }
}

pub fn of<T: Equal + Plain>(values: [T]) -> List<Stretch<T>> {
  claim tiles(result, values.size)
  claim every at in 0..values.size { result.any(stretch => stretch.span.has(at)) }
  claim result.sum(stretch => stretch.span.size()) == values.size
  claim every stretch in result {
    stretch.span.start < stretch.span.end <= values.size
      and every at in stretch.span.start..stretch.span.end { values[at] == stretch.value }
  }

  claim every stretch in result {
    stretch.span.end == values.size or values[stretch.span.end] != stretch.value
  }

  var stretches = List<Stretch<T>>(), start = 0
  while start < values.size {
    var end = start + 1
    while end < values.size and values[end] == values[start] { end += 1 }
    stretches.push(Stretch { span: Span(start, end), value: values[start] })
    start = end
  }

  stretches
}

test "equal neighbors are in one stretch" {
  expect of([7, 7, 3, 7]).map(stretch => (stretch.span, stretch.value))
    == [(Span(0, 2), 7), (Span(2, 3), 3), (Span(3, 4), 7)]
}
