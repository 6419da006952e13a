import random

// Tries every way to keep or drop each span, and returns the most text that can be in order.
fn most_in_order(spans: [Span], from: Int) -> Int {
  first = spans.first() else return 0
  without = most_in_order(spans[1..], from)
  if first.start < from { return without }
  max(without, first.size() + most_in_order(spans[1..], first.end))
}

test "as little text as possible is called misplaced" (seed: u32, sizes: [u8; 9]) {
  var spans = List.filled_by(9, at => Span(1000 * at, 1000 * at + 1 + Int(sizes[at])))
  var rng = random.new(seed)
  rng.shuffle(edit spans)

  is_in_order = in_order(spans)
  kept = List.filled_by(9, at => at).filter(at => is_in_order[at]).map(at => spans[at])
  expect kept.is_sorted_by(span => span.start)
  expect kept.sum(span => span.size()) == most_in_order(spans, 0)
}
