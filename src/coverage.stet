// Counts how many times each master character has been matched.
import ./ends { End }
import ./runs { Run }
import ./span { Span }
import ./stretches

pub type Coverage { copies: List<u32> }

pub fn Coverage.new(master_size: Size, matched: [Run]) -> Coverage {
  var coverage = Coverage { copies: List.filled(master_size, u32(0)) }
  for run in matched { coverage.add(run.master_span()) }
  coverage
}

pub fn Coverage.at(self, position: Size) -> Int { @copies[position] }

pub fn Coverage.has_any(self, span: Span) -> Bool {
  @copies[span.start..span.end].any(count => count > 0)
}

// Counts the characters in a span that are matched more than once.
pub fn Coverage.doubled_in(self, span: Span) -> Size {
  @copies[span.start..span.end].count(count => count > 1)
}

// Counts just those in a row at one end of it.
pub fn Coverage.doubled_at(self, end: End, span: Span) -> Size {
  copies = @copies[span.start..span.end]
  match end {
    :front => copies.find_where(count => count < 2) else copies.size
    :back => copies.size - 1 - (copies.find_last_where(count => count < 2) else -1)
  }
}

// Returns the stretches whose characters' counts all pass a test.
pub fn Coverage.spans_where(self, passes: fn(u32) -> Bool) -> List<Span> {
  stretches.of(@copies.map(passes)).filter(stretch => stretch.value).map(stretch => stretch.span)
}

pub fn Coverage.add(edit self, span: Span) {
  for at in span.start..span.end { @copies[at] += 1 }
}

pub fn Coverage.remove(edit self, span: Span) {
  for at in span.start..span.end { @copies[at] -= 1 }
}

// Moves one match from one character to another.
pub fn Coverage.move(edit self, from: Size, to: Size) {
  @copies[from] -= 1
  @copies[to] += 1
}

// Returns the unmatched text that starts at `start`, or none if there's more than `limit` of it.
fn Coverage.hole_after(self, start: Size, limit: Size) -> Span? {
  near = @copies[start..].first_items(limit + 1)
  size = near.find_where(count => count > 0) else near.size
  if size > limit { none } else { Span(start, start + size) }
}

// Returns the unmatched text that ends at `end`, or none if there's more than `limit` of it.
fn Coverage.hole_before(self, end: Size, limit: Size) -> Span? {
  near = @copies[..end].last_items(limit + 1)
  size = near.size - 1 - (near.find_last_where(count => count > 0) else -1)
  if size > limit { none } else { Span(end - size, end) }
}

// Returns the unmatched text beside one end of a run, or none if there's more than `limit` of it.
pub fn Coverage.hole_beside(self, run: Run, end: End, limit: Size) -> Span? {
  match end {
    :front => @hole_before(run.master, limit)
    :back => @hole_after(run.master_end(), limit)
  }
}

test "a hole ends at a match or at the end of the book" {
  coverage =
    Coverage(10, [Run { master: 2, store: 0, size: 2 }, Run { master: 7, store: 2, size: 1 }])
  expect coverage.hole_after(4, 3) == Span(4, 7) and coverage.hole_before(7, 3) == Span(4, 7)
  expect coverage.hole_after(4, 2) is none and coverage.hole_before(7, 2) is none
  expect coverage.hole_after(8, 3) == Span(8, 10) and coverage.hole_before(2, 3) == Span(0, 2)
}
