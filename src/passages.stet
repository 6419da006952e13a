// A passage is a part of the master that the store has in one piece, apart from edits.
import ./links { Link }
import ./runs { min_match }
import ./span { Span }

// The links are in order in both texts, and there's at least one.
pub type Passage { links: [Link] }

fn continues(link: Link, next: Link) -> Bool {
  0 <= next.master.start - link.master.end < min_match
}

// Returns the passages in the store's order.
pub fn of(links: [Link]) -> List<Passage> {
  var passages = List<Passage>(), start = 0
  for end in 1..=links.size {
    if end == links.size or not continues(links[end - 1], links[end]) {
      passages.push(Passage { links: links[start..end] })
      start = end
    }
  }

  passages
}

pub fn Passage.master(self) -> Span {
  Span(@links[0].master.start, @links[@links.size - 1].master.end)
}

// Returns where the store has this part of the passage, or none if it dropped all of that part.
pub fn Passage.store_for(self, part: Span) -> Span? {
  first = @links.partition_point(link => link.master.end <= part.start)
  last = @links.partition_point(link => link.master.start < part.end) - 1
  if first > last { return none }
  store = Span(
    project(part.start, @links[first].master, @links[first].store),
    project(part.end, @links[last].master, @links[last].store),
  )

  if store.is_empty() { none } else { store }
}

// Moves a position from one side of a link to the other. Inside altered wording, whose two sides
// may differ in size, that's only an estimate.
fn project(at: Size, from: Span, to: Span) -> Size {
  if at >= from.end { to.end } else { (to.start + at - from.start).clamp(to.start, to.end) }
}
