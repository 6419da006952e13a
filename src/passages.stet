// A passage is a part of the master that the store has in one piece, apart from edits.
import ./links { Link }
import ./runs { min_match }
import ./span { Span }

// The links are in order in both texts, and there's at least one.
pub type Passage { links: [Link] }

fn continues(link: Link, next: Link) -> Bool {
  0 <= next.master.start - link.master.end < min_match
}

// Returns the passages in the store's order.
pub fn of(links: [Link]) -> List<Passage> {
  var passages = List<Passage>(), start = 0
  for end in 1..=links.size {
    if end == links.size or not continues(links[end - 1], links[end]) {
      passages.push(Passage { links: links[start..end] })
      start = end
    }
  }

  passages
}

pub fn Passage.master(self) -> Span {
  Span(@links[0].master.start, @links[@links.size - 1].master.end)
}

pub fn Passage.store(self) -> Span {
  Span(@links[0].store.start, @links[@links.size - 1].store.end)
}

// Returns where the store has this part of the master, or none if the passage has none of it.
pub fn Passage.store_for(self, part: Span) -> Span? {
  @translate(part, link => link.master, link => link.store)
}

// Returns where the master has this part of the store, or none if the passage has none of it.
pub fn Passage.master_for(self, part: Span) -> Span? {
  @translate(part, link => link.store, link => link.master)
}

fn Passage.translate(self, part: Span, from: fn(Link) -> Span, to: fn(Link) -> Span) -> Span? {
  first = try @links.get(@links.partition_point(link => from(link).end <= part.start))
  last = try @links.get(@links.partition_point(link => from(link).start < part.end) - 1)
  start = project(part.start, from(first), to(first))
  end = project(part.end, from(last), to(last))
  if start < end { Span(start, end) } else { none }
}

// Moves a position from one side of a link to the other. Inside altered wording, whose two sides
// may differ in size, that's only an estimate.
fn project(at: Size, from: Span, to: Span) -> Size {
  if at >= from.end { to.end } else { (to.start + at - from.start).clamp(to.start, to.end) }
}
