// A passage is a part of the master that the store has in one piece, apart from edits.
import ./links { Link }
import ./runs { min_match }
import ./span { Span }

// The links are in order in both texts, and there's at least one. `reach` is the part of the master
// that it would have if short lines that were moved didn't cut it off.
pub type Passage { links: [Link], pub readonly reach: Span }

fn continues(link: Link, next: Link) -> Bool {
  0 <= next.master.start - link.master.end < min_match
}

// Cuts the links wherever two neighbors aren't joined.
fn split(links: [Link], are_joined: fn(Link, Link) -> Bool) -> List<[Link]> {
  var groups = List<[Link]>(), start = 0
  for end in 1..=links.size {
    if end == links.size or not are_joined(links[end - 1], links[end]) {
      groups.push(links[start..end])
      start = end
    }
  }

  groups
}

// Returns the index of the longest passage that has each master character.
fn holders_of(master_size: Size, all: [Passage]) -> List<u32?> {
  var holders = List<u32?>.filled(master_size, none)
  for at in reverse List.filled_by(all.size, at => at).sorted_by(at => -all[at].reach.size()) {
    for link in all[at].links { holders[link.master.start..link.master.end].fill(u32(at)) }
  }

  holders
}

// Whether the text that two links skip was moved to this passage. If this has the text beside it
// too, then it's just another copy, and the links' own copy has dropped that text.
fn Passage.has_moved_text(self, link: Link, next: Link) -> Bool {
  @store_for(Span(link.master.end, next.master.start)) is not none
    and @store_for(link.master) is none
    and @store_for(next.master) is none
}

// Returns the passages in the store's order.
pub fn of(master_size: Size, links: [Link]) -> List<Passage> {
  var uncut = List<Passage>(), passages = List<Passage>()
  for group in split(links, continues) {
    uncut.push(Passage { links: group, reach: master_of(group) })
  }

  // Asking every passage that has the skipped text would be quadratic in the number of copies. So
  // this asks the longest, and the neighbors, which is where a swapped line is.
  holders = holders_of(master_size, uncut)
  for at, whole in uncut {
    pieces = split(whole.links, (link, next) => {
      asked = holders[link.master.end..next.master.start].filter_map(holder => Int(try holder))
        + [at - 1, at + 1]
      not asked.any(
        other => uncut.get(other) is some(passage) and passage.has_moved_text(link, next)
      )
    })

    for piece in pieces { passages.push(Passage { links: piece, reach: whole.reach }) }
  }

  passages
}

fn master_of(links: [Link]) -> Span {
  Span(links[0].master.start, links[links.size - 1].master.end)
}

pub fn Passage.master(self) -> Span { master_of(@links) }

pub fn Passage.store(self) -> Span {
  Span(@links[0].store.start, @links[@links.size - 1].store.end)
}

// Returns where the store has this part of the master, or none if the passage has none of it.
pub fn Passage.store_for(self, part: Span) -> Span? {
  @translate(part, link => link.master, link => link.store)
}

// Returns where the master has this part of the store, or none if the passage has none of it.
pub fn Passage.master_for(self, part: Span) -> Span? {
  @translate(part, link => link.store, link => link.master)
}

fn Passage.translate(self, part: Span, from: fn(Link) -> Span, to: fn(Link) -> Span) -> Span? {
  first = try @links.get(@links.partition_point(link => from(link).end <= part.start))
  last = try @links.get(@links.partition_point(link => from(link).start < part.end) - 1)
  start = project(part.start, from(first), to(first))
  end = project(part.end, from(last), to(last))
  if start < end { Span(start, end) } else { none }
}

// Moves a position from one side of a link to the other. Inside altered wording, whose two sides
// may differ in size, that's only an estimate.
fn project(at: Size, from: Span, to: Span) -> Size {
  if at >= from.end { to.end } else { (to.start + at - from.start).clamp(to.start, to.end) }
}
