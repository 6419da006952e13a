// A passage is a part of the master that the store has in one piece, apart from edits.
import ./links { Link, are_in_store_order, use_master_once }
import ./runs { max_edit }
import ./span { Span }

// `reach` is the part of the master that it would have if short lines that were moved didn't cut it
// off.
pub type Passage { pub readonly links: [Link], pub readonly reach: Span }
  claim @links.size > 0 and are_in_store_order(@links) and are_in_master_order(@links)

pub spec fn are_in_master_order(links: [Link]) -> Bool {
  every at in 0..links.size {
    links[at].master.start < links[at].master.end
      and every later in at + 1..links.size { links[at].master.end <= links[later].master.start }
  }
}

pub spec fn follow_store(all: [Passage]) -> Bool {
  every at in 0..all.size, later in at + 1..all.size {
    every link in all[at].links, next in all[later].links { link.store.end <= next.store.start }
  }
}

// Whether the passages have each of the links once, in the store's order.
pub spec fn divide(all: [Passage], links: [Link]) -> Bool {
  follow_store(all)
    and links.all(link => all.any(passage => passage.links.has(link)))
    and all.all(passage => passage.links.all(link => links.has(link)))
}

// Whether no master character is in two passages, even among those that a passage runs across.
pub spec fn are_apart(all: [Passage]) -> Bool {
  every at in 0..all.size {
    every later in at + 1..all.size { all[at].master().is_apart(all[later].master()) }
  }
}

// Whether no link has any of the master text between two others.
spec fn is_gap_empty(link: Link, next: Link, links: [Link]) -> Bool {
  every other in links {
    other.master.end <= link.master.end or next.master.start <= other.master.start
  }
}

// Whether no link has any of the text that a passage runs across.
spec fn Passage.skips_nothing(self, links: [Link]) -> Bool {
  every at in 1..@links.size { is_gap_empty(@links[at - 1], @links[at], links) }
}

fn continues(link: Link, next: Link) -> Bool {
  0 <= next.master.start - link.master.end <= max_edit
}

// Returns the passages as they'd be if no short line had been moved.
fn uncut_passages(links: [Link]) -> List<Passage> {
  proved require are_in_store_order(links) and links.all(link => not link.master.is_empty())
  claim divide(result, links)

  var all = List<Passage>(), start = 0
  while start < links.size {
    var end = start + 1
    while end < links.size and continues(links[end - 1], links[end]) { end += 1 }

    all.push(Passage { links: links[start..end], reach: master_of(links[start..end]) })
    start = end
  }

  all
}

spec fn Passage.has(self, master_at: Int) -> Bool { @links.any(link => link.master.has(master_at)) }

// Whether each master character that's in any passage is held by one that has it.
spec fn are_holders(holders: [u32?], all: [Passage]) -> Bool {
  every at, holder in holders {
    if holder is some(index) {
      index < all.size and all[index].has(at)
    } else {
      not all.any(passage => passage.has(at))
    }
  }
}

fn Passage.hold(self, index: u32, edit holders: [u32?]) {
  claim every at, holder in holders {
    holder == if @has(at) { some(index) } else { (old holders)[at] }
  }

  for link in @links { holders[link.master.start..link.master.end].fill(index) }
}

// Returns the index of the longest passage that has each master character.
fn holders_of(master_size: Size, all: [Passage]) -> List<u32?> {
  claim result.size == master_size and are_holders(result, all)

  var holders = List<u32?>.filled(master_size, none)
  longest_first = List.filled_by(all.size, at => at).sorted_by(at => -all[at].reach.size())
  for done, at in reverse longest_first {
    invariant holders.size == master_size and every place, holder in holders {
      if holder is some(index) {
        index < all.size and all[index].has(place)
      } else {
        every other in longest_first[done..] { not all[other].has(place) }
      }
    }

    all[at].hold(u32(at), edit holders)
  }

  holders
}

// Whether the text that two links skip was moved to this passage. If this has the text beside it
// too, then it's just another copy, and the links' own copy has dropped that text.
fn Passage.has_moved_text(self, link: Link, next: Link) -> Bool {
  claim if @links.any(
    own => link.master.end <= own.master.start and own.master.end <= next.master.start
  ) and @links.all(own => own.master.is_apart(link.master) and own.master.is_apart(next.master)) {
    result
  }

  @store_for(Span(link.master.end, next.master.start)) is not none
    and @store_for(link.master) is none
    and @store_for(next.master) is none
}

// Whether passage `at` skips moved text just before its link `next`. Asking every passage that has
// the skipped text would be quadratic in the number of copies. So this asks the longest, and the
// neighbors, which is where a swapped line is.
fn skips_moved_text(
  uncut: [Passage],
  holders: [u32?],
  at: Size,
  next: Size,
  all: ProofOnly<[Link]>,
) -> Bool {
  proved require at < uncut.size and 0 < next < uncut[at].links.size and divide(uncut, all)
  proved require are_holders(holders, uncut)
  claim if use_master_once(all) and not result {
    is_gap_empty(uncut[at].links[next - 1], uncut[at].links[next], all)
  }

  (before, after) = (uncut[at].links[next - 1], uncut[at].links[next])
  for place in before.master.end..after.master.start {
    invariant if use_master_once(all) {
      every link in all {
        link.master.end <= before.master.end or place <= link.master.start
      }
    }

    holder = holders[place] else continue
    if uncut[holder].has_moved_text(before, after) { return true }
  }

  [at - 1, at + 1].any(
    other => uncut.get(other) is some(passage) and passage.has_moved_text(before, after)
  )
}

// Cuts a passage, which is number `at` of the uncut ones, wherever it skips moved text.
fn pieces_of(
  take whole: Passage,
  at: Size,
  uncut: [Passage],
  holders: [u32?],
  all: ProofOnly<[Link]>,
) -> List<Passage> {
  from whole
  proved require uncut.get(at) == whole and divide(uncut, all) and are_holders(holders, uncut)
  claim divide(result, uncut[at].links)
  claim if use_master_once(all) {
    every piece in result { piece.skips_nothing(all) }
  }

  var pieces = List<Passage>(), start = 0
  while start < whole.links.size {
    invariant divide(pieces, whole.links[..start])

    var end = start + 1
    while end < whole.links.size and not skips_moved_text(uncut, holders, at, end, all) {
      invariant if use_master_once(all) {
        every next in start + 1..end { is_gap_empty(whole.links[next - 1], whole.links[next], all) }
      }

      end += 1
    }

    pieces.push(Passage { links: whole.links[start..end], reach: whole.reach })
    start = end
  }

  pieces
}

// A link that starts inside a passage is one of that passage's own.
proof fn has_inner_link(passage: Passage, inner: Link, links: [Link]) {
  require use_master_once(links), passage.skips_nothing(links), links.has(inner)
  require every link in passage.links { links.has(link) }
  require passage.master().has(inner.master.start), inner.master.start < inner.master.end
  claim passage.links.has(inner)

  prove every at in 0..passage.links.size {
    passage.links.has(inner) or passage.links[at].master.end <= inner.master.start
  }
}

proof fn unskipping_are_apart(all: [Passage], links: [Link]) {
  require use_master_once(links), divide(all, links)
  require every passage in all { passage.skips_nothing(links) }
  claim are_apart(all)

  prove every at in 0..all.size, other in 0..all.size {
    at == other or not all[at].master().has(all[other].links[0].master.start)
  } by {
    if at != other and all[at].master().has(all[other].links[0].master.start) {
      has_inner_link(all[at], all[other].links[0], links)
    }
  }
}

// Returns the passages in the store's order.
pub fn of(master_size: Size, links: [Link]) -> List<Passage> {
  proved require are_in_store_order(links) and links.all(link => not link.master.is_empty())
  claim divide(result, links)
  claim if use_master_once(links) { are_apart(result) }

  uncut = uncut_passages(links)
  holders = holders_of(master_size, uncut)
  var passages = List<Passage>()
  for at in 0..uncut.size {
    invariant every whole in uncut[..at] {
      every link in whole.links { passages.any(passage => passage.links.has(link)) }
    }

    invariant every passage in passages {
      every link in passage.links { uncut[..at].any(whole => whole.links.has(link)) }
    }

    invariant follow_store(passages)

    passages.append(pieces_of(uncut[at], at, uncut, holders, proof_only(links)))
  }

  prove if use_master_once(links) { are_apart(passages) } by {
    unskipping_are_apart(passages, links)
  }

  passages
}

fn master_of(links: [Link]) -> Span {
  Span(links[0].master.start, links[links.size - 1].master.end)
}

pub fn Passage.master(self) -> Span { master_of(@links) }

pub fn Passage.store(self) -> Span {
  Span(@links[0].store.start, @links[@links.size - 1].store.end)
}

// Returns the links that have any of this part of the store.
pub fn Passage.links_in(self, part: Span) -> [Link] {
  first = @links.partition_point(link => link.store.end <= part.start)
  end = @links.partition_point(link => link.store.start < part.end)
  @links[first..end]
}

// Returns where the store has this part of the master, or none if the passage has none of it.
pub fn Passage.store_for(self, part: Span) -> Span? {
  claim if @links.all(link => link.master.is_apart(part)) { result is none }
  claim if @links.any(link => part.contains(link.master)) { result is not none }

  @translate(part, link => link.master, link => link.store)
}

// Whether a stretch of the master starts and ends where links that are in this part of the store
// do.
pub spec fn Passage.gives(self, part: Span, stretch: Span) -> Bool {
  stretch.start < stretch.end
    and @links.any(
      link => not link.store.is_apart(part)
        and stretch.start == project(part.start, link.store, link.master)
    )
    and @links.any(
      link => not link.store.is_apart(part)
        and stretch.end == project(part.end, link.store, link.master)
    )
}

// Returns where the master has this part of the store, or none if the passage has none of it.
pub fn Passage.master_for(self, part: Span) -> Span? {
  claim if result is some(stretch) { @gives(part, stretch) }
  claim every link in @links, master_at: Int, store_at: Int {
    if link.pairs(master_at, store_at)
        and link.master.size() == link.store.size()
        and part.has(store_at) {
      result is some(stretch) and stretch.has(master_at)
    }
  }

  @translate(part, link => link.store, link => link.master)
}

fn Passage.translate(self, part: Span, from: fn(Link) -> Span, to: fn(Link) -> Span) -> Span? {
  first = try @links.get(@links.partition_point(link => from(link).end <= part.start))
  last = try @links.get(@links.partition_point(link => from(link).start < part.end) - 1)
  start = project(part.start, from(first), to(first))
  end = project(part.end, from(last), to(last))
  if start < end { Span(start, end) } else { none }
}

// Moves a position from one side of a link to the other. Inside altered wording, whose two sides
// may differ in size, that's only an estimate.
fn project(at: Size, from: Span, to: Span) -> Size {
  if at >= from.end { to.end } else { (to.start + at - from.start).clamp(to.start, to.end) }
}
