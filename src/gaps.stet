// Looks in the gaps beside established matches for master text that the store has reworded.
import diff
import ./coverage { Coverage }
import ./links { Link }
import ./runs { Run, Texts, max_edit, min_match, min_unchanged }
import ./span { Span }

// A longer gap has no match in it at all, so it's a different text. Comparing one is quadratic.
const max_rewording = 500

// Whether two texts in the same place are versions of each other, if they share `shared`
// characters. A small edit can swap any words, but longer text has to keep a third of itself.
fn is_rewording(master: Span, store: Span, shared: Size) -> Bool {
  longer = max(master.size(), store.size())
  not master.is_empty() and not store.is_empty() and (longer <= max_edit or 3 * shared >= longer)
}

fn could_be_rewording(master: Span, store: Span) -> Bool {
  is_rewording(master, store, min(master.size(), store.size()))
    and max(master.size(), store.size()) <= max_rewording
}

// Returns the runs, of any size, that two spans have in common and in order.
fn shared_runs(texts: Texts, master: Span, store: Span) -> List<Run> {
  var shared = List<Run>()
  for change in diff.items(texts.master_part(master), texts.store_part(store)) {
    :same(master_offset, store_offset) = change else continue
    (master_at, store_at) = (master.start + master_offset, store.start + store_offset)
    if edit shared.last() is some(run)
        and run.master_end() == master_at
        and run.store_end() == store_at {
      run.size += 1
    } else {
      shared.push(Run { master: master_at, store: store_at, size: 1 })
    }
  }

  shared
}

// Links the text between two unchanged runs, unless it's mostly a loss or an addition.
fn link_change(texts: Texts, master: Span, store: Span) -> List<Link> {
  if not could_be_rewording(master, store) { return [] }
  is_same = texts.master_part(master) == texts.store_part(store)
  [Link { master, store, wording: if is_same { :same } else { :altered } }]
}

// Returns the links between two spans, which are none unless one is a rewording of the other.
fn link_rewording(texts: Texts, master: Span, store: Span) -> List<Link> {
  if not could_be_rewording(master, store) { return [] }
  shared = shared_runs(texts, master, store)
  if not is_rewording(master, store, shared.sum(run => run.size)) { return [] }

  var found = List<Link>(), master_at = master.start, store_at = store.start
  for run in shared {
    is_at_edge = (run.master == master.start and run.store == store.start)
      or (run.master_end() == master.end and run.store_end() == store.end)
    if run.size < min_unchanged and not is_at_edge { continue }
    found.append(link_change(texts, Span(master_at, run.master), Span(store_at, run.store)))
    found.push(Link.of_run(run))
    (master_at, store_at) = (run.master_end(), run.store_end())
  }

  found + link_change(texts, Span(master_at, master.end), Span(store_at, store.end))
}

// Returns the master text that the store's gap between two anchors might be a version of.
fn counterparts(matched: Coverage, before: Run?, after: Run?) -> List<Span> {
  // In a passage that the store has twice, the other copy may have filled the hole.
  if before is some(left)
      and after is some(right)
      and left.master_end() <= right.master
      and matched.at(left.master_end() - 1) > 1
      and matched.at(right.master) > 1 {
    return [Span(left.master_end(), right.master)]
  }

  var holes = List<Span>()
  if before is some(left) and matched.hole_beside(left, :back, max_rewording) is some(hole) {
    holes.push(hole)
  }

  if after is some(right) and matched.hole_beside(right, :front, max_rewording) is some(hole) {
    holes.push_unique(hole)
  }

  holes
}

// Returns links for the anchors, and for the reworded text around them, in the store's order.
pub fn fill(texts: Texts, anchors: [Run]) -> List<Link> {
  var found = List<Link>(), matched = Coverage(texts.master.size, anchors)
  for at in 0..=anchors.size {
    (before, after) = (anchors.get(at - 1), anchors.get(at))
    gap = texts.gap_between(before, after)
    for counterpart in counterparts(matched, before, after) {
      reworded = link_rewording(texts, counterpart, gap)
      for link in reworded { matched.add(link.master) }
      found.extend(reworded)
      if not reworded.is_empty() { break }
    }

    if after is some(anchor) { found.push(Link.of_run(anchor)) }
  }

  found
}

// Returns the characters that an altered link has kept, if there are enough of them to be a match.
// Otherwise its two sides may be different lines altogether.
fn kept_by(texts: Texts, link: Link) -> List<Link> {
  claim every pair in result {
    pair.wording == :same and pair.is_true(texts) and pair.is_within(link)
  }

  if min(link.master.size(), link.store.size()) < min_match { return [] }
  shared = shared_runs(texts, link.master, link.store)
  size = shared.sum(run => run.size)
  if size < min_match or not is_rewording(link.master, link.store, size) { return [] }
  kept = shared.map(run => Link.of_run(run))
  if not kept.all(pair => pair.is_true(texts) and pair.is_within(link)) {
    panic("the diff doesn't agree with the texts")
  }

  kept
}

// Returns all the text that's matched character for character, including inside a long rewording.
pub fn unchanged(texts: Texts, links: [Link]) -> List<Link> {
  proved require every link in links { link.is_true(texts) }
  claim every link in links {
    if link.wording == :same { result.has(link) }
  }

  claim every pair in result { pair.wording == :same and pair.is_true(texts) }
  claim every pair in result {
    any link in links { pair.is_within(link) }
  }

  links.flat_map(link => if link.wording == :same { [link] } else { kept_by(texts, link) })
}
