// Finds the passages that a store has more than once, or in the wrong place.
import ./findings { Finding }
import ./kept { Kept }
import ./links { Link }
import ./passages { Passage }
import ./span { Span }
import ./stretches

// Some or all of a passage. `weight` is its size, counting what moved lines have cut off.
type Part { passage: Size, master: Span, weight: Size }

spec fn are_apart(parts: [Part]) -> Bool {
  every at in 0..parts.size {
    every other in 0..parts.size {
      at == other or parts[at].master.is_apart(parts[other].master)
    }
  }
}

// Whether all of each passage is in its parts.
spec fn cover(parts: [Part], all: [Passage]) -> Bool {
  parts.all(part => part.passage < all.size) and every index, passage in all, at: Int {
    if passage.master().has(at) {
      parts.any(part => part.passage == index and part.master.has(at))
    }
  }
}

// A store that starts a chapter by repeating the end of the last one goes back a little in the
// master. That overlap is made a part of its own, so that the second copy is the one reported.
fn parts_of(all: [Passage]) -> List<Part> {
  claim if passages.are_apart(all) { are_apart(result) }
  claim cover(result, all)

  var parts = List<Part>()
  for passage in 0..all.size {
    invariant if passages.are_apart(all) {
      parts.size == passage and every at, part in parts { part.master == all[at].master() }
    }

    (master, weight) = (all[passage].master(), all[passage].reach.size())
    if all.get(passage - 1) is some(last)
        and last.reach.start <= master.start < last.master().end <= master.end {
      (overlap, rest) = (Span(master.start, last.master().end), Span(last.master().end, master.end))
      parts.push(Part { passage, master: overlap, weight: overlap.size() })
      parts.push(Part { passage, master: rest, weight: weight - overlap.size() })
    } else {
      parts.push(Part { passage, master, weight })
    }
  }

  parts
}

// Keeps each master character's copy in the first part that has one.
fn kept_by(
  parts: [Part],
  all: [Passage],
  master_size: Size,
  store_size: Size,
  links: ProofOnly<[Link]>,
) -> Kept {
  proved require passages.divide(all, links) and cover(parts, all)
  claim result.is_true(links)
  claim every link in links, at: Int {
    if link.master.has(at) { result.master.get(at) == true }
  }

  var kept = Kept(master_size, store_size)
  for done, part in parts {
    invariant every earlier in parts[..done] {
      every link in all[earlier.passage].links { kept.has_all(link, earlier.master) }
    }

    kept.add(all[part.passage].links, part.master, links)
  }

  kept
}

type Occurrence { master: Span, store: Span, is_repeat: Bool }

spec fn Occurrence.spares(self, kept: Kept) -> Bool {
  every at: Int {
    if @is_repeat and @store.has(at) { kept.store.get(at) != true }
  }
}

// Whether it's a repeat that has the only copy of some text, or else has dropped some text that's
// kept in such a repeat.
fn Occurrence.is_mixed(self, passage: Passage, kept: Kept) -> Bool {
  if @is_repeat { return kept.store[@store.start..@store.end].has(true) }
  own = passage.links_in(@store).sum(link => link.master.overlap(@master))
  kept.master[@master.start..@master.end].count(is_kept => is_kept) > own
}

// Whether two pieces of a passage can be one, without running across any other text that's kept.
fn Occurrence.runs_on_to(self, next: Occurrence, kept: Kept) -> Bool {
  between = if @is_repeat {
    kept.store[@store.end..next.store.start]
  } else {
    kept.master[@master.end..next.master.start]
  }

  @is_repeat == next.is_repeat and not between.has(true)
}

// Splits it into repeats that can be deleted, and originals that don't run across each other.
fn Occurrence.split(self, passage: Passage, kept: Kept) -> List<Occurrence> {
  claim every piece in result { piece.spares(kept) and (@is_repeat or not piece.is_repeat) }

  if not @is_mixed(passage, kept) { return [self] }
  var pieces = List<Occurrence>()
  for link in passage.links_in(@store) {
    (start, end) = (max(link.store.start, @store.start), min(link.store.end, @store.end))
    for stretch in stretches.of(kept.store[start..end]) {
      store = stretch.span.shift(start)
      master = passage.master_for(store) else continue
      next = Occurrence { master, store, is_repeat: @is_repeat and not stretch.value }
      if edit pieces.last() is some(last) and last.runs_on_to(next, kept) {
        last.master.end = master.end
        last.store.end = store.end
      } else {
        pieces.push(next)
      }
    }
  }

  pieces
}

// Each part repeats the text of those before it. The result is in the store's order.
fn occurrences_of(
  master_size: Size,
  parts: [Part],
  all: [Passage],
  kept: Kept,
) -> List<Occurrence> {
  claim every occurrence in result { occurrence.spares(kept) }
  claim if are_apart(parts) {
    every occurrence in result { not occurrence.is_repeat }
  }

  var occurrences = List<Occurrence>(), is_taken = List.filled(master_size, false)
  for done, part in parts {
    // Only an earlier part takes text, so parts that are apart can't repeat any.
    invariant every at in 0..master_size {
      if is_taken[at] { parts[..done].any(earlier => earlier.master.has(at)) }
    }

    invariant if are_apart(parts) { occurrences.all(occurrence => not occurrence.is_repeat) }

    start = part.master.start
    prove if are_apart(parts) {
      every at in start..part.master.end { is_taken.get(at) != true }
    }

    for stretch in stretches.of(is_taken[start..part.master.end]) {
      master = stretch.span.shift(start)
      store = all[part.passage].store_for(master) else continue
      whole = Occurrence { master, store, is_repeat: stretch.value }
      occurrences.append(whole.split(all[part.passage], kept))
    }

    is_taken[start..part.master.end].fill(true)
  }

  occurrences.sorted_by(occurrence => occurrence.store.start)
}

// A series of spans that's in order, by its total size and the index of its last span.
type Series { size: Size = 0, last: Size? = none }

// Marks the series of spans that has the most text in the master's order. They mustn't overlap.
fn in_order(spans: [Span]) -> List<Bool> {
  starts = spans.map(span => span.start).sorted()

  // This is a Fenwick tree, which finds the best series among those that end below a rank.
  var tree = List.filled(spans.size + 1, Series {}), previous = List<Size?>(), best = Series {}
  for at, span in spans {
    rank = starts.partition_point(start => start < span.start)
    var before = Series {}, node = rank
    while node > 0 {
      if tree[node].size > before.size { before = tree[node] }
      node -= node & -node
    }

    series = Series { size: before.size + span.size(), last: at }
    previous.push(before.last)
    if series.size > best.size { best = series }
    node = rank + 1
    while node < tree.size {
      if series.size > tree[node].size { tree[node] = series }
      node += node & -node
    }
  }

  var is_in_order = List.filled(spans.size, false), next = best.last
  while next is some(at) {
    is_in_order[at] = true
    next = previous[at]
  }

  is_in_order
}

// Whether a link has a master character, and no repeat has any of its copy of that.
pub spec fn outlasts_repeats(link: Link, master_at: Int, found: [Finding]) -> Bool {
  link.master.has(master_at) and every finding in found, store_at: Int {
    if finding.kind == :repeated and finding.store.has(store_at) {
      not link.copies(master_at, store_at)
    }
  }
}

// Whether each master character that's in a link has a copy that no repeat touches.
pub spec fn lose_nothing(found: [Finding], links: [Link]) -> Bool {
  every link in links, at: Int {
    if link.master.has(at) { links.any(other => outlasts_repeats(other, at, found)) }
  }
}

// Other findings make no difference to that.
pub proof fn still_outlast(links: [Link], found: [Finding], all: [Finding]) {
  require lose_nothing(found, links)
  require every finding in all {
    finding.kind != :repeated or found.any(own => finding.is_like(own))
  }

  claim lose_nothing(all, links)
}

// Returns the repeats and then the misplaced passages, each in the store's order.
pub fn check(
  master_size: Size,
  store_size: Size,
  all: [Passage],
  links: ProofOnly<[Link]>,
) -> List<Finding> {
  proved require passages.divide(all, links)
  claim every finding in result { finding.kind is :repeated | :misplaced }
  claim if passages.are_apart(all) {
    every finding in result { finding.kind != :repeated }
  }

  claim lose_nothing(result, links)

  // Of two copies of a text, the one in the longer passage is taken to be the real one. So a
  // preview of a later chapter is the repeat, although it comes first.
  parts = parts_of(all).sorted_by(part => -part.weight)
  kept = kept_by(parts, all, master_size, store_size, links)
  occurrences = occurrences_of(master_size, parts, all, kept)
  var found = occurrences
    .filter(occurrence => occurrence.is_repeat)
    .map(repeat => Finding { kind: :repeated, master: repeat.master, store: repeat.store })

  originals = occurrences.filter(occurrence => not occurrence.is_repeat)
  for at, is_in_order in in_order(originals.map(original => original.master)) {
    invariant every finding in found, store_at: Int {
      if finding.kind == :repeated and finding.store.has(store_at) {
        kept.store.get(store_at) != true
      }
    }

    if not is_in_order {
      found.push(Finding {
        kind: :misplaced,
        master: originals[at].master,
        store: originals[at].store,
      })
    }
  }

  found
}
