// Finds the passages that a store has more than once, or in the wrong place.
import ./findings { Finding }
import ./passages { Passage }
import ./span { Span }
import ./stretches

// Some or all of a passage. `weight` is its size, counting what moved lines have cut off.
type Part { passage: Size, master: Span, weight: Size }

spec fn are_apart(parts: [Part]) -> Bool {
  every at in 0..parts.size {
    every other in 0..parts.size {
      at == other or parts[at].master.is_apart(parts[other].master)
    }
  }
}

// A store that starts a chapter by repeating the end of the last one goes back a little in the
// master. That overlap is made a part of its own, so that the second copy is the one reported.
fn parts_of(all: [Passage]) -> List<Part> {
  claim if passages.are_apart(all) { are_apart(result) }

  var parts = List<Part>()
  for passage in 0..all.size {
    invariant if passages.are_apart(all) {
      parts.size == passage and every at, part in parts { part.master == all[at].master() }
    }

    (master, weight) = (all[passage].master(), all[passage].reach.size())
    if all.get(passage - 1) is some(last)
        and last.reach.start <= master.start < last.master().end <= master.end {
      (overlap, rest) = (Span(master.start, last.master().end), Span(last.master().end, master.end))
      parts.push(Part { passage, master: overlap, weight: overlap.size() })
      parts.push(Part { passage, master: rest, weight: weight - overlap.size() })
    } else {
      parts.push(Part { passage, master, weight })
    }
  }

  parts
}

type Occurrence { master: Span, store: Span, is_repeat: Bool }

// Of two copies of a text, the one in the longer passage is taken to be the real one. So a preview
// of a later chapter is the repeat, although it comes first. The result is in the store's order.
fn occurrences_of(master_size: Size, all: [Passage]) -> List<Occurrence> {
  claim if passages.are_apart(all) {
    every occurrence in result { not occurrence.is_repeat }
  }

  var occurrences = List<Occurrence>(), is_taken = List.filled(master_size, false)
  parts = parts_of(all).sorted_by(part => -part.weight)
  for done, part in parts {
    invariant every at in 0..master_size {
      if is_taken[at] { parts[..done].any(earlier => earlier.master.has(at)) }
    }

    invariant if are_apart(parts) { occurrences.all(occurrence => not occurrence.is_repeat) }

    start = part.master.start
    prove if are_apart(parts) {
      every at in start..part.master.end { is_taken.get(at) != true }
    }

    for stretch in stretches.of(is_taken[start..part.master.end]) {
      master = stretch.span.shift(start)
      store = all[part.passage].store_for(master) else continue
      occurrences.push(Occurrence { master, store, is_repeat: stretch.value })
    }

    is_taken[start..part.master.end].fill(true)
  }

  occurrences.sorted_by(occurrence => occurrence.store.start)
}

// A series of spans that's in order, by its total size and the index of its last span.
type Series { size: Size = 0, last: Size? = none }

// Marks the series of spans that has the most text in the master's order. They mustn't overlap.
fn in_order(spans: [Span]) -> List<Bool> {
  starts = spans.map(span => span.start).sorted()

  // This is a Fenwick tree, which finds the best series among those that end below a rank.
  var tree = List.filled(spans.size + 1, Series {}), previous = List<Size?>(), best = Series {}
  for at, span in spans {
    rank = starts.partition_point(start => start < span.start)
    var before = Series {}, node = rank
    while node > 0 {
      if tree[node].size > before.size { before = tree[node] }
      node -= node & -node
    }

    series = Series { size: before.size + span.size(), last: at }
    previous.push(before.last)
    if series.size > best.size { best = series }
    node = rank + 1
    while node < tree.size {
      if series.size > tree[node].size { tree[node] = series }
      node += node & -node
    }
  }

  var is_in_order = List.filled(spans.size, false), next = best.last
  while next is some(at) {
    is_in_order[at] = true
    next = previous[at]
  }

  is_in_order
}

// Returns the repeats and then the misplaced passages, each in the store's order.
pub fn check(master_size: Size, all: [Passage]) -> List<Finding> {
  claim every finding in result { finding.kind is :repeated | :misplaced }
  claim if passages.are_apart(all) {
    every finding in result { finding.kind != :repeated }
  }

  occurrences = occurrences_of(master_size, all)
  var found = occurrences
    .filter(occurrence => occurrence.is_repeat)
    .map(repeat => Finding { kind: :repeated, master: repeat.master, store: repeat.store })

  originals = occurrences.filter(occurrence => not occurrence.is_repeat)
  for at, is_in_order in in_order(originals.map(original => original.master)) {
    if not is_in_order {
      found.push(Finding {
        kind: :misplaced,
        master: originals[at].master,
        store: originals[at].store,
      })
    }
  }

  found
}
