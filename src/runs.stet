// Finds runs: text that's the same, character for character, in the master and the store.
import ./ends { End }
import ./seeds { Index, seed_at, seed_size }
import ./span { Span }
import ./stretches

// Anything shorter than this may be a stock phrase, and can't establish a match.
pub const min_match = 30

// A small edit drops no more than this many characters, and adds no more. A larger one could hold a
// match of its own.
pub const max_edit = min_match - 1

// Fewer characters than this, between two changes, are counted as part of one change.
pub const min_unchanged = 4

// The master and the store's copy as they're compared. Neither shows where its chapters end.
pub data Texts { master: [Char], store: [Char] }

pub fn Texts.master_part(self, span: Span) -> [Char] { @master[span.start..span.end] }

pub fn Texts.store_part(self, span: Span) -> [Char] { @store[span.start..span.end] }

// `size` characters, which start at these positions in the two texts.
pub data Run { master: Size, store: Size, size: Size }

pub fn Run.master_end(self) -> Size { @master + @size }

pub fn Run.store_end(self) -> Size { @store + @size }

pub fn Run.master_span(self) -> Span { Span(@master, @master_end()) }

pub fn Run.store_span(self) -> Span { Span(@store, @store_end()) }

// Returns the run with its start moved forward, or back if `by` is negative.
pub fn Run.move_start(self, by: Int) -> Run {
  Run { master: @master + by, store: @store + by, size: @size - by }
}

pub fn Run.master_edge(self, end: End) -> Size {
  if end == :front { @master } else { @master_end() }
}

// Returns the `size` characters at one end of the run.
pub fn Run.part_at(self, end: End, size: Size) -> Run {
  if end == :front { Run { ..self, size } } else { @move_start(@size - size) }
}

// Returns the run with more characters at one end, or fewer if `by` is negative.
pub fn Run.grown(self, end: End, by: Int) -> Run {
  if end == :front { @move_start(-by) } else { Run { ..self, size: @size + by } }
}

fn are_close(run: Run, next: Run) -> Bool {
  0 <= next.master - run.master_end() <= max_edit and next.store - run.store_end() <= max_edit
}

// Cuts the runs into groups whose members are at most a small edit apart, and in order in both
// texts.
pub fn groups(all: [Run]) -> List<[Run]> {
  var found = List<[Run]>(), start = 0
  for end in 1..=all.size {
    if end < all.size and are_close(all[end - 1], all[end]) { continue }
    found.push(all[start..end])
    start = end
  }

  found
}

pub fn master_of(group: [Run]) -> Span { Span(group[0].master, group[group.size - 1].master_end()) }

pub fn store_of(group: [Run]) -> Span { Span(group[0].store, group[group.size - 1].store_end()) }

// Returns the parts of the runs that are between two positions in the master.
pub fn clip(group: [Run], start: Int, end: Int) -> List<Run> {
  group.filter_map(run => {
    (from, to) = (max(run.master, start), min(run.master_end(), end))
    if from < to {
      Run { master: from, store: run.store + from - run.master, size: to - from }
    } else {
      none
    }
  })
}

// Returns the parts of the runs whose store text isn't marked.
pub fn without(all: [Run], is_marked: [Bool]) -> List<Run> {
  all.flat_map(run => {
    kept = stretches.of(is_marked[run.store..run.store_end()]).filter(part => not part.value)
    kept.map(part => Run { ..run.move_start(part.span.start), size: part.span.size() })
  })
}

// Returns the store's text between two matches. Where either is none, that goes to the store's end.
pub fn Texts.gap_between(self, before: Run?, after: Run?) -> Span {
  Span(before?.store_end() else 0, after?.store else @store.size)
}

// Returns the store's unmatched text at one end of a match, given them all in the store's order.
pub fn Texts.gap_beside(self, matches: [Run], at: Size, end: End) -> Span {
  match end {
    :front => @gap_between(matches.get(at - 1), matches[at])
    :back => @gap_between(matches[at], matches.get(at + 1))
  }
}

// Returns how many of the characters before a run also agree, counting at most `limit`.
pub fn Texts.agreement_before(self, run: Run, limit: Size) -> Size {
  @store[..run.store].last_items(limit).common_suffix(@master[..run.master]).size
}

// Returns the longest run that starts at `at` in the store, among those that are nearest to the
// `expected` positions in the master. Trying every position would be quadratic on repetitive text.
fn best_run(texts: Texts, index: Index, at: Size, expected: [Size]) -> Run? {
  seed = seed_at(texts.store, at)
  var candidates = List<Run>()
  for position in expected {
    // The last run may have gone a little too far by chance, so look just behind its end too.
    for from in [position, position - min_match] {
      master = try index.find(seed, from)
      if candidates.any(run => run.master == master) { continue }
      size = texts.master[master..].common_prefix(texts.store[at..]).size
      candidates.push(Run { master, store: at, size })
    }
  }

  candidates.min_by(run => (-run.size, (run.master - expected[0]).abs()))
}

// Adds a run, which replaces any just before it whose text it also covers. Those were common
// phrases, matched in the wrong place before the text after them showed the right one.
fn add_run(texts: Texts, edit runs: List<Run>, found: Run) {
  var run = found
  while runs.last() is some(last) {
    distance = run.store - last.store
    if texts.agreement_before(run, distance) < distance { break }
    run = run.move_start(-distance)
    _ = runs.pop()
  }

  runs.push(run)
}

// Returns runs of at least a seed's size. They're in the store's order, and don't overlap there.
pub fn find(texts: Texts, index: Index) -> List<Run> {
  var runs = List<Run>(), at = 0, long_run_end = 0
  while at + seed_size <= texts.store.size {
    last_run_end = runs.last()?.master_end() else 0
    run = best_run(texts, index, at, [long_run_end, last_run_end]) else {
      at += 1
      continue
    }

    add_run(texts, edit runs, run)
    if run.size >= min_match { long_run_end = run.master_end() }
    at = run.store_end()
  }

  runs
}
