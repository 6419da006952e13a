// Stops a stock phrase in the store's own text from joining the match beside it.
//
// An announcement may share a phrase with the first lines of the next chapter, or the last of the
// one before. That looks like the story going on past a small edit, except that the chapter itself
// is there too.
import ./anchors { min_recurring_match }
import ./book { Break }
import ./coverage { Coverage }
import ./ends { End }
import ./runs { Run, Texts, min_match, min_unchanged }
import ./seeds { Index, seed_size }
import ./span { Span }

// One phrase can hide another, so the runs are looked over again after any has gone. This limit
// only keeps a hostile store from taking quadratic time.
const max_rounds = 8

// Returns the part at one end of a run that another match has too. In a real repeat, that runs on
// across the other copy's small edits.
fn doubled_part(run: Run, end: End, matched: Coverage) -> Run {
  size = matched.doubled_at(end, run.master_span())
  near = run.part_at(end, min(run.size, 2 * min_match))
  if size < near.size and matched.doubled_in(near.master_span()) > min_match {
    near
  } else {
    run.part_at(end, size)
  }
}

// Two runs in a group, of which the first is nearer to one `end` of it. `inner` is only the doubled
// part of its run.
type Join { outer: Run, inner: Run, end: End }

// Returns the strongest of the master's breaks between two runs. The inner one may have gone a
// little way past it by chance.
fn Join.strongest_break(self, breaks: [Break]) -> Break {
  overrun = if @inner.size < min_match { @inner.size } else { seed_size }
  near = if @end == :front {
    breaks[@outer.master_end()..@inner.master + overrun + 1]
  } else {
    breaks[@inner.master_end() - overrun..@outer.master + 1]
  }

  near.max_by(kind => Int(kind)) else panic("a run has a break before it")
}

// Whether the story just goes on past a typo. Then it's the other copy that's the store's own, such
// as a short recap. At the end of a paragraph, that's only likely if it then completes a chapter.
fn Join.is_typo(self, breaks: [Break]) -> Bool {
  (left, right) = if @end == :front { (@outer, @inner) } else { (@inner, @outer) }
  (gap, half) = (right.master - left.master_end(), @outer.size / 2)
  far = if @end == :front { @outer.master } else { @outer.master_end() + 1 - half }
  gap == right.store - left.store_end()
    and gap < min_unchanged
    and (@strongest_break(breaks) is :unbroken | :sentence or breaks[far..far + half].has(:chapter))
}

// Counts the runs at one end of a group that another match has too, unless they're a real repeat.
fn phrase_count(group: [Run], end: End, index: Index, breaks: [Break], matched: Coverage) -> Size {
  var last: Run? = none, size = 0
  for count in 0..group.size {
    run = group[end.index(count, group.size)]
    part = doubled_part(run, end, matched)
    if last is some(outer) {
      join = Join { outer, inner: part, end }
      if part != run and join.is_typo(breaks) { return 0 }
      if join.strongest_break(breaks) == :chapter {
        // Between two chapters, a repeat of one doesn't vouch for a phrase from the other.
        if size < min_match and part.size >= min_match { return count }
        if count == 1 and part.size < seed_size and not anchors.is_enough(outer, index) { return 1 }
      }
    }

    if size >= min_match { return 0 }
    size += part.size
    if part != run {
      return if size < min_match { count } else { 0 }
    }

    last = run
  }

  if size < min_match { group.size } else { 0 }
}

// Whether the store has none of its own text beside a run, which is a line that it has again, or is
// inside a longer repeat.
fn is_copied(
  all: [Run],
  at: Size,
  end: End,
  texts: Texts,
  breaks: [Break],
  matched: Coverage,
) -> Bool {
  is_between_matches =
    0 < at < all.size - 1 and End.all.all(side => texts.gap_beside(all, at, side).is_empty())
  if not is_between_matches { return false }

  run = all[at]
  start = run.master - texts.agreement_before(run, min_recurring_match)
  is_line = book.has_line(breaks, Span(start, run.master_end()))
  beside = matched.doubled_at(:back, Span(max(run.master - min_match, 0), run.master))
    + matched.doubled_at(
      :front,
      Span(run.master_end(), min(run.master_end() + min_match, texts.master.size)),
    )
  (end == :front and (is_line or run.size >= min_match))
    or beside >= max(seed_size, min_match - run.size)
}

fn without_phrases(found: [Run], texts: Texts, index: Index, breaks: [Break]) -> List<Run> {
  // A run may have started late, because a phrase from elsewhere took its first characters.
  all = List.filled_by(found.size, at => {
    room = texts.gap_beside(found, at, :front).size()
    found[at].move_start(-texts.agreement_before(found[at], min(room, min_recurring_match)))
  })

  var kept = List<Run>(), matched = Coverage(texts.master.size, all), next = 0
  for group in runs.groups(all) {
    var start = next, end = next + group.size
    next = end
    for side in End.all {
      count = phrase_count(all[start..end], side, index, breaks, matched)
      first = if side == :front { start } else { end - count }
      if count == 1 and is_copied(all, first, side, texts, breaks, matched) { continue }
      for run in all[first..first + count] { matched.remove(run.master_span()) }
      if side == :front { start += count } else { end -= count }
    }

    kept.extend(found[start..end])
  }

  kept
}

// Returns the runs without any such phrases, fitted together in the store's order.
pub fn release(take found: List<Run>, texts: Texts, index: Index, breaks: [Break]) -> List<Run> {
  for _ in 0..max_rounds {
    kept = without_phrases(found, texts, index, breaks)
    if kept.size == found.size { break }
    found = kept
  }

  anchors.fit(texts, found)
}
