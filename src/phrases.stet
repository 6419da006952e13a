// Stops a stock phrase in the store's own text from joining the match beside it.
//
// An announcement may share a phrase with the first lines of the next chapter, or the last of the
// one before. That looks like the story going on past a small edit, except that the chapter itself
// is there too.
import ./anchors { min_recurring_match }
import ./book { Break }
import ./coverage { Coverage }
import ./ends { End }
import ./runs { Run, Texts, min_match, min_unchanged }
import ./seeds { Index, seed_size }
import ./span { Span }

// One phrase can hide another, so the runs are looked over again after any has gone. This limit
// only keeps a hostile store from taking quadratic time.
const max_rounds = 8

// Returns the part at one end of a run that another match has too. In a real repeat, that runs on
// across the other copy's small edits.
fn doubled_part(run: Run, end: End, matched: Coverage) -> Run {
  size = matched.doubled_at(end, run.master_span())
  near = run.part_at(end, min(run.size, 2 * min_match))
  if size < near.size and matched.doubled_in(near.master_span()) > min_match {
    near
  } else {
    run.part_at(end, size)
  }
}

// Two runs in a group, of which the first is nearer to one `end` of it. `inner` is only the doubled
// part of its run.
type Join { outer: Run, inner: Run, end: End }

// Returns the strongest of the master's breaks between two runs. The inner one may have gone a
// little way past it by chance.
fn Join.strongest_break(self, breaks: [Break]) -> Break {
  overrun = if @inner.size < min_match { @inner.size } else { seed_size }
  near = if @end == :front {
    breaks[@outer.master_end()..@inner.master + overrun + 1]
  } else {
    breaks[@inner.master_end() - overrun..@outer.master + 1]
  }

  near.max_by(kind => Int(kind)) else panic("a run has a break before it")
}

// Whether the story just goes on past a typo. Then it's the other copy that's the store's own, such
// as a short recap. At the end of a paragraph, that's only likely if it then completes a chapter.
fn Join.is_typo(self, breaks: [Break]) -> Bool {
  (left, right) = if @end == :front { (@outer, @inner) } else { (@inner, @outer) }
  (gap, half) = (right.master - left.master_end(), @outer.size / 2)
  far = if @end == :front { @outer.master } else { @outer.master_end() + 1 - half }
  gap == right.store - left.store_end()
    and gap < min_unchanged
    and (@strongest_break(breaks) is :unbroken | :sentence or breaks[far..far + half].has(:chapter))
}

// Whether `size` doubled characters are a phrase from one chapter, and the inner run is a repeat of
// the next or last one. That repeat doesn't vouch for the phrase, as an announcement often comes
// between two chapters.
fn Join.is_phrase_beside_repeat(self, size: Size, breaks: [Break]) -> Bool {
  size < min_match and @inner.size >= min_match and @strongest_break(breaks) == :chapter
}

// Whether the outer run is recurring wording from one chapter, such as a header, and the inner run
// is the only copy of another chapter. Such wording can be as long as a match without being one.
fn Join.is_stock_beside_story(self, index: Index, breaks: [Break]) -> Bool {
  @inner.size < seed_size
    and @strongest_break(breaks) == :chapter
    and not anchors.is_enough(@outer, index)
}

// Counts the runs at one end of a group that are a phrase in the store's own text.
//
// It goes inward, over the runs that another match has too, until it meets the story. Those runs
// are a phrase unless the doubled text comes to a match's length, which makes it a real repeat.
// What lies between two of the runs can settle the question first.
fn phrase_count(group: [Run], end: End, index: Index, breaks: [Break], matched: Coverage) -> Size {
  var last: Run? = none, doubled_size = 0
  for count in 0..group.size {
    run = group[end.index(count, group.size)]
    part = doubled_part(run, end, matched)
    is_story = part != run
    if last is some(outer) {
      join = Join { outer, inner: part, end }
      if is_story and join.is_typo(breaks) { return 0 }
      if join.is_phrase_beside_repeat(doubled_size, breaks) { return count }
      if count == 1 and join.is_stock_beside_story(index, breaks) { return 1 }
    }

    // This waits until the next join has been judged, since that may show long wording to be stock.
    if doubled_size >= min_match { return 0 }
    doubled_size += part.size
    if is_story {
      return if doubled_size < min_match { count } else { 0 }
    }

    last = run
  }

  if doubled_size < min_match { group.size } else { 0 }
}

// Whether a run has other matches right up against it, and so none of the store's own text.
fn is_between_matches(all: [Run], at: Size, texts: Texts) -> Bool {
  0 < at < all.size - 1 and End.all.all(end => texts.gap_beside(all, at, end).is_empty())
}

// Whether a run is more than some words from a line. The match before it may have taken its first
// characters, so those count too.
fn is_line_or_longer(run: Run, texts: Texts, breaks: [Break]) -> Bool {
  start = run.master - texts.agreement_before(run, min_recurring_match)
  run.size >= min_match or book.has_line(breaks, Span(start, run.master_end()))
}

// Whether the master's text beside a run is doubled too, for at least a seed, and for a match's
// length along with the run. Short lines that were swapped inside a repeat look like this.
fn is_inside_repeat(run: Run, master_size: Size, matched: Coverage) -> Bool {
  before = Span(max(run.master - min_match, 0), run.master)
  after = Span(run.master_end(), min(run.master_end() + min_match, master_size))
  beside = matched.doubled_at(:back, before) + matched.doubled_at(:front, after)
  beside >= seed_size and run.size + beside >= min_match
}

// Whether a lone run that looks like a phrase is the story posted again, so that it stays matched.
fn is_copied(
  all: [Run],
  at: Size,
  end: End,
  texts: Texts,
  breaks: [Break],
  matched: Coverage,
) -> Bool {
  if not is_between_matches(all, at, texts) { return false }

  // A line at the front goes back over text that the store has just had. One at the back jumps
  // ahead of the story, and keeping it would cut the story's own copy short.
  (end == :front and is_line_or_longer(all[at], texts, breaks))
    or is_inside_repeat(all[at], texts.master.size, matched)
}

fn without_phrases(found: [Run], texts: Texts, index: Index, breaks: [Break]) -> List<Run> {
  // A run may have started late, because a phrase from elsewhere took its first characters.
  all = List.filled_by(found.size, at => {
    room = texts.gap_beside(found, at, :front).size()
    found[at].move_start(-texts.agreement_before(found[at], min(room, min_recurring_match)))
  })

  var kept = List<Run>(), matched = Coverage(texts.master.size, all), next = 0
  for group in runs.groups(all) {
    var start = next, end = next + group.size
    next = end
    for side in End.all {
      count = phrase_count(all[start..end], side, index, breaks, matched)
      first = if side == :front { start } else { end - count }
      if count == 1 and is_copied(all, first, side, texts, breaks, matched) { continue }
      for run in all[first..first + count] { matched.remove(run.master_span()) }
      if side == :front { start += count } else { end -= count }
    }

    kept.extend(found[start..end])
  }

  kept
}

// Returns the runs without any such phrases, fitted together in the store's order.
pub fn release(take found: List<Run>, texts: Texts, index: Index, breaks: [Break]) -> List<Run> {
  for _ in 0..max_rounds {
    kept = without_phrases(found, texts, index, breaks)
    if kept.size == found.size { break }
    found = kept
  }

  anchors.fit(texts, found)
}
