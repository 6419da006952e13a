// Gives the story back any digits that a number at either end of a notice has run into.
import ./book { Break }
import ./links { Link }
import ./notice_rows { is_story, margin }
import ./notices { Notices }
import ./places { link_for }
import ./span { Span }

// Returns the `cuts` that the `story` beside a notice is matched up to, with the likeliest first.
// That's the one at the master's strongest break, and then the one that's listed first.
fn likeliest_cuts(cuts: [Int], story: Span, links: [Link], breaks: [Break]) -> List<Int> {
  link = link_for(story, links) else return []
  cuts
    .filter(at => link.store.start <= at <= link.store.end)
    .sorted_by(at => -Int(breaks[link.master.start + at - link.store.start]))
}

// Returns a notice without any of its first digits that belong to the story before it.
fn trim_start(notice: Span, known: Notices, store: [Char], links: [Link], breaks: [Break]) -> Span {
  if notice.start < margin { return notice }
  count = known.digits.count_at_start(store[notice.start..notice.end - 1])
  starts = List.filled_by(count + 1, kept => notice.start + count - kept)
  start = likeliest_cuts(starts, Span(notice.start - margin, notice.start), links, breaks)
    .first_where(at => known.sizes_at_start(store[at..notice.end]).has(notice.end - at))

  Span(start else notice.start, notice.end)
}

// Returns a notice without any of its last digits that belong to the story after it, as when the
// line after a word count starts with 三天后.
fn trim_end(notice: Span, known: Notices, store: [Char], links: [Link], breaks: [Break]) -> Span {
  text = store[notice.start..notice.end]
  first_digit = notice.end - known.digits.count_at_end(text)
  ends = known.sizes_at_start(text).map(size => notice.start + size).filter(at => at >= first_digit)
  end = likeliest_cuts(ends.reversed(), Span(notice.end, notice.end + margin), links, breaks)
    .first()
  Span(notice.start, end else notice.end)
}

// Returns a notice without the story's digits, which a number takes when it's as long as it can be.
pub fn trim(notice: Span, known: Notices, store: [Char], links: [Link], breaks: [Break]) -> Span {
  has_outer_digit = known.digits.has(store[notice.start]) or known.digits.has(store[notice.end - 1])
  if not has_outer_digit or is_story(notice, links) { return notice }
  trim_end(trim_start(notice, known, store, links, breaks), known, store, links, breaks)
}
