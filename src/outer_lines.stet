// Carries a repeat across a dropped line, to a short line at its very start or end.
//
// That line is too short to be matched alone, and the other copy has filled its place. So it would
// be taken for an altered version of the dropped line, and be left behind when the repeat is
// deleted. This only completes the match, and order.stet decides which copy is the repeat.
import ./book { Break }
import ./coverage { Coverage }
import ./ends { End }
import ./runs { Run, Texts, max_edit, min_match }
import ./seeds { seed_size }
import ./span { Span }

// Returns the whole of the run through these two places, as far as a stock phrase each way.
fn run_through(master: Size, store: Size, texts: Texts) -> Run {
  size = texts.store[store..].first_items(min_match).common_prefix(texts.master[master..]).size
  ahead = Run { master, store, size }
  ahead.move_start(-texts.agreement_before(ahead, min_match))
}

// Whether another match has the text at one end of a run too.
fn is_doubled(run: Run, end: End, matched: Coverage) -> Bool {
  part = run.part_at(end, min(run.size, min_match))
  matched.doubled_in(part.master_span()) >= min(part.size, seed_size)
}

// Returns a run in the store's unmatched `room` that's part of a whole line of the master, if
// that's just a short drop away from the run at the `edge` of a repeat.
fn line_beyond(
  edge: Run,
  room: Span,
  end: End,
  texts: Texts,
  breaks: [Break],
  matched: Coverage,
) -> Run? {
  if room.is_empty() or not is_doubled(edge, end, matched) { return none }
  store = if end == :front { room.end } else { room.start }
  for dropped in 1..=max_edit {
    master = edge.master_edge(end) + end.step * dropped
    if not 0 <= master <= texts.master.size { break }
    run = run_through(master, store, texts)
    size = run.store_span().overlap(room)
    if size > 0 and book.has_line(breaks, run.master_span()) {
      return Run { ..run.move_start(max(room.start - run.store, 0)), size }
    }
  }

  none
}

// Returns the matches with any such lines, in the store's order.
pub fn attach(matches: [Run], texts: Texts, breaks: [Break]) -> List<Run> {
  var attached = List<Run>()
  (groups, matched) = (runs.groups(matches), Coverage(texts.master.size, matches))
  for at, group in groups {
    (first, last) = (group[0], group[group.size - 1])
    behind = texts.gap_between(attached.last(), first)
    ahead = texts.gap_between(last, groups.get(at + 1)?.first())
    if line_beyond(first, behind, :front, texts, breaks, matched) is some(line) {
      attached.push(line)
    }

    attached.extend(group)
    if line_beyond(last, ahead, :back, texts, breaks, matched) is some(line) { attached.push(line) }
  }

  attached
}
