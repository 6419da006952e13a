// Stops two matches from having the same master characters, unless the store really repeats them.
//
// Lines open and close alike. So a match can run on into a moved line that's too short to match,
// and take its quotation mark for the one in the master's next line, which another match has.
import ./anchors { min_recurring_match }
import ./book { Break }
import ./coverage { Coverage }
import ./distinctive
import ./ends { End }
import ./runs { Run, Texts, max_edit }
import ./seeds { Index }
import ./span { Span }

// Master text that's matched more than once, perhaps by chance. One match should stop at `cut`, and
// the other start there. `is_also_lost` says that unmatched master text has all of its characters,
// so the store's second copy may have come from there.
type Overlap { span: Span, cut: Size, is_also_lost: Bool }

fn strongest_break(span: Span, breaks: [Break]) -> Size {
  offset = breaks[span.start..span.end + 1].find_max_by(kind => Int(kind))
  span.start + (offset else panic("even an empty span has a break"))
}

// Returns the text that's matched more than once, but is only stock phrases. Pieces that are close
// are judged together, since edits break up a real repeat.
fn stock_spans(matched: Coverage, index: Index, breaks: [Break]) -> List<Span> {
  doubled = matched.spans_where(count => count > 1)
  var stock = List<Span>(), start = 0
  for end in 1..=doubled.size {
    if end < doubled.size and doubled[end].start - doubled[end - 1].end <= max_edit { continue }
    group = doubled[start..end]
    if group.sum(span => span.size()) < min_recurring_match
        and not group.any(span => distinctive.rules_out_chance(span, index, breaks)) {
      stock.extend(group)
    }

    start = end
  }

  stock
}

fn overlaps_of(spans: [Span], matched: Coverage, texts: Texts, breaks: [Break]) -> List<Overlap> {
  var lost = Set<Char>()
  for hole in matched.spans_where(count => count == 0) { lost.extend(texts.master_part(hole)) }
  spans.map(span => Overlap {
    span,
    cut: strongest_break(span, breaks),
    is_also_lost: texts.master_part(span).all(char => lost.has(char)),
  })
}

// Either match could let go, so the likeliest goes first. That's one with unmatched store text
// beside it, and one that has gone past the cut.
table Round | needs_loose_end: Bool | stops_at_cut: Bool {
  first     | true                  | true
  second    | false                 | true
  last      | false                 | false
}

fn Round.frees(self, overlap: Overlap, at: Size, end: End, is_loose: Bool) -> Bool {
  is_past_cut = if end == :front { at < overlap.cut } else { at >= overlap.cut }
  (is_loose or (overlap.is_also_lost and not @needs_loose_end))
    and (is_past_cut or not @stops_at_cut)
}

// Takes characters off one end of a run, for as long as another match has them by chance.
fn shorten(
  edit run: Run,
  end: End,
  is_loose: Bool,
  round: Round,
  overlaps: [Overlap],
  edit matched: Coverage,
) {
  while run.size > 0 {
    at = end.inside(run.master_edge(end))
    if matched.at(at) == 1 { return }
    overlap = overlaps.get(overlaps.partition_point(next => next.span.end <= at)) else return
    if not overlap.span.has(at) or not round.frees(overlap, at, end, is_loose) { return }
    matched.remove(Span(at, at + 1))
    run = run.grown(end, -1)
  }
}

// Returns the matches without the characters that they share by chance, in the store's order.
pub fn release(take matches: List<Run>, texts: Texts, index: Index, breaks: [Break]) -> List<Run> {
  var matched = Coverage(texts.master.size, matches)
  stock = stock_spans(matched, index, breaks)
  if stock.is_empty() { return matches }

  overlaps = overlaps_of(stock, matched, texts, breaks)
  for round in Round.all {
    for at in 0..matches.size {
      for end in End.all {
        is_loose = not texts.gap_beside(matches, at, end).is_empty()
        shorten(edit matches[at], end, is_loose, round, overlaps, edit matched)
      }
    }

    matches.retain(run => run.size > 0)
  }

  matches
}
