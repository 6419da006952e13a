// Stops a match from claiming a chapter on the strength of its first or last few characters.
//
// A free chapter may be followed by a store's note that happens to open like the next, paid,
// chapter. The match would run on into that chapter, and those words would look like a leak.
import ./book { Break }
import ./coverage { Coverage }
import ./ends { End }
import ./runs { Run, Texts, min_match }
import ./seeds { seed_size }
import ./span { Span }

// Returns how many characters to take off one end of a match, which is at `edge` in the master.
fn overhang(edge: Size, end: End, breaks: [Break], matched: Coverage) -> Size {
  var size = 0
  while size < min_match and breaks[edge - size * end.step] != :chapter { size += 1 }
  if size == 0 or size == min_match { return 0 }

  // If the store has these characters elsewhere, nothing is lost by letting them go.
  if matched.at(end.inside(edge)) > 1 { return size }

  var at = edge
  while breaks[at] != :chapter and matched.at(end.outside(at)) == 0 { at += end.step }
  is_rest_of_chapter_missing = breaks[at] == :chapter
  could_be_chance = at != edge and size < seed_size
  if is_rest_of_chapter_missing or could_be_chance { size } else { 0 }
}

// Trims a group of close anchors at each end that has unmatched text beside it in the store. Those
// gaps are `behind` and `ahead`.
fn trim_group(
  group: [Run],
  behind: Span,
  ahead: Span,
  breaks: [Break],
  edit matched: Coverage,
) -> List<Run> {
  (first, last) = (group[0], group[group.size - 1])
  var start = first.master, end = last.master_end()
  if not behind.is_empty() { start += overhang(start, :front, breaks, matched) }
  if not ahead.is_empty() { end -= overhang(end, :back, breaks, matched) }
  if start == first.master and end == last.master_end() { return group }

  // A short match across two chapters needs both of its halves.
  trimmed = runs.clip(group, start, end)
  if trimmed.sum(run => run.size) < min_match { return group }
  for run in group { matched.remove(run.master_span()) }
  for run in trimmed { matched.add(run.master_span()) }
  trimmed
}

pub fn trim(anchors: [Run], texts: Texts, breaks: [Break]) -> List<Run> {
  var kept = List<Run>(), matched = Coverage(texts.master.size, anchors)
  groups = runs.groups(anchors)
  for at, group in groups {
    behind = texts.gap_between(groups.get(at - 1)?.last(), group.first())
    ahead = texts.gap_between(group.last(), groups.get(at + 1)?.first())
    kept.append(trim_group(group, behind, ahead, breaks, edit matched))
  }

  kept
}
