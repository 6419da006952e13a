// Measures distinctive wording, which is made of seeds that the master has only once.
//
// Such wording shows which place in the master some text is a copy of. But any stock ending can
// meet any stock opening at a break, and make a unique seed out of two stock phrases. The three
// measures differ in how much wording they need, and so in how they guard against that.
import ./book { Break }
import ./runs { Run, min_match }
import ./seeds { Index, seed_size }
import ./span { Span }

// This many seeds always cover a match's length, which is the most that any measure needs.
const enough_seeds = min_match - seed_size + 1

// Returns where the first unique seeds in a span start, among those that `counts` allows.
fn unique_seeds(span: Span, index: Index, counts: fn(Size) -> Bool) -> List<Size> {
  var starts = List<Size>()
  for at in span.start..=span.end - seed_size {
    if counts(at) and index.is_unique(at) { starts.push(at) }
    if starts.size == enough_seeds { break }
  }

  starts
}

// Counts the characters that are in any of these seeds.
fn covered_size(starts: [Size]) -> Size {
  var size = 0, counted_to = 0
  for at in starts {
    size += at + seed_size - max(at, counted_to)
    counted_to = at + seed_size
  }

  size
}

// Whether there's no break inside the text from `start` to `end`, which may be none at all.
fn is_unbroken(start: Size, end: Size, breaks: [Break]) -> Bool {
  every at in start + 1..end { breaks[at] == :unbroken }
}

// Counts a span's distinctive characters, but may stop at a match's length. This establishes a
// match. Seeds across a break count, since short lines of dialogue may have no others.
pub fn size_in(span: Span, index: Index) -> Size {
  covered_size(unique_seeds(span, index, _ => true))
}

// Whether a copy has a match's length of distinctive wording, so that it can't have a twin. A few
// breaks between stock lines could add up to that much, so no seed across a break counts.
pub fn rules_out_twin(group: [Run], index: Index, breaks: [Break]) -> Bool {
  var size = 0
  for run in group {
    starts = unique_seeds(run.master_span(), index, at => is_unbroken(at, at + seed_size, breaks))
    size += covered_size(starts)
    if size >= min_match { return true }
  }

  false
}

// Whether a span has any distinctive wording, so that it wasn't matched twice by chance. One seed
// is enough, unless all that it has are across the same break.
pub fn rules_out_chance(span: Span, index: Index, breaks: [Break]) -> Bool {
  starts = unique_seeds(span, index, _ => true)
  first = starts.first() else return false
  is_unbroken(starts[starts.size - 1], first + seed_size, breaks)
}
