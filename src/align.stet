// Aligns a store's text with the master's.
//
// The first pass finds the longest matches, wherever they are in the master. Each later one
// corrects one way in which that goes wrong, and has a module that explains it.
import ./anchors
import ./book { Break }
import ./detours
import ./edges
import ./gaps
import ./links { Link, are_sound }
import ./outer_lines
import ./overhangs
import ./overlaps
import ./phrases
import ./runs { Texts }
import ./seams
import ./seeds { Index }
import ./span { Span }
import ./twins

// Matching is a search with many rules of thumb, so its answer is checked against the texts.
// `breaks` are the master's. `asides` are parts of the store, such as notices, that a match can go
// on past however long they are.
pub fn align(texts: Texts, breaks: [Break], asides: [Span] = []) -> List<Link> {
  claim are_sound(result, texts)

  index = Index(texts.master)
  var matches = anchors.find(texts, index, asides)

  // Let go of stock phrases in the store's own text. This pass also fits the matches together, and
  // any earlier fitting would cut the real chapter back to make room for such a phrase.
  matches = phrases.release(matches, texts, index, breaks)

  // Bring an edited passage back from a twin that has its new wording. That settles where each
  // match is, which has to be known before any of them grows.
  matches = detours.straighten(matches, texts, breaks)

  // Grow each match past the edits near its ends. One can grow back over a phrase that it has just
  // let go of, so phrases are looked for again.
  matches = edges.extend(texts, matches)
  matches = phrases.release(matches, texts, index, breaks)

  // Give a repeat its short first or last line. Any earlier, that line could be taken for a phrase.
  matches = outer_lines.attach(matches, texts, breaks)

  // Where two matches could both have the text between them, part them where a store would cut.
  seams.settle(edit matches, texts, breaks)

  // Move a spare copy to the master's unmatched twin. The seams show where that copy starts and
  // ends.
  matches = twins.separate(matches, texts, index, breaks)

  // Trim what was matched by chance: a few words of a neighboring chapter, and then any other stock
  // wording that two matches have. Both go by what's missing or doubled, so they follow every move.
  matches = overhangs.trim(matches, texts, breaks)
  matches = overlaps.release(matches, texts, index, breaks)

  // Only now is it known what text is left over, to be paired up as altered wording.
  found = gaps.fill(texts, matches)
  if not are_sound(found, texts) { panic("the alignment doesn't agree with the texts") }
  found
}
