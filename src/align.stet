// Aligns a store's text with the master's.
import ./anchors
import ./book { Break }
import ./detours
import ./edges
import ./gaps
import ./links { Link, are_sound }
import ./overhangs
import ./phrases
import ./repeats
import ./runs { Texts }
import ./seams
import ./seeds { Index }
import ./span { Span }
import ./spares
import ./twins

// Matching is a search with many rules of thumb, so its answer is checked against the texts.
// `asides` are parts of the store, such as notices, that a match can go on past however long they
// are.
pub fn align(texts: Texts, master_breaks: [Break], asides: [Span] = []) -> List<Link> {
  claim are_sound(result, texts)

  index = Index(texts.master)
  real = phrases.release(anchors.find(texts, index, asides), texts, index, master_breaks)
  extended = edges.extend(texts, detours.straighten(real, texts, master_breaks))

  // A match can grow back over a phrase that it has just let go of.
  pruned = phrases.release(extended, texts, index, master_breaks)
  var matches = repeats.complete(pruned, texts, master_breaks)
  seams.settle(edit matches, texts, master_breaks)
  trimmed =
    overhangs.trim(twins.separate(matches, texts, index, master_breaks), texts, master_breaks)
  found = gaps.fill(texts, spares.release(trimmed, texts, index, master_breaks))
  if not are_sound(found, texts) { panic("the alignment doesn't agree with the texts") }
  found
}
