// Aligns a store's text with the master's.
import ./anchors
import ./gaps
import ./links { Link, are_sound }
import ./runs { Texts }

// Matching is a search with many rules of thumb, so its answer is checked against the texts.
pub fn align(texts: Texts) -> List<Link> {
  claim are_sound(result, texts)

  found = gaps.fill(texts, anchors.find(texts))
  if not are_sound(found, texts) { panic("the alignment doesn't agree with the texts") }
  found
}
