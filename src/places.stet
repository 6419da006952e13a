// Looks up where the master has some of the store's text, by the links of an alignment.
import ./links { Link }
import ./runs { max_edit }
import ./span { Span }

// A place in the store, and the place in the master that it's matched to.
pub data Place { store: Size, master: Size }

// Whether the store has as much text between two places as the master, give or take a small edit.
pub fn are_in_step(first: Place?, second: Place?) -> Bool {
  first is some(from)
    and second is some(to)
    and ((to.master - from.master) - (to.store - from.store)).abs() <= max_edit
}

// Returns the link that matches all of this part of the store.
pub fn link_for(span: Span, links: [Link]) -> Link? {
  link = try links.get(links.partition_point(link => link.store.end < span.end))
  if link.wording == :same and link.store.start <= span.start { link } else { none }
}

// Returns where this part of the store starts, if it's all matched.
pub fn place_of(span: Span, links: [Link]) -> Place? {
  link = try link_for(span, links)
  Place { store: span.start, master: link.master.start + span.start - link.store.start }
}
