// The things that can be wrong with a store's copy, and the plain differences in its text.
import ./ledger { Status }
import ./links { Link }
import ./span { Span }
import ./stretches { Stretch }

// The cases are in the order that they're reported, which is the most serious first.
pub table Kind | meaning: Str {
  exposed      | "paid text that the store gives away"
  locked       | "free text that the store charges for"
  missing      | "master text that the store doesn't have"
  misplaced    | "this passage is out of order"
  repeated     | "the store also has this passage somewhere else"
  altered      | "the store words this differently"
  added        | "store text that isn't in the master"
}

// For missing text, `store` is empty, and is where that text belongs.
pub data Finding { kind: Kind, master: Span?, store: Span, is_outdated: Bool = false }

// The size of the text that it's about, in the master if it's there.
pub fn Finding.size(self) -> Size { (@master else @store).size() }

pub spec fn Finding.covers(self, kind: Kind, text: Link) -> Bool {
  @kind == kind
    and @master is some(span)
    and span.contains(text.master)
    and @store.contains(text.store)
}

pub fn missing(ledger: [Stretch<Status>], links: [Link]) -> List<Finding> {
  var store_ends = Map<Size, Size>()
  store_ends[0] = 0
  for link in reverse links { store_ends[link.master.end] = link.store.end }

  ledger.filter(stretch => stretch.value == :missing).map(stretch => {
    at = store_ends.get(stretch.span.start) else panic("missing text starts where a link ends")
    Finding { kind: :missing, master: stretch.span, store: Span(at, at) }
  })
}

pub fn altered(links: [Link]) -> List<Finding> {
  links
    .filter(link => link.wording == :altered)
    .map(link => Finding { kind: :altered, master: link.master, store: link.store })
}

pub fn added(store_size: Size, links: [Link]) -> List<Finding> {
  var found = List<Finding>(), start = 0
  for linked in links.map(link => link.store) + [Span(store_size, store_size)] {
    if start < linked.start {
      found.push(Finding { kind: :added, master: none, store: Span(start, linked.start) })
    }

    start = linked.end
  }

  found
}
