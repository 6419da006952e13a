// The things that can be wrong with a store's copy, and the plain differences in its text.
import ./ledger { Status }
import ./links { Link, are_in_store_order }
import ./span { Span }
import ./stretches { Stretch }

// The cases are in the order that they're reported, which is the most serious first.
pub table Kind | meaning: Str {
  exposed      | "paid text that the store gives away"
  locked       | "free text that the store charges for"
  missing      | "master text that the store doesn't have"
  misplaced    | "this passage is out of order"
  repeated     | "the store also has this passage somewhere else"
  altered      | "the store words this differently"
  added        | "store text that isn't in the master"
}

// For missing text, `store` is empty, and is where that text belongs.
pub data Finding { kind: Kind, master: Span?, store: Span, is_outdated: Bool = false }

// The size of the text that it's about, in the master if it's there.
pub fn Finding.size(self) -> Size { (@master else @store).size() }

pub spec fn Finding.covers(self, kind: Kind, text: Link) -> Bool {
  @kind == kind
    and @master is some(span)
    and span.contains(text.master)
    and @store.contains(text.store)
}

pub spec fn Finding.is_about(self, link: Link) -> Bool {
  @master == link.master and @store == link.store
}

pub spec fn Finding.is_missing(self, master_at: Int) -> Bool {
  @kind == :missing and @master is some(span) and span.has(master_at)
}

// Whether two findings are the same, apart from being outdated.
pub spec fn Finding.is_like(self, other: Finding) -> Bool {
  @kind == other.kind and @master == other.master and @store == other.store
}

// Whether it's a leak of text that only an earlier edition has.
pub spec fn Finding.is_old_leak(self) -> Bool {
  @kind == :exposed and @master is none and @is_outdated
}

// Missing text belongs after the text before it, in the copy that the store should keep. `repeats`
// are the store's other copies, in order.
pub fn missing(ledger: [Stretch<Status>], links: [Link], repeats: [Span]) -> List<Finding> {
  claim every finding in result {
    finding.kind == :missing
      and any stretch in ledger { stretch.value == :missing and finding.master == stretch.span }
  }

  claim every stretch in ledger {
    if stretch.value == :missing { result.any(finding => finding.master == stretch.span) }
  }

  var store_ends = Map<Size, Size>()
  store_ends[0] = 0
  for link in links {
    end = link.store.end
    is_repeat =
      repeats.get(repeats.partition_point(repeat => repeat.end < end))?.has(end - 1) == true
    if not is_repeat or not store_ends.has(link.master.end) { store_ends[link.master.end] = end }
  }

  ledger.filter(stretch => stretch.value == :missing).map(stretch => {
    at = store_ends.get(stretch.span.start) else panic("missing text starts where a link ends")
    Finding { kind: :missing, master: stretch.span, store: Span(at, at) }
  })
}

pub fn altered(links: [Link]) -> List<Finding> {
  claim every finding in result {
    finding.kind == :altered
      and links.any(link => finding.is_about(link) and link.wording == :altered)
  }

  claim every link in links {
    if link.wording == :altered { result.any(finding => finding.is_about(link)) }
  }

  links
    .filter(link => link.wording == :altered)
    .map(link => Finding { kind: :altered, master: link.master, store: link.store })
}

pub fn added(store_size: Size, links: [Link]) -> List<Finding> {
  proved require are_in_store_order(links) and links.all(link => link.store.end <= store_size)
  claim every finding in result { finding.kind == :added and finding.store.end <= store_size }
  claim every at in 0..store_size {
    result.any(finding => finding.store.has(at)) == not links.any(link => link.store.has(at))
  }

  var found = List<Finding>(), start = 0
  for done, link in links {
    invariant start == if done == 0 { 0 } else { links[done - 1].store.end }
    invariant every finding in found { finding.kind == :added and finding.store.end <= start }
    invariant every at in 0..start {
      found.any(finding => finding.store.has(at)) == not links.any(other => other.store.has(at))
    }

    if start < link.store.start { found.push(addition(Span(start, link.store.start))) }
    start = link.store.end
  }

  if start < store_size { found.push(addition(Span(start, store_size))) }
  found
}

fn addition(store: Span) -> Finding { Finding { kind: :added, master: none, store } }
