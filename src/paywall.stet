// Finds text on the wrong side of the paywall. Each text is given as its characters' access.
import ./book { Access }
import ./findings { Finding, Kind }
import ./links { Link }
import ./runs { min_match }
import ./span { Span }
import ./stretches

// Text that the master has on one side of the paywall, and the store on the other. `matched` has
// the parts of `master` that are matched, which leaves out any small edits between them.
pub data Crossing { master: Span, store: Span, intended: Access, matched: List<Span> }

spec fn is_all(text: [Access], span: Span, access: Access) -> Bool {
  span.end <= text.size and every at in span.start..span.end { text[at] == access }
}

// Whether all of a crossing's text is on the side that it says in the master, and none in the
// store.
spec fn is_real(crossing: Crossing, master: [Access], store: [Access]) -> Bool {
  is_all(master, crossing.master, crossing.intended)
    and is_all(store, crossing.store, if crossing.intended == :paid { :free } else { :paid })
}

spec fn is_reported(found: [Crossing], master_at: Int, store_at: Int) -> Bool {
  any crossing in found {
    crossing.master.has(master_at) and crossing.store.has(store_at)
  }
}

// Whether those of a link's first `count` characters that changed sides have all been reported.
spec fn is_checked(
  link: Link,
  count: Int,
  found: [Crossing],
  master: [Access],
  store: [Access],
) -> Bool {
  link.wording != :same or every offset in 0..count {
    if master.get(link.master.start + offset) != store.get(link.store.start + offset) {
      is_reported(found, link.master.start + offset, link.store.start + offset)
    }
  }
}

// Adds a crossing, or extends the last one if only a small edit lies between them.
fn add(edit found: List<Crossing>, next: Crossing, master: [Access], store: [Access]) {
  proved require is_real(next, master, store)
  proved require every crossing in found { is_real(crossing, master, store) }
  claim every crossing in found { is_real(crossing, master, store) }
  claim every master_at: Int, store_at: Int {
    if is_reported(old found, master_at, store_at)
        or (next.master.has(master_at) and next.store.has(store_at)) {
      is_reported(found, master_at, store_at)
    }
  }

  if edit found.last() is some(last)
      and last.intended == next.intended
      and 0 <= next.master.start - last.master.end < min_match
      and 0 <= next.store.start - last.store.end < min_match
      and not master[last.master.end..next.master.start].any(access => access != next.intended)
      and not store[last.store.end..next.store.start].has(next.intended) {
    last.master.end = next.master.end
    last.store.end = next.store.end
    last.matched.extend(next.matched)
  } else {
    found.push(next)
  }
}

// Only wording that's the same counts, as there's no telling where a boundary falls in an altered
// one.
pub fn crossings(master: [Access], store: [Access], links: [Link]) -> List<Crossing> {
  require links.all(link => link.wording != :same or link.master.size() == link.store.size())

  // Nothing on the right side is reported.
  claim every crossing in result { is_real(crossing, master, store) }

  // Every matched character on the wrong side is.
  claim every link in links { is_checked(link, link.store.size(), result, master, store) }

  var found = List<Crossing>()
  for link in links {
    if link.wording != :same { continue }
    sides = List.filled_by(
      link.store.size(),
      at => (master[link.master.start + at], store[link.store.start + at]),
    )
    parts = stretches.of(sides)
    for part, stretch in parts {
      invariant is_checked(
        link,
        if part == 0 { 0 } else { parts[part - 1].span.end },
        found,
        master,
        store,
      )

      (intended, actual) = stretch.value
      if intended == actual { continue }
      crossing = Crossing {
        master: stretch.span.shift(link.master.start),
        store: stretch.span.shift(link.store.start),
        intended,
        matched: [stretch.span.shift(link.master.start)],
      }

      add(edit found, crossing, master, store)
    }
  }

  found
}

pub fn Crossing.finding(self) -> Finding {
  Finding {
    kind: if @intended == :paid { :exposed } else { :locked },
    master: @master,
    store: @store,
  }
}
