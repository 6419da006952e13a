// Finds text on the wrong side of the paywall. Each text is given as its characters' access.
import ./book { Access }
import ./findings { Finding, Kind }
import ./links { Link }
import ./runs { max_edit }
import ./span { Span }
import ./stretches

// Text that the master has on one side of the paywall, and the store on the other. `matched` has
// the parts of `master` that are matched, which leaves out any small edits between them.
pub data Crossing { master: Span, store: Span, intended: Access, matched: List<Span> }

pub spec fn is_all(text: [Access], span: Span, access: Access) -> Bool {
  span.end <= text.size and every at in span.start..span.end { text[at] == access }
}

// Whether all of a crossing's text is on the side that it says in the master, and none in the
// store.
pub spec fn is_real(crossing: Crossing, master: [Access], store: [Access]) -> Bool {
  is_all(master, crossing.master, crossing.intended)
    and is_all(store, crossing.store, if crossing.intended == :paid { :free } else { :paid })
}

// Whether a master character is matched to this part of the store, or is in a small edit after one
// that is.
pub spec fn is_near_match(at: Int, store: Span, links: [Link]) -> Bool {
  any link in links {
    link.wording == :same
      and link.master.start <= at < link.master.end + 30
      and link.store.start < store.end
      and store.start < link.store.end
  }
}

// Whether two spans start and end with matched characters, and have only small edits in between.
pub spec fn is_matched(master: Span, store: Span, links: [Link]) -> Bool {
  master.start < master.end
    and store.start < store.end
    and links.any(link => link.pairs(master.start, store.start))
    and links.any(link => link.pairs(master.end - 1, store.end - 1))
    and every at in master.start..master.end { is_near_match(at, store, links) }
}

// Whether a piece of text is all on one side in the master, and all on the other in the store.
pub spec fn has_crossed(piece: Link, master: [Access], store: [Access]) -> Bool {
  (is_all(master, piece.master, :paid) and is_all(store, piece.store, :free))
    or (is_all(master, piece.master, :free) and is_all(store, piece.store, :paid))
}

// A crossing that goes past a piece does so in both texts.
pub spec fn Crossing.has(self, piece: Link) -> Bool {
  @master.contains(piece.master)
    and @store.contains(piece.store)
    and (@master.start == piece.master.start) == (@store.start == piece.store.start)
    and (@master.end == piece.master.end) == (@store.end == piece.store.end)
    and any part in @matched { part.contains(piece.master) }
}

// Returns the parts of a link that changed sides.
fn crossed_parts(link: Link, master: [Access], store: [Access]) -> List<Crossing> {
  proved require link.wording == :same and link.master.size() == link.store.size()
  claim every part in result {
    is_real(part, master, store)
      and part.matched == [part.master]
      and link.has_piece(Link { master: part.master, store: part.store, wording: :same })
  }

  claim every piece: Link {
    if link.has_piece(piece) and has_crossed(piece, master, store) {
      result.any(part => part.has(piece))
    }
  }

  sides = List.filled_by(
    link.store.size(),
    at => (master[link.master.start + at], store[link.store.start + at]),
  )
  parts = stretches.of(sides)
  var crossed = List<Crossing>()
  for at, stretch in parts {
    invariant every piece: Link {
      if link.has_piece(piece)
          and has_crossed(piece, master, store)
          and at > 0
          and piece.master.start - link.master.start < parts[at - 1].span.end {
        crossed.any(part => part.has(piece))
      }
    }

    (intended, actual) = stretch.value
    if intended == actual { continue }
    part = stretch.span.shift(link.master.start)
    crossed.push(Crossing {
      master: part,
      store: stretch.span.shift(link.store.start),
      intended,
      matched: [part],
    })
  }

  crossed
}

// Whether only a small edit lies between two crossings, and that has changed sides too.
fn Crossing.runs_on_to(self, next: Crossing, master: [Access], store: [Access]) -> Bool {
  @intended == next.intended
    and 0 <= next.master.start - @master.end <= max_edit
    and 0 <= next.store.start - @store.end <= max_edit
    and not master[@master.end..next.master.start].any(access => access != next.intended)
    and not store[@store.end..next.store.start].has(next.intended)
}

// Adds a crossing, or extends the last one if only a small edit lies between them.
fn add(
  edit found: List<Crossing>,
  next: Crossing,
  master: [Access],
  store: [Access],
  links: ProofOnly<[Link]>,
) {
  proved require links.all(link => link.wording != :same or link.master.size() == link.store.size())
  proved require is_real(next, master, store) and is_matched(next.master, next.store, links)
  proved require every crossing in found { is_real(crossing, master, store) }
  proved require every crossing in found { is_matched(crossing.master, crossing.store, links) }
  claim every crossing in found { is_real(crossing, master, store) }
  claim every crossing in found { is_matched(crossing.master, crossing.store, links) }
  claim every piece: Link {
    if (old found).any(crossing => crossing.has(piece)) or next.has(piece) {
      found.any(crossing => crossing.has(piece))
    }
  }

  if edit found.last() is some(last) and last.runs_on_to(next, master, store) {
    last.master.end = next.master.end
    last.store.end = next.store.end
    last.matched.extend(next.matched)
  } else {
    found.push(next)
  }
}

// Only wording that's the same counts, as there's no telling where a boundary falls in an altered
// one.
pub fn crossings(master: [Access], store: [Access], links: [Link]) -> List<Crossing> {
  require links.all(link => link.wording != :same or link.master.size() == link.store.size())

  // Nothing on the right side is reported.
  claim every crossing in result { is_real(crossing, master, store) }

  // Nor is text that isn't matched, apart from small edits.
  claim every crossing in result { is_matched(crossing.master, crossing.store, links) }

  // Every piece of matched text on the wrong side is, from one character up.
  claim every link in links {
    every piece: Link {
      if link.has_piece(piece) and has_crossed(piece, master, store) {
        result.any(crossing => crossing.has(piece))
      }
    }
  }

  var found = List<Crossing>()
  for link in links {
    if link.wording != :same { continue }
    for part in crossed_parts(link, master, store) {
      add(edit found, part, master, store, proof_only(links))
    }
  }

  found
}

pub fn Crossing.finding(self) -> Finding {
  claim result.master == @master and result.store == @store
  claim (result.kind == :exposed) == (@intended == :paid)
  claim (result.kind == :locked) == (@intended == :free)

  Finding {
    kind: if @intended == :paid { :exposed } else { :locked },
    master: @master,
    store: @store,
  }
}
