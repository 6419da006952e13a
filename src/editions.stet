// Recognizes outdated revisions, by matching the store to earlier editions of the master.
import ./align
import ./book { Access, Book }
import ./coverage { Coverage }
import ./ends { End }
import ./equivalents { Equivalents }
import ./findings { Finding, Kind }
import ./gaps
import ./links { Link }
import ./paywall
import ./runs { Run, Texts, min_match, min_unchanged }
import ./span { Span }
import ./stretches

// How much text on each side of a passage shows whether it's in order. That has to be more than any
// footer, which could belong to either.
const order_reach = 500

// Some of an edition that the store doesn't have.
type Hole { span: Span, text: List<Char> }

// An earlier edition, and its alignment with the store.
pub type Edition {
  access: List<Access>,
  store_size: Size,
  links: List<Link>,
  pairs: List<Link>,    // the text that's matched character for character
  settled: List<Run>,   // the matches outside what's repeated or misplaced by the master
  drafts: List<Run>,    // those in added text, unless the rest of the store has that too
  doubled: List<Span>,  // the edition's text that the store has more than once
  holes: List<Hole>,
}

// Marks the store's text that's in findings of these kinds.
fn text_of(kinds: [Kind], found: [Finding], store_size: Size) -> List<Bool> {
  var is_marked = List.filled(store_size, false)
  for finding in found.filter(finding => kinds.has(finding.kind)) {
    is_marked[finding.store.start..finding.store.end].fill(true)
  }

  is_marked
}

// `found` are the store's differences from the master.
pub fn Edition.new(
  earlier: Book,
  store_keys: [Char],
  same: Equivalents,
  found: [Finding],
) -> Edition {
  keys = same.keys(earlier.letters)
  texts = Texts { master: keys, store: store_keys }
  links = align.align(texts, earlier.breaks())
  matches = links.filter(link => link.wording == :same).map(link => {
    Run { master: link.master.start, store: link.store.start, size: link.store.size() }
  })

  is_added = text_of([:added], found, store_keys.size)
  held = Coverage(keys.size, runs.without(matches, is_added))
  var copies = Coverage(keys.size, [])
  for link in links { copies.add(link.master) }

  Edition {
    access: earlier.access(),
    store_size: store_keys.size,
    links,
    pairs: gaps.unchanged(texts, links),
    settled: runs.without(matches, text_of([:repeated, :misplaced], found, store_keys.size)),
    drafts: runs.without(matches, is_added.map(is_marked => not is_marked))
      .filter(run => held.at(run.master + run.size / 2) == 0),
    doubled: copies.spans_where(count => count > 1),
    holes: Coverage(keys.size, matches)
      .spans_where(count => count == 0)
      .map(span => Hole { span, text: texts.master_part(span) }),
  }
}

// Returns the links that pair any of this part of the store with the same wording.
fn Edition.matches_in(self, span: Span) -> List<Link> {
  first = @links.partition_point(link => link.store.end <= span.start)
  end = @links.partition_point(link => link.store.start < span.end)
  @links[first..end].filter(link => link.wording == :same)
}

// Returns where the edition has this part of the store, if it reads just as the store does there,
// and for a few characters on each side.
fn Edition.place_of(self, span: Span) -> Span? {
  around = Span(max(span.start - min_unchanged, 0), min(span.end + min_unchanged, @store_size))
  [link] = @matches_in(around) else return none
  if link.store.overlap(around) < around.size() { return none }

  // If text is missing from one end of the store, the edition has to stop there too.
  if span.end == 0 and link.master.start > 0 { return none }
  if span.start == @store_size and link.master.end < @access.size { return none }
  start = link.master.start + span.start - link.store.start
  Span(start, start + span.size())
}

// Returns a span without an ending that the text before it has too, such as a footer, or an opening
// that the text after it has. A match could run on through those, and show nothing about the rest.
fn core_of(span: Span, text: [Char]) -> Span {
  end = span.end - text[span.start..span.end].common_suffix(text[..span.start]).size
  Span(span.start + text[span.start..end].common_prefix(text[span.end..]).size, end)
}

// Whether a third of a `hole` is wording from the `lost` text, or the other way round. A hole
// that's just a word or two may be in a long text by chance.
fn are_alike(lost: [Char], hole: [Char]) -> Bool {
  size = min(lost.size, min_unchanged)
  var phrases = Set<List<Char>>(), shared = 0
  for at in 0..=hole.size - size { phrases.add(hole[at..at + size]) }
  for at in 0..=lost.size - size {
    if phrases.swap_remove(lost[at..at + size]) { shared += 1 }
  }

  3 * shared > min(lost.size, max(hole.size, min_match)) - size
}

// Whether the edition has some `lost` master text near this place, and the store lacks that too.
fn Edition.also_lost(self, lost: Span, at: Size, master: [Char]) -> Bool {
  core = core_of(lost, master)
  (start, end) =
    (at - (lost.end - core.end) - min_match, at + (core.start - lost.start) + min_match)
  first = @holes.partition_point(hole => hole.span.end < start)
  size = 2 * lost.size() + min_match
  near = @holes[first..@holes.partition_point(hole => hole.span.start <= end)].flat_map(hole => {
    copy (if hole.span.start < at {
      hole.text.last_items(size)
    } else {
      hole.text.first_items(size)
    })
  })

  not near.is_empty() and are_alike(master[lost.start..lost.end], near)
}

// Whether the edition has a place for this part of the store alone, which is in order with the
// settled text on each side.
fn Edition.has_in_order(self, span: Span) -> Bool {
  place = @place_of(span) else return false
  middle = place.start + place.size() / 2
  if @doubled.get(@doubled.partition_point(text => text.end <= middle))?.has(middle) == true {
    return false
  }

  next = @settled.partition_point(run => run.store < span.start)
  for end in End.all {
    var at = end.outside(next), seen = 0
    while seen < order_reach and @settled.get(at) is some(run) {
      is_in_order = match end {
        :front => run.master_end() <= place.start
        :back => place.end <= run.master
      }

      if not is_in_order { return false }
      seen += run.size
      at += end.step
    }
  }

  true
}

// Counts the characters in this part of the store that are in the edition's drafts.
fn Edition.drafted_size(self, span: Span) -> Size {
  first = @drafts.partition_point(run => run.store_end() <= span.start)
  end = @drafts.partition_point(run => run.store < span.end)
  @drafts[first..end].sum(run => run.store_span().overlap(span))
}

// Whether most of a long text is in the edition, though the store may have edited it as well.
fn Edition.has_most_of(self, span: Span, store: [Char]) -> Bool {
  @drafted_size(span) >= min_match
    and [span, core_of(span, store)].all(part => 2 * @drafted_size(part) > part.size())
}

// Reading alike there isn't enough, as stock wording can do that across a store's own cut. The
// store mustn't have the same fault by this edition. `texts` are the master's and the store's.
pub fn Edition.explains(self, finding: Finding, texts: Texts) -> Bool {
  match finding.kind {
    :exposed | :locked => false
    :altered => @place_of(finding.store) is not none
    :added => @place_of(finding.store) is not none or @has_most_of(finding.store, texts.store)
    :misplaced | :repeated => @has_in_order(finding.store)
    :missing => @place_of(finding.store) is some(place)
      and finding.master is some(lost)
      and not @also_lost(lost, place.start, texts.master)
  }
}

// Whether a finding's store text isn't in the master, and doesn't stand in for text that's free.
fn could_be_old_leak(finding: Finding, master: [Access]) -> Bool {
  if finding.kind == :added { return true }
  finding.kind == :altered
    and finding.master is some(span)
    and master[span.start..span.end].has(:paid)
}

// A paid passage that has since been rewritten no longer matches the master, but is still a leak.
// Returns a finding for each one in the text that was `found` to be added or altered. `pairs` is
// the store's text that's matched to the master.
pub fn exposed_revisions(
  editions: [Edition],
  master: [Access],
  store: [Access],
  pairs: [Link],
  found: [Finding],
) -> List<Finding> {
  claim every finding in result { finding.is_old_leak() }

  if editions.is_empty() { return [] }
  var was_paid = List.filled(store.size, false)
  for edition in editions {
    for crossing in paywall.crossings(edition.access, store, edition.pairs) {
      if crossing.intended == :paid {
        was_paid[crossing.store.start..crossing.store.end].fill(true)
      }
    }
  }

  // Altered text may have kept enough to be judged by the master's own paywall.
  for known in paywall.crossings(master, store, pairs)
      .filter(crossing => crossing.intended == :paid) {
    was_paid[known.store.start..known.store.end].fill(false)
  }

  var exposed = List<Finding>()
  for changed in found.filter(finding => could_be_old_leak(finding, master)) {
    for stretch in stretches.of(was_paid[changed.store.start..changed.store.end]) {
      if stretch.value and stretch.span.size() >= min_match {
        span = stretch.span.shift(changed.store.start)
        exposed.push(Finding { kind: :exposed, master: none, store: span, is_outdated: true })
      }
    }
  }

  exposed
}
