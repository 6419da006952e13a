// Marks the findings where the store just follows an earlier edition of the master.
import ./coverage { Coverage }
import ./editions { Edition }
import ./ends { End }
import ./findings { Finding, Kind }
import ./links { Link }
import ./runs { Run, Texts, min_match, min_unchanged }
import ./span { Span }

// How much text on each side of a passage shows whether it's in order. That has to be more than any
// footer, which could belong to either.
const order_reach = 500

// How the store differs from one edition. Reading alike at a finding isn't enough to make it
// outdated, as stock wording can do that across a store's own cut. So the lists here show whether
// the store has the same fault by this edition too.
type Evidence {
  edition: read Edition,
  texts: Texts,         // the master's and the store's
  holes: List<Span>,    // for a loss: the edition's text that the store lacks
  doubled: List<Span>,  // for a repeat: the edition's text that the store has more than once
  settled: List<Run>,   // for a repeat or a move: the matches that are in neither, by the master
  drafts: List<Run>,    // for added text: the matches in it, unless the rest of the store has them
}

// Marks the store's text that's in findings of these kinds.
fn text_of(kinds: [Kind], found: [Finding], store_size: Size) -> List<Bool> {
  var is_marked = List.filled(store_size, false)
  for finding in found.filter(finding => kinds.has(finding.kind)) {
    is_marked[finding.store.start..finding.store.end].fill(true)
  }

  is_marked
}

// `found` are the store's differences from the master.
fn Evidence.new(edition: Edition, texts: Texts, found: [Finding]) -> Evidence {
  (edition_size, store_size) = (edition.keys.size, texts.store.size)
  matches = edition.links.filter(link => link.wording == :same).map(link => {
    Run { master: link.master.start, store: link.store.start, size: link.store.size() }
  })

  is_added = text_of([:added], found, store_size)
  held = Coverage(edition_size, runs.without(matches, is_added))
  var copies = Coverage(edition_size, [])
  for link in edition.links { copies.add(link.master) }

  Evidence {
    edition,
    texts,
    holes: Coverage(edition_size, matches).spans_where(count => count == 0),
    doubled: copies.spans_where(count => count > 1),
    settled: runs.without(matches, text_of([:repeated, :misplaced], found, store_size)),
    drafts: runs.without(matches, is_added.map(is_marked => not is_marked))
      .filter(run => held.at(run.master + run.size / 2) == 0),
  }
}

// Returns the links that pair any of this part of the store with the same wording.
fn Evidence.matches_in(self, span: Span) -> List<Link> {
  first = @edition.links.partition_point(link => link.store.end <= span.start)
  end = @edition.links.partition_point(link => link.store.start < span.end)
  @edition.links[first..end].filter(link => link.wording == :same)
}

// Returns where the edition has this part of the store, if it reads just as the store does there,
// and for a few characters on each side.
fn Evidence.original_of(self, span: Span) -> Span? {
  around =
    Span(max(span.start - min_unchanged, 0), min(span.end + min_unchanged, @texts.store.size))
  [link] = @matches_in(around) else return none
  if link.store.overlap(around) < around.size() { return none }

  // If text is missing from one end of the store, the edition has to stop there too.
  if span.end == 0 and link.master.start > 0 { return none }
  if span.start == @texts.store.size and link.master.end < @edition.keys.size { return none }
  start = link.master.start + span.start - link.store.start
  Span(start, start + span.size())
}

// Returns a span without an ending that the text before it has too, such as a footer, or an opening
// that the text after it has. A match could run on through those, and show nothing about the rest.
fn core_of(span: Span, text: [Char]) -> Span {
  end = span.end - text[span.start..span.end].common_suffix(text[..span.start]).size
  Span(span.start + text[span.start..end].common_prefix(text[span.end..]).size, end)
}

// Counts the places where a phrase could start in a text.
fn phrase_count(text_size: Size, phrase_size: Size) -> Int { text_size - phrase_size + 1 }

// Whether a `hole` is a version of the `lost` text, even a reworded one. They're compared by their
// phrases of a few characters, and have to share a third of those in the shorter text.
fn are_alike(lost: [Char], hole: [Char]) -> Bool {
  size = min(lost.size, min_unchanged)
  var phrases = Set<List<Char>>(), shared = 0
  for at in 0..phrase_count(hole.size, size) { phrases.add(hole[at..at + size]) }
  for at in 0..phrase_count(lost.size, size) {
    if phrases.swap_remove(lost[at..at + size]) { shared += 1 }
  }

  // A hole of a word or two may be in a long text by chance, so it counts as a match's length.
  shorter = min(lost.size, max(hole.size, min_match))
  3 * shared >= phrase_count(shorter, size)
}

// Returns the edition's holes that could be its version of some `lost` master text, which would be
// `at` this place in it.
fn Evidence.holes_near(self, lost: Span, at: Size) -> [Span] {
  // The store's cut could be anywhere in an ending or an opening that the lost text shares with its
  // neighbors, such as a footer. A match may also have run on by a stock phrase.
  core = core_of(lost, @texts.master)
  (shared_opening, shared_ending) = (core.start - lost.start, lost.end - core.end)
  (start, end) = (at - shared_ending - min_match, at + shared_opening + min_match)

  first = @holes.partition_point(hole => hole.end < start)
  @holes[first..@holes.partition_point(hole => hole.start <= end)]
}

// Whether the edition has some `lost` master text near this place, and the store lacks that too.
fn Evidence.also_lost(self, lost: Span, at: Size) -> Bool {
  // A hole may be most of the book, which has every phrase somewhere. So only its near end is
  // compared, with room for a version that's twice as long, and a stock phrase before that.
  reach = 2 * lost.size() + min_match
  near = @holes_near(lost, at).flat_map(hole => {
    text = @edition.keys[hole.start..hole.end]
    copy (if hole.start < at { text.last_items(reach) } else { text.first_items(reach) })
  })

  not near.is_empty() and are_alike(@texts.master_part(lost), near)
}

// Whether the edition has a place for this part of the store alone, which is in order with the
// settled text on each side.
fn Evidence.has_in_order(self, span: Span) -> Bool {
  place = @original_of(span) else return false
  middle = place.start + place.size() / 2
  if @doubled.get(@doubled.partition_point(text => text.end <= middle))?.has(middle) == true {
    return false
  }

  next = @settled.partition_point(run => run.store < span.start)
  for end in End.all {
    var at = end.outside(next), seen = 0
    while seen < order_reach and @settled.get(at) is some(run) {
      is_in_order = match end {
        :front => run.master_end() <= place.start
        :back => place.end <= run.master
      }

      if not is_in_order { return false }
      seen += run.size
      at += end.step
    }
  }

  true
}

// Counts the characters in this part of the store that are in the edition's drafts.
fn Evidence.drafted_size(self, span: Span) -> Size {
  first = @drafts.partition_point(run => run.store_end() <= span.start)
  end = @drafts.partition_point(run => run.store < span.end)
  @drafts[first..end].sum(run => run.store_span().overlap(span))
}

// Whether most of a long text is in the edition, though the store may have edited it as well.
fn Evidence.has_most_of(self, span: Span) -> Bool {
  @drafted_size(span) >= min_match
    and [span, core_of(span, @texts.store)].all(part => 2 * @drafted_size(part) > part.size())
}

fn Evidence.explains(self, finding: Finding) -> Bool {
  match finding.kind {
    :exposed | :locked => false
    :altered => @original_of(finding.store) is not none
    :added => @original_of(finding.store) is not none or @has_most_of(finding.store)
    :misplaced | :repeated => @has_in_order(finding.store)
    :missing => @original_of(finding.store) is some(place)
      and finding.master is some(lost)
      and not @also_lost(lost, place.start)
  }
}

// Returns the findings, with a mark on any more that this edition explains. `texts` are the
// master's and the store's.
pub fn mark(found: [Finding], edition: Edition, texts: Texts) -> List<Finding> {
  claim result.size == found.size and every at, finding in found { result[at].is_like(finding) }

  evidence = Evidence(edition, texts, found)
  found.map(finding => {
    Finding { ..finding, is_outdated: finding.is_outdated or evidence.explains(finding) }
  })
}
