// Recognizes outdated revisions, by matching the store to earlier editions of the master.
import ./align
import ./book { Access, Book }
import ./equivalents { Equivalents }
import ./findings { Finding }
import ./links { Link }
import ./paywall
import ./runs { Texts, min_match, min_unchanged }
import ./span { Span }
import ./stretches

// An earlier edition, and its alignment with the store.
pub type Edition { access: List<Access>, store_size: Size, links: List<Link> }

pub fn Edition.new(earlier: Book, store_keys: [Char], same: Equivalents) -> Edition {
  keys = same.keys(earlier.letters)
  links = align.align(Texts { master: keys, store: store_keys }, earlier.breaks())
  Edition { access: earlier.access(), store_size: store_keys.size, links }
}

// Returns the links that pair any of this part of the store with the same wording.
fn Edition.matches_in(self, span: Span) -> List<Link> {
  first = @links.partition_point(link => link.store.end <= span.start)
  end = @links.partition_point(link => link.store.start < span.end)
  @links[first..end].filter(link => link.wording == :same)
}

// Whether the edition reads just as the store does here, and for a few characters on each side.
fn Edition.agrees_around(self, span: Span) -> Bool {
  around = Span(max(span.start - min_unchanged, 0), min(span.end + min_unchanged, @store_size))
  [link] = @matches_in(around) else return false
  if link.store.overlap(around) < around.size() { return false }

  // If text is missing from one end of the store, the edition has to stop there too.
  if span.end == 0 { return link.master.start == 0 }
  span.start < @store_size or link.master.end == @access.size
}

// Whether most of a long text is in the edition, though the store may have edited it as well.
fn Edition.has_most_of(self, span: Span) -> Bool {
  matched = @matches_in(span).sum(link => link.store.overlap(span))
  matched >= min_match and 2 * matched > span.size()
}

pub fn Edition.explains(self, finding: Finding) -> Bool {
  match finding.kind {
    :exposed | :locked => false
    :added => @agrees_around(finding.store) or @has_most_of(finding.store)
    :missing | :misplaced | :repeated | :altered => @agrees_around(finding.store)
  }
}

// A paid passage that has since been rewritten no longer matches the master, but is still a leak.
// Returns a finding for each one in the text that was `found` to be added.
pub fn exposed_revisions(editions: [Edition], store: [Access], found: [Finding]) -> List<Finding> {
  claim every finding in result { finding.is_old_leak() }

  var was_paid = List.filled(store.size, false)
  for edition in editions {
    for crossing in paywall.crossings(edition.access, store, edition.links) {
      if crossing.intended == :paid {
        was_paid[crossing.store.start..crossing.store.end].fill(true)
      }
    }
  }

  var exposed = List<Finding>()
  for added in found.filter(finding => finding.kind == :added) {
    for stretch in stretches.of(was_paid[added.store.start..added.store.end]) {
      if stretch.value and stretch.span.size() >= min_match {
        span = stretch.span.shift(added.store.start)
        exposed.push(Finding { kind: :exposed, master: none, store: span, is_outdated: true })
      }
    }
  }

  exposed
}
