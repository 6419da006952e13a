// Recognizes outdated revisions, by matching the store to earlier editions of the master.
import ./align
import ./book { Access, Book }
import ./equivalents { Equivalents }
import ./findings { Finding }
import ./gaps
import ./links { Link }
import ./paywall
import ./runs { Texts, min_match, min_unchanged }
import ./span { Span }
import ./stretches

// An earlier edition, and its alignment with the store. `pairs` is the text that's matched
// character for character.
pub type Edition { access: List<Access>, store_size: Size, links: List<Link>, pairs: List<Link> }

pub fn Edition.new(earlier: Book, store_keys: [Char], same: Equivalents) -> Edition {
  keys = same.keys(earlier.letters)
  texts = Texts { master: keys, store: store_keys }
  links = align.align(texts, earlier.breaks())
  pairs = gaps.unchanged(texts, links)
  Edition { access: earlier.access(), store_size: store_keys.size, links, pairs }
}

// Returns the links that pair any of this part of the store with the same wording.
fn Edition.matches_in(self, span: Span) -> List<Link> {
  first = @links.partition_point(link => link.store.end <= span.start)
  end = @links.partition_point(link => link.store.start < span.end)
  @links[first..end].filter(link => link.wording == :same)
}

// Whether the edition reads just as the store does here, and for a few characters on each side.
fn Edition.agrees_around(self, span: Span) -> Bool {
  around = Span(max(span.start - min_unchanged, 0), min(span.end + min_unchanged, @store_size))
  [link] = @matches_in(around) else return false
  if link.store.overlap(around) < around.size() { return false }

  // If text is missing from one end of the store, the edition has to stop there too.
  if span.end == 0 { return link.master.start == 0 }
  span.start < @store_size or link.master.end == @access.size
}

// Whether most of a long text is in the edition, though the store may have edited it as well.
fn Edition.has_most_of(self, span: Span) -> Bool {
  matched = @matches_in(span).sum(link => link.store.overlap(span))
  matched >= min_match and 2 * matched > span.size()
}

pub fn Edition.explains(self, finding: Finding) -> Bool {
  match finding.kind {
    :exposed | :locked => false
    :added => @agrees_around(finding.store) or @has_most_of(finding.store)
    :missing | :misplaced | :repeated | :altered => @agrees_around(finding.store)
  }
}

// Whether a finding's store text isn't in the master, and doesn't stand in for text that's free.
fn could_be_old_leak(finding: Finding, master: [Access]) -> Bool {
  if finding.kind == :added { return true }
  finding.kind == :altered
    and finding.master is some(span)
    and master[span.start..span.end].has(:paid)
}

// A paid passage that has since been rewritten no longer matches the master, but is still a leak.
// Returns a finding for each one in the text that was `found` to be added or altered.
pub fn exposed_revisions(
  editions: [Edition],
  master: [Access],
  store: [Access],
  found: [Finding],
) -> List<Finding> {
  claim every finding in result { finding.is_old_leak() }

  var was_paid = List.filled(store.size, false)
  for edition in editions {
    for crossing in paywall.crossings(edition.access, store, edition.pairs) {
      if crossing.intended == :paid {
        was_paid[crossing.store.start..crossing.store.end].fill(true)
      }
    }
  }

  // Altered text may have kept enough to be reported already.
  for known in found.filter(finding => finding.kind == :exposed) {
    was_paid[known.store.start..known.store.end].fill(false)
  }

  var exposed = List<Finding>()
  for changed in found.filter(finding => could_be_old_leak(finding, master)) {
    for stretch in stretches.of(was_paid[changed.store.start..changed.store.end]) {
      if stretch.value and stretch.span.size() >= min_match {
        span = stretch.span.shift(changed.store.start)
        exposed.push(Finding { kind: :exposed, master: none, store: span, is_outdated: true })
      }
    }
  }

  exposed
}
