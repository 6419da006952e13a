// Finds leaks of text that only an earlier edition has.
//
// A paid passage that has since been rewritten no longer matches the master, but is still a leak.
import ./book { Access }
import ./editions { Edition }
import ./findings { Finding }
import ./links { Link }
import ./paywall
import ./runs { min_match }
import ./span { Span }
import ./stretches

// Returns the parts of the store that are free, but are paid in the book that it's `paired` with.
fn given_away(access: [Access], store: [Access], paired: [Link]) -> List<Span> {
  paywall.crossings(access, store, paired)
    .filter(crossing => crossing.intended == :paid)
    .map(crossing => crossing.store)
}

// Returns the parts of the store that are free, but were paid in an edition.
pub fn paid_in(edition: Edition, store: [Access]) -> List<Span> {
  given_away(edition.access, store, edition.pairs)
}

// Whether a finding's store text isn't in the master, and doesn't stand in for text that's free.
fn could_be_old_leak(finding: Finding, master: [Access]) -> Bool {
  if finding.kind == :added { return true }
  finding.kind == :altered
    and finding.master is some(span)
    and master[span.start..span.end].has(:paid)
}

// Returns a finding for each stretch of the `once_paid` text that was `found` to be added or
// altered. `pairs` is the store's text that's matched to the master.
pub fn find(
  once_paid: [Span],
  master: [Access],
  store: [Access],
  pairs: [Link],
  found: [Finding],
) -> List<Finding> {
  claim every finding in result { finding.is_old_leak() }

  if once_paid.is_empty() { return [] }
  var was_paid = List.filled(store.size, false)
  for span in once_paid { was_paid[span.start..span.end].fill(true) }

  // Altered text may have kept enough to be judged by the master's own paywall.
  for span in given_away(master, store, pairs) { was_paid[span.start..span.end].fill(false) }

  var exposed = List<Finding>()
  for changed in found.filter(finding => could_be_old_leak(finding, master)) {
    for stretch in stretches.of(was_paid[changed.store.start..changed.store.end]) {
      if stretch.value and stretch.span.size() >= min_match {
        span = stretch.span.shift(changed.store.start)
        exposed.push(Finding { kind: :exposed, master: none, store: span, is_outdated: true })
      }
    }
  }

  exposed
}
