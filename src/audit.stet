// Checks one store's export against the master.
import ./align
import ./book { Book }
import ./chapter_map
import ./editions { Edition }
import ./equivalents { Equivalents }
import ./findings { Finding }
import ./gaps
import ./leaks
import ./ledger { Status, Totals }
import ./notices { Notices }
import ./order
import ./passages
import ./runs { Texts }
import ./span { Span }
import ./stretches { Stretch }

pub data Inputs {
  master: Book,
  store: Book,
  earlier: List<Book>,
  equivalents: Equivalents,
  notices: Notices,
}

pub data Audit {
  master: Book,
  store: Book,  // without its notices
  notice_count: Size,
  statuses: List<Status>,
  ledger: List<Stretch<Status>>,
  findings: List<Finding>,
  sources: List<List<Span>>,  // for each store chapter, its stretches of the master
}

pub fn Audit.chapter_totals(self, master_chapter: Size) -> Totals {
  span = @master.chapter_span(master_chapter)
  ledger.totals(@statuses[span.start..span.end])
}

// Takes the store's notices out of it, and returns how many there were.
fn Inputs.skip_notices(edit self, master_keys: [Char]) -> Size {
  store_keys = @equivalents.keys(@store.letters)
  inserted = @notices.inserted(Texts { master: master_keys, store: store_keys }, @master.breaks())
  @store.remove(inserted)
  inserted.size
}

fn Inputs.compare_with_earlier(self, store_keys: [Char], edit found: List<Finding>) {
  earlier = @earlier.map(edition => Edition(edition, store_keys, @equivalents))
  for edit finding in found {
    finding.is_outdated = earlier.any(edition => edition.explains(finding))
  }

  found.append(editions.exposed_revisions(earlier, @store.access(), found))
}

pub fn run(take inputs: Inputs) -> Audit {
  master_keys = inputs.equivalents.keys(inputs.master.letters)
  notice_count = inputs.skip_notices(master_keys)
  store_keys = inputs.equivalents.keys(inputs.store.letters)
  (texts, breaks) = (Texts { master: master_keys, store: store_keys }, inputs.master.breaks())
  links = align.align(texts, breaks)
  matched = passages.of(master_keys.size, links)
  sources = chapter_map.of(inputs.store, matched)
  statuses = ledger.statuses(master_keys.size, links)
  accounts = stretches.of(statuses)

  pairs = gaps.unchanged(texts, links)
  var found = leaks.find(texts, breaks, inputs.master.access(), inputs.store.access(), pairs)
  found.append(findings.missing(accounts, links))
  found.append(findings.altered(links))
  found.append(findings.added(store_keys.size, links))
  found.append(order.check(master_keys.size, matched))
  inputs.compare_with_earlier(store_keys, edit found)
  found.sort_by(finding => (Int(finding.kind), finding.store.start))

  Inputs { master, store, .. } = take inputs
  Audit { master, store, notice_count, statuses, ledger: accounts, findings: found, sources }
}
