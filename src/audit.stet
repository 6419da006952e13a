// Checks one store's export against the master.
import ./align
import ./book { Book }
import ./chapter_map
import ./equivalents { Equivalents }
import ./findings { Finding }
import ./ledger { Status }
import ./notices { Notices }
import ./order
import ./passages
import ./paywall
import ./runs { Texts }
import ./span { Span }
import ./stretches { Stretch }

pub data Inputs { master: Book, store: Book, equivalents: Equivalents, notices: Notices }

pub data Audit {
  master: Book,
  store: Book,  // without its notices
  notice_count: Size,
  statuses: List<Status>,
  ledger: List<Stretch<Status>>,
  findings: List<Finding>,
  sources: List<List<Span>>,  // for each store chapter, its stretches of the master
}

pub fn run(take inputs: Inputs) -> Audit {
  master = take inputs.master
  var store = take inputs.store
  (master_keys, breaks) = (inputs.equivalents.keys(master.letters), master.breaks())
  exported_keys = inputs.equivalents.keys(store.letters)
  skipped = inputs.notices.inserted(Texts { master: master_keys, store: exported_keys }, breaks)
  store.remove(skipped)

  store_keys = inputs.equivalents.keys(store.letters)
  links = align.align(Texts { master: master_keys, store: store_keys }, breaks)
  matched = passages.of(links)
  sources = chapter_map.of(store, matched)
  statuses = ledger.statuses(master_keys.size, links)
  accounts = stretches.of(statuses)

  var found = findings.missing(accounts, links)
  found.append(findings.altered(links))
  found.append(findings.added(store_keys.size, links))
  found.append(order.check(master_keys.size, matched))
  for crossing in paywall.crossings(master.access(), store.access(), links) {
    found.push(crossing.finding())
  }

  found.sort_by(finding => (Int(finding.kind), finding.store.start))
  Audit {
    master,
    store,
    notice_count: skipped.size,
    statuses,
    ledger: accounts,
    findings: found,
    sources,
  }
}
