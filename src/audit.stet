// Checks one store's export against the master.
import ./align
import ./book { Book }
import ./equivalents { Equivalents }
import ./findings { Finding }
import ./ledger { Status }
import ./order
import ./passages
import ./paywall
import ./runs { Texts }
import ./stretches { Stretch }

pub data Inputs { master: Book, store: Book, equivalents: Equivalents }

pub data Audit {
  master: Book,
  store: Book,
  statuses: List<Status>,
  ledger: List<Stretch<Status>>,
  findings: List<Finding>,
}

pub fn run(take inputs: Inputs) -> Audit {
  Inputs { master, store, equivalents } = take inputs
  (master_keys, store_keys) = (equivalents.keys(master.letters), equivalents.keys(store.letters))
  links = align.align(Texts { master: master_keys, store: store_keys }, master.breaks())
  statuses = ledger.statuses(master_keys.size, links)
  accounts = stretches.of(statuses)

  var found = findings.missing(accounts, links)
  found.append(findings.altered(links))
  found.append(findings.added(store_keys.size, links))
  found.append(order.check(master_keys.size, passages.of(links)))
  for crossing in paywall.crossings(master.access(), store.access(), links) {
    found.push(crossing.finding())
  }

  found.sort_by(finding => (Int(finding.kind), finding.store.start))
  Audit { master, store, statuses, ledger: accounts, findings: found }
}
