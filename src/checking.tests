// Runs an audit for a test, and sums up its result.
import ./audit { Audit, Inputs }
import ./book
import ./equivalents
import ./findings { Finding, Kind }
import ./notices
import ./samples { free }

pub fn audit_of(
  master: Str,
  store: Str,
  equivalent: Str = "",
  known: Str = "",
  earlier: [Text] = [],
) -> Audit {
  same = equivalents.parse(equivalent)
  audit.run(Inputs {
    master: book.parse(master),
    store: book.parse(store),
    earlier: earlier.map(edition => book.parse(edition)),
    equivalents: same,
    notices: notices.parse(known, same),
  })
}

// Returns each finding as its kind, its range in the master and its range in the store.
pub fn brief(result: Audit) -> List<Text> {
  result.findings.map(finding => {
    master = if finding.master is some(span) { "{span.start}..{span.end}" } else { "-" }
    outdated = if finding.is_outdated { " outdated" } else { "" }
    "{finding.kind.name} {master} {finding.store.start}..{finding.store.end}{outdated}"
  })
}

pub fn compare(master: Str, store: Str) -> List<Text> { brief(audit_of(free(master), free(store))) }

pub fn reported_size(result: Audit, kind: Kind) -> Int {
  result.findings.filter(finding => finding.kind == kind).sum(finding => finding.size())
}

pub fn paywall_findings(result: Audit) -> List<Finding> {
  result.findings.filter(finding => finding.kind is :exposed | :locked)
}

// Returns the store's text, without any that's in findings of these kinds.
pub fn store_without(result: Audit, kinds: [Kind]) -> List<Char> {
  cuts = result.findings.filter(finding => kinds.has(finding.kind))
  List
    .filled_by(result.store.letters.size, at => at)
    .filter(at => not cuts.any(cut => cut.store.has(at)))
    .map(at => result.store.letters[at].char)
}

// What has to hold of any store that has no part of the master twice.
pub fn expect_nothing_twice(result: Audit) {
  expect result.findings.filter(finding => finding.kind == :repeated) == []

  mapped = result.sources.flat_map(spans => spans)
  for at, status in result.statuses {
    count = mapped.count(span => span.has(at))
    expect count == 1 or (count == 0 and status == :missing)
  }
}
