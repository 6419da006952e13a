// Sorts an audit's findings into those that have been accepted and those that are still open.
import ./audit { Audit }
import ./book { Book }
import ./entries { Change, Entry, Line }
import ./equivalents { Equivalents }
import ./findings { Finding }
import ./span { Span }

const before_size = 30

// An `always` is offered if it would accept this many open findings.
const min_for_always = 3

// Both lists of findings are in the report's order.
pub data Review { open: List<Finding>, accepted: List<Finding>, unused_lines: List<Int> }

fn wording(source: Book, span: Span, same: Equivalents) -> List<Char> {
  same.keys(source.letters[span.start..span.end])
}

fn change_of(finding: Finding, audit: Audit, same: Equivalents) -> Change {
  Change {
    master: if finding.master is some(span) { wording(audit.master, span, same) } else { [] },
    store: wording(audit.store, finding.store, same),
  }
}

fn text_before(source: Book, span: Span, same: Equivalents) -> List<Char> {
  same.keys(source.letters[..span.start].last_items(before_size))
}

// Returns the entry that names a finding at its place in the book, if it can be accepted.
fn once_entry(finding: Finding, audit: Audit, same: Equivalents) -> Entry? {
  before = match finding.kind {
    :exposed | :locked => return none
    :missing | :altered => {
      text_before(audit.master, finding.master else panic("it's about master text"), same)
    }
    :misplaced | :repeated | :added => text_before(audit.store, finding.store, same)
  }

  :once(finding.kind, before, change_of(finding, audit, same))
}

// Returns the `always` entry that would accept a finding, if there is one.
fn always_entry(finding: Finding, audit: Audit, same: Equivalents) -> Entry? {
  if finding.is_outdated or finding.kind is not :missing | :altered | :added { return none }
  :always(change_of(finding, audit, same))
}

// The numbers of the lines that can still accept a finding, with each entry's earliest last.
type Waiting { numbers: Map<Entry, List<Int>> }

fn Waiting.new(lines: [Line]) -> Waiting {
  var numbers = Map<Entry, List<Int>>()
  for line in reverse lines { numbers.get_or_insert(line.entry, []).push(line.number) }
  Waiting { numbers }
}

// Returns the line that accepts a finding, if any does. Only an `always` can accept another later.
fn Waiting.accept(edit self, finding: Finding, audit: Audit, same: Equivalents) -> Int? {
  if always_entry(finding, audit, same) is some(entry) and @numbers.get(entry) is some(numbers) {
    return numbers.last()
  }

  edit numbers = try @numbers.get(try once_entry(finding, audit, same))
  numbers.pop()
}

// A finding fits one entry of each form at most. So looking up each finding in turn gives the same
// answer as trying each entry in turn, and is much quicker.
pub fn of(audit: Audit, lines: [Line], same: Equivalents) -> Review {
  var waiting = Waiting(lines), used = Set<Int>()
  var open = List<Finding>(), accepted = List<Finding>()
  for finding in audit.findings {
    if waiting.accept(finding, audit, same) is some(number) {
      used.add(number)
      accepted.push(finding)
    } else {
      open.push(finding)
    }
  }

  unused_lines = lines.map(line => line.number).filter(number => not used.has(number))
  Review { open, accepted, unused_lines }
}

// Returns entries that would accept the open findings, in the books' own spelling.
pub fn entries_for(open: [Finding], audit: Audit, same: Equivalents) -> List<Entry> {
  shared = open.map(finding => always_entry(finding, audit, same))
  var counts = Map<Entry, Int>()
  for key in shared {
    if key is some(entry) { counts.increment(entry) }
  }

  as_written = Equivalents()
  var offered = List<Entry>(), seen = Set<Entry>()
  for at, finding in open {
    if shared[at] is some(key) and counts[key] >= min_for_always {
      if not seen.has(key) { offered.push(:always(change_of(finding, audit, as_written))) }
      seen.add(key)
    } else if once_entry(finding, audit, as_written) is some(entry) {
      offered.push(entry)
    }
  }

  offered
}
