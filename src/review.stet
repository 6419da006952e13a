// Sorts an audit's findings into those that have been accepted and those that are still open.
import ./audit { Audit }
import ./book { Book }
import ./entries { Change, Entry, Line }
import ./equivalents { Equivalents }
import ./findings { Finding }
import ./span { Span }

const before_size = 30

// An `always` is offered if it would accept this many open findings.
const min_for_always = 3

// Both lists of findings are in the report's order.
pub data Review { open: List<Finding>, accepted: List<Finding>, unused_lines: List<Int> }

// Whether these keys are all of a book's characters from `start` to `end`.
spec fn spells(keys: [Char], source: Book, start: Int, end: Int, same: Equivalents) -> Bool {
  0 <= start <= end <= source.letters.size and keys == same.keys(source.letters[start..end])
}

spec fn is_whole_wording(
  change: Change,
  finding: Finding,
  audit: Audit,
  same: Equivalents,
) -> Bool {
  spells(change.store, audit.store, finding.store.start, finding.store.end, same)
    and if finding.master is some(span) {
      spells(change.master, audit.master, span.start, span.end, same)
    } else {
      change.master.is_empty()
    }
}

spec fn comes_after(before: [Char], finding: Finding, audit: Audit, same: Equivalents) -> Bool {
  if finding.kind is :missing | :altered {
    finding.master is some(span)
      and spells(before, audit.master, max(span.start - 30, 0), span.start, same)
  } else {
    spells(before, audit.store, max(finding.store.start - 30, 0), finding.store.start, same)
  }
}

// Whether an entry may accept a finding.
spec fn fits(entry: Entry, finding: Finding, audit: Audit, same: Equivalents) -> Bool {
  match entry {
    :always(change) => finding.kind is :missing | :altered | :added
      and not finding.is_outdated
      and is_whole_wording(change, finding, audit, same)
    :once(kind, before, change) => kind == finding.kind
      and kind is not :exposed | :locked
      and comes_after(before, finding, audit, same)
      and is_whole_wording(change, finding, audit, same)
  }
}

fn wording(source: Book, span: Span, same: Equivalents) -> List<Char> {
  same.keys(source.letters[span.start..span.end])
}

fn change_of(finding: Finding, audit: Audit, same: Equivalents) -> Change {
  Change {
    master: if finding.master is some(span) { wording(audit.master, span, same) } else { [] },
    store: wording(audit.store, finding.store, same),
  }
}

fn text_before(source: Book, span: Span, same: Equivalents) -> List<Char> {
  same.keys(source.letters[..span.start].last_items(before_size))
}

// Returns the entry that names a finding at its place in the book, if it can be accepted.
fn once_entry(finding: Finding, audit: Audit, same: Equivalents) -> Entry? {
  claim every entry: Entry {
    (result == entry) == (entry is :once(..) and fits(entry, finding, audit, same))
  }

  before = match finding.kind {
    :exposed | :locked => return none
    :missing | :altered => {
      text_before(audit.master, finding.master else panic("it's about master text"), same)
    }
    :misplaced | :repeated | :added => text_before(audit.store, finding.store, same)
  }

  :once(finding.kind, before, change_of(finding, audit, same))
}

// Returns the `always` entry that would accept a finding, if there is one.
fn always_entry(finding: Finding, audit: Audit, same: Equivalents) -> Entry? {
  claim every entry: Entry {
    (result == entry) == (entry is :always(_) and fits(entry, finding, audit, same))
  }

  if finding.is_outdated or finding.kind is not :missing | :altered | :added { return none }
  :always(change_of(finding, audit, same))
}

// The numbers of the lines that can still accept a finding, with each entry's earliest last.
type Waiting { numbers: Map<Entry, List<Int>> }

spec fn Waiting.has(self, entry: Entry) -> Bool {
  @numbers.get(entry) is some(left) and left.size > 0
}

fn Waiting.new(lines: [Line]) -> Waiting {
  claim every entry: Entry { result.has(entry) == lines.any(line => line.entry == entry) }

  var numbers = Map<Entry, List<Int>>()
  for line in reverse lines { numbers.get_or_insert(line.entry, []).push(line.number) }
  Waiting { numbers }
}

// Returns the line that accepts a finding, if any does. Only an `always` can accept another later.
fn Waiting.accept(edit self, finding: Finding, audit: Audit, same: Equivalents) -> Int? {
  claim (result is not none)
    == any entry: Entry { (old self).has(entry) and fits(entry, finding, audit, same) }
  claim every entry: Entry {
    @has(entry) == (old self).has(entry)
      or (not @has(entry)
        and result is not none
        and entry is :once(..)
        and fits(entry, finding, audit, same))
  }

  if always_entry(finding, audit, same) is some(entry)
      and @numbers.get(entry)?.last() is some(number) {
    return number
  }

  edit numbers = try @numbers.get(try once_entry(finding, audit, same))
  numbers.pop()
}

// A finding fits one entry of each form at most. So looking up each finding in turn gives the same
// answer as trying each entry in turn, and is much quicker.
pub fn of(audit: Audit, lines: [Line], same: Equivalents) -> Review {
  // No finding is lost or made up.
  claim every finding: Finding {
    result.open.count_of(finding) + result.accepted.count_of(finding)
      == audit.findings.count_of(finding)
  }

  claim every finding in result.accepted {
    finding.kind is not :exposed | :locked
      and lines.any(line => fits(line.entry, finding, audit, same))
  }

  // An entry leaves a finding that it fits open only if it's for one finding, and another has gone.
  claim every finding in result.open, line in lines {
    if fits(line.entry, finding, audit, same) {
      line.entry is :once(..) and result.accepted.any(other => fits(line.entry, other, audit, same))
    }
  }

  var waiting = Waiting(lines), used = Set<Int>()
  var open = List<Finding>(), accepted = List<Finding>()
  for finding in audit.findings {
    invariant every entry: Entry {
      if waiting.has(entry) { lines.any(line => line.entry == entry) }
    }

    invariant every gone in accepted { lines.any(line => fits(line.entry, gone, audit, same)) }
    invariant every line in lines {
      waiting.has(line.entry)
        or (line.entry is :once(..) and accepted.any(gone => fits(line.entry, gone, audit, same)))
    }

    invariant every left in open, line in lines {
      if fits(line.entry, left, audit, same) { not waiting.has(line.entry) }
    }

    if waiting.accept(finding, audit, same) is some(number) {
      used.add(number)
      accepted.push(finding)
    } else {
      open.push(finding)
    }
  }

  unused_lines = lines.map(line => line.number).filter(number => not used.has(number))
  Review { open, accepted, unused_lines }
}

// Returns entries that would accept the open findings, in the books' own spelling.
pub fn entries_for(open: [Finding], audit: Audit, same: Equivalents) -> List<Entry> {
  shared = open.map(finding => always_entry(finding, audit, same))
  var counts = Map<Entry, Int>()
  for key in shared {
    if key is some(entry) { counts.increment(entry) }
  }

  as_written = Equivalents()
  var offered = List<Entry>(), seen = Set<Entry>()
  for at, finding in open {
    if shared[at] is some(key) and counts[key] >= min_for_always {
      if not seen.has(key) { offered.push(:always(change_of(finding, audit, as_written))) }
      seen.add(key)
    } else if once_entry(finding, audit, as_written) is some(entry) {
      offered.push(entry)
    }
  }

  offered
}
