// The report for other programs. It also has the whole ledger.
import json { Json }
import ./audit { Audit }
import ./book { Access, Book, Letter }
import ./excerpts
import ./findings { Finding, Kind }
import ./ledger { Status, Totals }
import ./review { Review }
import ./span { Span }

// Chapters count from 1 in the order of the file, whatever their titles say.
data Position { chapter: Int, line: Int, column: Int }

// `first` and `last` are both in the range.
data Range { first: Position, last: Position, characters: Int }

data FindingEntry {
  kind: Kind,
  outdated: Bool,
  master: Range?,
  master_text: Text?,
  store: Range?,
  store_text: Text?,
  store_after: Position?,  // the character that missing text should follow
}

data StoreChapter { chapter: Int, title: Text, access: Access, master: List<Range> }

data MasterChapter { chapter: Int, title: Text, access: Access, totals: Totals }

data LedgerEntry { status: Status, master: Range }

data Report {
  totals: Totals,
  notices_skipped: Int,
  findings: List<FindingEntry>,
  accepted: List<FindingEntry>?,
  unused_lines: List<Int>?,
  store_chapters: List<StoreChapter>,
  master_chapters: List<MasterChapter>,
  ledger: List<LedgerEntry>,
}

Report is Json

// There's a review only if an accepted file was given.
pub fn render(result: Audit, reviewed: Review? = none) -> Text {
  open = reviewed?.open else result.findings
  report = Report {
    totals: ledger.totals(result.statuses),
    notices_skipped: result.notice_count,
    findings: open.map(finding => finding_entry(result, finding)),
    accepted: reviewed?.accepted.map(finding => finding_entry(result, finding)),
    unused_lines: reviewed?.unused_lines,
    store_chapters: List.filled_by(result.store.chapters.size, at => store_chapter(result, at)),
    master_chapters: List.filled_by(result.master.chapters.size, at => master_chapter(result, at)),
    ledger: result.ledger.map(stretch => LedgerEntry {
      status: stretch.value,
      master: range_of(result.master, stretch.span),
    }),
  }

  json.encode(report) + "\n"
}

fn finding_entry(result: Audit, finding: Finding) -> FindingEntry {
  store: Span? = if finding.store.is_empty() { none } else { finding.store }
  FindingEntry {
    kind: finding.kind,
    outdated: finding.is_outdated,
    master: finding.master.map(span => range_of(result.master, span)),
    master_text: finding.master.map(span => excerpts.quote(result.master, span)),
    store: store.map(span => range_of(result.store, span)),
    store_text: store.map(span => excerpts.quote(result.store, span)),
    store_after: if store is none {
      result.store.letters.get(finding.store.start - 1).map(position_of)
    } else {
      none
    },
  }
}

fn store_chapter(result: Audit, index: Size) -> StoreChapter {
  chapter = result.store.chapters[index]
  master = result.sources[index].map(span => range_of(result.master, span))
  StoreChapter { chapter: index + 1, title: chapter.title, access: chapter.access, master }
}

fn master_chapter(result: Audit, index: Size) -> MasterChapter {
  chapter = result.master.chapters[index]
  totals = result.chapter_totals(index)
  MasterChapter { chapter: index + 1, title: chapter.title, access: chapter.access, totals }
}

fn range_of(source: Book, span: Span) -> Range {
  Range {
    first: position_of(source.letters[span.start]),
    last: position_of(source.letters[span.end - 1]),
    characters: span.size(),
  }
}

fn position_of(letter: Letter) -> Position {
  Position { chapter: Int(letter.chapter) + 1, line: letter.line, column: letter.column }
}
