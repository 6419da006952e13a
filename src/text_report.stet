// The report for people to read.
import printf
import ./audit { Audit }
import ./book { Book }
import ./excerpts
import ./findings { Finding, Kind }
import ./ledger { Totals }
import ./review { Review }
import ./span { Span }

// There's a review only if an accepted file was given.
pub fn render(result: Audit, reviewed: Review? = none) -> Text {
  open = reviewed?.open else result.findings
  var lines = summary(result, open)
  if reviewed is some(done) { lines.push(accepted_line(done)) }
  for finding in open { lines.append(describe(result, finding)) }
  lines.append(store_chapters(result))
  lines.append(master_chapters(result))

  // A store's text isn't trusted, and could hold escapes for the terminal.
  lines.map(line => printf.replace_control_chars(line) + "\n").join("")
}

fn summary(result: Audit, open: [Finding]) -> List<Text> {
  counts = Kind.all.filter_map(kind => {
    found = open.filter(finding => finding.kind == kind)
    if found.is_empty() { return none }
    outdated = found.count(finding => finding.is_outdated)
    note = if outdated == 0 { "" } else { " ({outdated.with_commas()} outdated)" }
    "{found.size.with_commas()} {kind.name}{note}"
  })

  [
    "Master: {size_of(result.master)}: {account(ledger.totals(result.statuses))}",
    "Store: {size_of(result.store)}, {result.notice_count.with_noun("notice")} skipped",
    if counts.is_empty() { "Findings: none" } else { "Findings: {counts.join(", ")}" },
  ]
}

fn accepted_line(reviewed: Review) -> Text {
  numbers = reviewed.unused_lines.map(number => "{number}")
  note = if numbers.is_empty() { "" } else { " (unused lines: {numbers.join(", ")})" }
  "Accepted: {reviewed.accepted.size.with_noun("finding")}{note}"
}

fn describe(result: Audit, finding: Finding) -> List<Text> {
  var lines: List<Text> = [
    "",
    "{finding.kind.name.upper_ascii()} {characters(finding.size())}: {finding.kind.meaning}",
  ]

  if finding.is_outdated {
    lines.push("  outdated: the store follows an earlier edition here")
  }

  if finding.master is some(span) { lines.append(cite("master", result.master, span)) }
  if not result.store.letters.is_empty() {
    lines.append(cite("store ", result.store, finding.store))
  }

  lines
}

fn cite(label: Str, source: Book, span: Span) -> List<Text> {
  ["  {label} {locate(source, span)}", "         {excerpts.in_context(source, span)}"]
}

fn store_chapters(result: Audit) -> List<Text> {
  var lines: List<Text> = ["", "Store chapters"]
  for chapter, sources in result.sources {
    lines.push("  {chapter_name(result.store, chapter)}")
    if sources.is_empty() { lines.push("    nothing from the master") }
    for span in sources {
      lines.push("    master {locate(result.master, span)}: {characters(span.size())}")
    }
  }

  lines
}

fn master_chapters(result: Audit) -> List<Text> {
  var lines: List<Text> = ["", "Master chapters"]
  for chapter in 0..result.master.chapters.size {
    totals = result.chapter_totals(chapter)
    lines.push("  {chapter_name(result.master, chapter)}: {account(totals)}")
  }

  lines
}

// Gives the line and column of a span's first and last characters, and the chapters they're in.
fn locate(source: Book, span: Span) -> Text {
  if span.end == 0 { return "at the start" }
  last = source.letters[span.end - 1]
  last_chapter = chapter_name(source, last.chapter)
  if span.is_empty() { return "after {last.line}:{last.column} in {last_chapter}" }

  first = source.letters[span.start]
  range = "{first.line}:{first.column}-{last.line}:{last.column}"
  if first.chapter == last.chapter { return "{range} in {last_chapter}" }
  "{range} from {chapter_name(source, first.chapter)} to {last_chapter}"
}

fn chapter_name(source: Book, index: Int) -> Text {
  chapter = source.chapters[index]
  title = if chapter.title.is_empty() { "" } else { " {chapter.title}" }
  "#{index + 1}{title} ({chapter.access.name})"
}

fn size_of(source: Book) -> Text {
  "{source.chapters.size.with_noun("chapter")}, {characters(source.letters.size)}"
}

fn account(totals: Totals) -> Text {
  "{totals.present.with_commas()} present, {totals.altered.with_commas()} altered, "
    + "{totals.missing.with_commas()} missing"
}

fn characters(count: Int) -> Text { count.with_noun("character") }
