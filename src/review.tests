import random { Rng }
import ./findings { Kind }
import ./samples { foreign, free, story }

// Accepting only looks at the books and the findings, so these tests make the findings up.
fn audit_with(master: Str, store: Str, found: [Finding]) -> Audit {
  Audit {
    master: book.parse(free(master)),
    store: book.parse(free(store)),
    notice_count: 0,
    links: [],
    statuses: [],
    ledger: [],
    findings: found,
    sources: [],
  }
}

fn review_of(audit: Audit, file: Str, same: Equivalents = Equivalents()) -> Review {
  of(audit, entries.parse(file, same), same)
}

test "an entry needs exactly the 30 characters before its finding, and all of its wording" {
  lost = Finding { kind: :missing, master: Span(40, 140), store: Span(0, 0) }
  audit = audit_with(story(0, 200), foreign(50), [lost])
  lines = [(9, 140), (11, 140), (10, 139), (10, 141), (10, 140)].map(((start, end)) => {
    "missing [{story(start, 40)}] [{story(40, end)}] []"
  })

  expect review_of(audit, lines.join("\n"))
    == Review { open: [], accepted: [lost], unused_lines: [1, 2, 3, 4] }
}

test "an always entry can't accept a paywall finding or a passage by its wording" {
  kind = each(Kind.exposed, Kind.locked, Kind.misplaced, Kind.repeated)
  audit = audit_with("雪", "雪", [Finding { kind, master: Span(0, 1), store: Span(0, 1) }])
  expect review_of(audit, "always [雪] [雪]")
    == Review { open: audit.findings, accepted: [], unused_lines: [1] }
}

// The drawn books are nearly all these two characters, so many findings are alike.
const same_table = "剑 劍"

fn drawn_text(edit rng: Rng) -> Text {
  List.filled_by(50, _ => if rng.chance(0.03) { "雪" } else { ["剑", "劍"][rng.below(2)] }).join("")
}

fn drawn_span(edit rng: Rng) -> Span {
  start = [0, 1, 29, 30, 31, 45][rng.below(6)]
  Span(start, start + 1 + rng.below(2))
}

fn drawn_audit(edit rng: Rng) -> Audit {
  found = List.filled_by(rng.below(30), _ => {
    kind = Kind.all[rng.below(Kind.all.size)]
    (master, store) = (drawn_span(edit rng), drawn_span(edit rng))
    Finding {
      kind,
      master: if kind == :added { none } else { master },
      store: if kind == :missing { Span(store.start, store.start) } else { store },
      is_outdated: rng.chance(0.2),
    }
  })

  audit_with(drawn_text(edit rng), drawn_text(edit rng), found)
}

fn field(source: Book, start: Int, end: Int) -> Text {
  "[{source.letters[max(start, 0)..end].map(letter => "{letter.char}").join("")}]"
}

// Returns a finding's line of one form or the other, by the ticket's words.
fn model_line(finding: Finding, audit: Audit, is_always: Bool) -> Text {
  (master, store) = (finding.master else Span(0, 0), finding.store)
  wordings =
    "{field(audit.master, master.start, master.end)} {field(audit.store, store.start, store.end)}"
  if is_always { return "always {wordings}" }
  before = if finding.kind is :missing | :altered {
    field(audit.master, master.start - 30, master.start)
  } else {
    field(audit.store, store.start - 30, store.start)
  }

  "{finding.kind.name} {before} {wordings}"
}

fn model_fits(line: Str, finding: Finding, audit: Audit) -> Bool {
  is_always = line.starts_with("always")
  if is_always and (finding.is_outdated or finding.kind is not :missing | :altered | :added) {
    return false
  }

  line.replace("劍", "剑") == model_line(finding, audit, is_always).replace("劍", "剑")
}

// Tries each entry in turn against every finding.
fn model_review(audit: Audit, lines: [Text]) -> Review {
  var is_open = List.filled(audit.findings.size, true), is_used = List.filled(lines.size, false)
  for is_always in [true, false] {
    for index, line in lines {
      if line.starts_with("always") != is_always { continue }
      for at, finding in audit.findings {
        if is_open[at] and (is_always or not is_used[index]) and model_fits(line, finding, audit) {
          is_open[at] = false
          is_used[index] = true
        }
      }
    }
  }

  places = List.filled_by(is_open.size, at => at)
  Review {
    open: places.filter(at => is_open[at]).map(at => audit.findings[at]),
    accepted: places.filter(at => not is_open[at]).map(at => audit.findings[at]),
    unused_lines: List
      .filled_by(lines.size, at => at + 1)
      .filter(number => not is_used[number - 1]),
  }
}

// Returns lines for some of the audit's findings, some twice, and for some of another audit's.
fn drawn_lines(audit: Audit, edit rng: Rng) -> List<Text> {
  var lines = List<Text>()
  for source in [audit, audit, drawn_audit(edit rng)] {
    for finding in source.findings {
      if rng.chance(0.03) { lines.push(model_line(finding, source, true)) }
      if rng.chance(0.3) and finding.kind is not :exposed | :locked {
        lines.push(model_line(finding, source, false))
      }
    }
  }

  rng.shuffle(edit lines)
  lines
}

test "the review is what trying each entry in turn would give" (seed: u32) {
  var rng = random.new(seed)
  audit = drawn_audit(edit rng)
  lines = drawn_lines(audit, edit rng)
  expect review_of(audit, lines.join("\n"), equivalents.parse(same_table))
    == model_review(audit, lines)
}

fn printed(audit: Audit, file: Str, same: Equivalents) -> Text {
  entries.render(entries_for(review_of(audit, file, same).open, audit, same))
}

// Compares each open finding with all the others.
fn model_entries(open: [Finding], audit: Audit) -> Text {
  var text = ""
  for at, finding in open {
    if finding.kind is :exposed | :locked { continue }
    line = model_line(finding, audit, true)
    if not model_fits(line, finding, audit)
        or open.count(other => model_fits(line, other, audit)) < 3 {
      text.add("{model_line(finding, audit, false)}\n")
    } else if not open[..at].any(earlier => model_fits(line, earlier, audit)) {
      text.add("{line}\n")
    }
  }

  text
}

test "the printed entries are the model's, and leave only the paywall findings" (seed: u32) {
  var rng = random.new(seed)
  (audit, same) = (drawn_audit(edit rng), equivalents.parse(same_table))
  lines = if rng.chance(0.5) { drawn_lines(audit, edit rng) } else { [] }
  file = lines.map(line => "{line}\n").join("")
  added = printed(audit, file, same)
  expect added == model_entries(model_review(audit, lines).open, audit)
  expect review_of(audit, file + added, same).open
    == audit.findings.filter(finding => finding.kind is :exposed | :locked)
}
