// Checks whole generated stores, whose text has the coincidences that real prose does.
import random { Rng }
import ./book { Access }
import ./checking { audit_of, reported_size }
import ./drawing { Damage, Line, cut, damage, file_of, paragraph, repetitive, size_of, spliced }
import ./entries
import ./equivalents { Equivalents }
import ./findings { Finding }
import ./json_report
import ./ledger { Status }
import ./review
import ./samples { foreign, free, paid, story }
import ./span { Span }
import ./text_report

test "the report agrees with what was done to the store" (seed: u32, steps: [Damage?; 6]) {
  var rng = random.new(seed)
  master = List.filled_by(12, at => {
    Line { text: paragraph(edit rng), source: at, access: if at < 6 { :free } else { :paid } }
  })

  var store = copy master
  for step in steps {
    if step is some(kind) { damage(edit store, kind, edit rng) }
  }

  result = audit_of(file_of(master, 3), file_of(store, 4))

  is_kept = master.map(line => store.any(kept => kept.source == line.source))
  expect result.statuses == master.flat_map(line => {
    status: Status = if is_kept[line.source else 0] { :present } else { :missing }
    List.filled(line.text.char_count(), status)
  })

  copied = store.filter(line => line.source is not none)
  crossed = copied.filter(line => line.access != master[line.source else 0].access)
  expect reported_size(result, :exposed) == size_of(crossed.filter(line => line.access == :free))
  expect reported_size(result, :locked) == size_of(crossed.filter(line => line.access == :paid))
  expect reported_size(result, :added) == size_of(store) - size_of(copied)
  expect reported_size(result, :repeated)
    == size_of(copied) - size_of(master.filter(line => is_kept[line.source else 0]))
  expect reported_size(result, :altered) == 0
  if copied.is_sorted_by(line => line.source else 0) {
    expect reported_size(result, :misplaced) == 0
  }
}

test "moving chapter boundaries changes nothing but the paywall, even in a mangled store" (
  seed: u32,
) {
  var rng = random.new(seed)
  text = repetitive(rng.between(1, 400), edit rng)
  (master, store) = (cut(text, edit rng), spliced(text, edit rng))
  first = audit_of(master, cut(store, edit rng), known: "哈。啊他")
  second = audit_of(master, cut(store, edit rng), known: "哈。啊他")
  expect first.statuses == second.statuses
  expect first.findings.filter(finding => finding.kind is not :exposed | :locked)
    == second.findings.filter(finding => finding.kind is not :exposed | :locked)
}

test "a copy that's only divided differently loses nothing, however repetitive" (seed: u32) {
  var rng = random.new(seed)
  text = repetitive(rng.between(120, 400), edit rng)
  result = audit_of(cut(text, edit rng), cut(text, edit rng), known: "哈。")
  expect result.statuses == List.filled(text.size, Status.present)
  expect result.findings.all(finding => finding.kind is :exposed | :locked)
}

test "any mangled store can be reported" (seed: u32) {
  var rng = random.new(seed)
  text = repetitive(rng.between(1, 400), edit rng)
  (store, earlier) = (spliced(text, edit rng), spliced(text, edit rng))
  result = audit_of(cut(text, edit rng), cut(store, edit rng), earlier: [cut(earlier, edit rng)])
  expect reported_size(result, :missing) == result.statuses.count(status => status == :missing)
  expect text_report.render(result).starts_with("Master: ")
  expect json_report.render(result).starts_with(`{"totals":`)
}

// Wording that could be taken for part of an entry's syntax.
const awkward: List<Text> = [
  "[",
  "]",
  "][",
  "] [",
  "//",
  "always",
  "\u{0}",
  "\u{1b}",
  `\u{1b}`,
  `\`,
]

fn with_awkward_wording(text: [Char], edit rng: Rng) -> List<Char> {
  text.flat_map(char => {
    if rng.chance(0.03) { awkward[rng.below(awkward.size)].char_list() } else { [char] }
  })
}

test "the printed entries leave only paywall findings, however the store is divided" (seed: u32) {
  var rng = random.new(seed)
  prose_text = List.filled_by(5, _ => paragraph(edit rng)).join("").char_list()
  text = with_awkward_wording(
    if rng.chance(0.5) { prose_text } else { repetitive(300, edit rng) },
    edit rng,
  )
  store = with_awkward_wording(spliced(text, edit rng), edit rng)
  (master, earlier) = (cut(text, edit rng), cut(spliced(store + text, edit rng), edit rng))
  first = audit_of(master, cut(store, edit rng), known: "哈。啊他", earlier: [earlier])
  second = audit_of(master, cut(store, edit rng), known: "哈。啊他", earlier: [earlier])

  // Some entries were accepted last week, and the rest are appended now.
  same = Equivalents()
  kept =
    entries.render(review.entries_for(first.findings.filter(_ => rng.chance(0.3)), first, same))
  open = review.of(first, entries.parse(kept, same), same).open
  file = kept + entries.render(review.entries_for(open, first, same))
  expect review.of(second, entries.parse(file, same), same).open
    == second.findings.filter(finding => finding.kind is :exposed | :locked)
}

test "phrases from the master match nothing, if they're short or it has them twice" (seed: u32) {
  var rng = random.new(seed)
  stock = story(500, 500 + rng.between(30, 119))
  var store = ""
  for _ in 0..rng.between(1, 12) {
    start = rng.below(170)
    store.add(if rng.chance(0.3) { stock } else { story(start, start + rng.between(1, 29)) })
    store.add(foreign(rng.between(30, 40)))
  }

  result = audit_of(free(stock + story(0, 200)) + paid(stock + story(200, 300)), free(store))
  expect result.statuses.all(status => status == :missing)
  expect result.findings.map(finding => finding.kind) == [:missing, :added]
}

// Returns the text with a phrase put in, at its start or not far after it.
fn with_phrase(text: Str, phrase: Str, is_from_end: Bool, edit rng: Rng) -> Text {
  chars = text.char_list().map(char => "{char}")
  distance = min(rng.below([1, 8, 40][rng.below(3)]), chars.size)
  at = if is_from_end { chars.size - distance } else { distance }
  chars[..at].join("") + phrase + chars[at..].join("")
}

fn expect_announcement_to_be_added(seed: u32) {
  var rng = random.new(seed)
  var master = List.filled_by(5, at => {
    Line { text: paragraph(edit rng), source: at, access: if at < 2 { :free } else { :paid } }
  })

  // The chapters on either side of the announcement may have its phrases, and a long one recurs.
  (at, is_long) = (rng.between(0, master.size), rng.chance(0.2))
  sizes: List<Int> = if is_long { [rng.between(30, 100)] } else { [rng.between(4, 14), 12] }
  var announcement = foreign(rng.between(1, if rng.chance(0.5) { 8 } else { 60 }))
  for index, size in sizes {
    phrase = story(500 + 200 * index, 500 + 200 * index + size)
    announcement = with_phrase(announcement, phrase, rng.chance(0.5), edit rng)
    for near, edit line in master {
      if is_long or rng.chance(if at - 1 <= near <= at { 0.6 } else { 0.1 }) {
        line.text = with_phrase(line.text, phrase, is_from_end: near < at, edit rng)
      }
    }
  }

  var store = copy master
  store.insert(at, Line { text: announcement, source: none, access: Access.all[rng.below(2)] })
  added = Span(size_of(store[..at]), size_of(store[..at + 1]))
  expect audit_of(file_of(master, 1), file_of(store, 1)).findings
    == [Finding { kind: :added, master: none, store: added }]
}

test "an announcement is added and that's all, whatever stock phrases it has" (seed: u32) {
  expect_announcement_to_be_added(seed)
}

test "an announcement may open with two of the next chapter's phrases, a character apart" {
  expect_announcement_to_be_added(1207908252)
}

// Returns a passage with a few of its characters changed, dropped or added, none at either end.
fn revision_of(passage: Span, edit rng: Rng) -> Text {
  var text = "", at = passage.start
  for index in 0..rng.between(1, 3) {
    place = at + rng.between(9, 13) + rng.below(passage.size() / 3 - 12)
    if place + 12 > passage.end { break }
    (dropped, added) = [(1, 1), (2, 2), (3, 1), (0, 2), (2, 0)][rng.below(5)]
    own = 3000 + 10 * index
    text.add(story(at, place) + story(own, own + added))
    at = place + dropped
  }

  text + story(at, passage.end)
}

fn expect_twin_in_place_to_be_altered(seed: u32) {
  var rng = random.new(seed)
  passage = Span(500, 500 + rng.between(40, if rng.chance(0.2) { 900 } else { 200 }))
  (own, twin) = (story(passage.start, passage.end), revision_of(passage, edit rng))

  // Two chapters on each side have three paragraphs each. One has the passage, and one its twin.
  var plain = List.filled_by(12, at => {
    Line { text: paragraph(edit rng), source: at / 3, access: if at < 6 { :free } else { :paid } }
  })

  (here, step) = (rng.below(12), rng.between(1, 3))
  there = (here / 3 + step) % 4 * 3 + 1
  plain[here].text = own
  var master = copy plain
  master[there].text = twin

  // The store has the twin's wording in the passage's place. It lacks the twin's own chapter, and
  // perhaps others.
  is_kept = List.filled_by(4, at => at == here / 3 or (at != there / 3 and rng.chance(0.6)))
  var edited = copy plain
  edited[here].text = twin
  store = file_of(edited.filter(line => is_kept[line.source else 0]), 3)

  // The answer has to be the one for a master with other text in the twin's place.
  plain[there].text = foreign(twin.char_count())
  expect audit_of(file_of(master, 3), store).findings == audit_of(file_of(plain, 3), store).findings
}

test "an edited passage in its place is altered, even if the master has that wording elsewhere" (
  seed: u32,
) {
  expect_twin_in_place_to_be_altered(seed)
}
