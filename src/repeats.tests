// Text that the store has more than once, and the master only once.
import random { Rng }
import ./checking { audit_of, brief, compare, store_without }
import ./drawing { Line, file_of, file_of_chapters }
import ./ledger { Status }
import ./samples {
  answer, coins, dawn, face, ferry, foreign, free, letter, monk, question, snow, stock_line, story,
}
import ./span { Span }

test "an overlap, a second copy and a preview are all repeats" {
  expect compare(story(0, 300), story(0, 100) + story(60, 300)) == ["repeated 60..100 100..140"]
  expect compare(story(0, 100), story(0, 100) + story(0, 100)) == ["repeated 0..100 100..200"]
  expect compare(story(0, 300), story(200, 250) + story(0, 300)) == ["repeated 200..250 0..50"]
}

test "a repeat doesn't make the text before it misplaced" {
  store = story(0, 200) + story(240, 280) + story(20, 180) + story(280, 400)
  expect compare(story(0, 400), store) == ["missing 200..240 200..200", "repeated 20..180 240..400"]
}

test "altered wording is reported even if another copy is right" {
  store = story(0, 100) + "改" + story(101, 200) + story(60, 140)
  result = audit_of(free(story(0, 200)), free(store))
  expect brief(result) == ["repeated 60..140 200..280", "altered 100..101 100..101"]
  expect result.statuses[100] == :present
}

test "a real repeat is found however short it is, or however it's edited" {
  expect compare(story(0, 200), story(97, 200) + story(0, 100))
    == ["misplaced 0..97 103..200", "repeated 97..100 200..203"]
  expect compare(story(0, 200), story(92, 200) + story(0, 100) + foreign(5))
    == ["misplaced 0..92 108..200", "repeated 92..100 200..208", "added - 208..213"]
  expect compare(story(0, 200), story(0, 200) + story(50, 90) + "改" + story(91, 95) + foreign(5))
    == ["repeated 50..95 200..245", "altered 90..91 240..241", "added - 245..250"]
}

test "a stock line is only a repeat if the store has it once more than the master" {
  master = snow + stock_line + question + ferry + stock_line + monk
  expect compare(master, snow + stock_line + question + stock_line + ferry + monk)
    == ["missing 97..111 111..111", "added - 61..75"]

  // This reads as a copy of two lines that has dropped the second.
  expect compare(master, snow + stock_line + question + stock_line + ferry + stock_line + monk)
    == ["repeated 32..61 61..75"]
}

test "missing text belongs after the real copy of what comes before it, and not a preview" {
  expect compare(story(0, 600), story(250, 300) + story(0, 300) + story(400, 600))
    == ["missing 300..400 350..350", "repeated 250..300 0..50"]
}

test "putting back what's missing and taking out the repeats gives the master" (seed: u32) {
  var rng = random.new(seed)

  // A quotation leaves out at least 30 characters of its paragraph. With fewer, those could be
  // misplaced, as a short dropped line is.
  master = List.filled_by(12, at => {
    Line { text: story(100 * at, 100 * at + rng.between(65, 99)), source: at, access: :free }
  })

  // Of each three paragraphs, the last may be lost, and one of the others may be quoted anywhere.
  var store = master.filter(line => (line.source else 0) % 3 != 2 or rng.chance(0.5))
  for first in 0..master.size by 3 {
    if rng.chance(0.5) { continue }
    text = master[first + rng.below(2)].text.char_list()
    excerpt = if rng.chance(0.5) { text.first_items(35) } else { text.last_items(35) }
    line = Line { text: excerpt.map(char => "{char}").join(""), source: none, access: :free }
    store.insert(rng.between(0, store.size), line)
  }

  result = audit_of(file_of(master, 3), file_of(store, 4))
  var mended = copy result.store.letters
  for finding in reverse result.findings.sorted_by(
    finding => (finding.store.start, finding.store.end)
  ) {
    span = finding.master else panic("nothing was added")
    lost = if finding.kind == :missing { span } else { Span(0, 0) }
    mended = mended[..finding.store.start]
      + result.master.letters[lost.start..lost.end]
      + mended[finding.store.end..]
  }

  expect mended.map(kept => "{kept.char}").join("") == master.map(line => line.text).join("")
}

test "swapped short lines and a real repeat are both found" {
  result = audit_of(
    free(snow + question + answer + ferry + monk),
    free(snow + answer + question + ferry + monk) + free(monk),
  )
  expect brief(result) == ["misplaced 47..61 32..46", "repeated 97..134 134..171"]
  expect result.sources
    == [[Span(0, 32), Span(47, 61), Span(32, 47), Span(61, 134)], [Span(97, 134)]]
}

test "swapped short lines don't change which copy is the repeat" {
  master = story(0, 300)
  swapped = story(0, 100) + story(115, 129) + story(100, 115) + story(129, 300)
  expect compare(master, swapped + story(80, 150))
    == ["misplaced 115..129 100..114", "repeated 80..150 300..370"]
  expect compare(master, story(0, 100) + swapped)
    == ["misplaced 115..129 200..214", "repeated 0..100 100..200"]
  expect compare(story(0, 220), swapped.trim_suffix(story(150, 300)) + story(100, 220))
    == ["misplaced 115..129 100..114", "repeated 100..150 150..200"]
}

test "a second copy with swapped short lines is counted and mapped once" {
  swapped = story(0, 100) + story(115, 129) + story(100, 115) + story(129, 200)
  result = audit_of(free(story(0, 200)), free(story(0, 200)) + free(swapped))
  expect brief(result) == [
    "repeated 0..100 200..300",
    "repeated 115..129 300..314",
    "repeated 100..115 314..329",
    "repeated 129..200 329..400",
  ]
  expect result.sources[1] == [Span(0, 100), Span(115, 129), Span(100, 115), Span(129, 200)]
}

test "a repeat is one finding if it has dropped a short line, but not if the kept copy has" {
  (master, short) = (story(0, 300), story(100, 140) + story(150, 200))
  expect compare(master, master + short) == ["repeated 100..200 300..390"]
  expect compare(master, story(0, 100) + short + story(200, 300) + story(100, 200))
    == ["misplaced 140..150 330..340", "repeated 100..140 290..330", "repeated 150..200 340..390"]
  expect compare(master, story(0, 200) + story(100, 190) + story(200, 300))
    == ["repeated 100..200 200..290"]
}

const first_chapter = snow + letter + question + ferry + monk + coins

test "a repeat is split around a line that the kept copy dropped" {
  result = audit_of(
    free(first_chapter),
    free(snow + letter + ferry + monk + coins) + free(letter + question + ferry),
  )
  expect brief(result)
    == ["misplaced 73..88 221..236", "repeated 32..73 180..221", "repeated 88..124 236..272"]
  expect result.statuses == List.filled(195, Status.present)
  expect result.sources == [[Span(0, 195)], [Span(32, 124)]]
}

test "a recap is split around a line that the chapter before it dropped" {
  result = audit_of(
    free(first_chapter),
    free(snow + letter + ferry) + free(letter + question + ferry + monk + coins),
  )
  expect brief(result)
    == ["misplaced 73..88 150..165", "repeated 32..73 109..150", "repeated 88..124 165..201"]
  expect result.sources == [[Span(0, 124)], [Span(32, 195)]]
}

test "a repeat that has itself dropped a line is one finding, even if no copy has that line" {
  master = free(first_chapter)
  expect brief(audit_of(master, master + free(letter + ferry))) == ["repeated 32..124 195..272"]
  expect brief(audit_of(master, master.replace(question, "") + free(letter + ferry)))
    == ["missing 73..88 73..73", "repeated 32..124 180..257"]
}

// Returns the findings for a store that drops 100..120 of the story, and then ends with `again`.
fn after_dropping(again: Str) -> List<Text> {
  compare(story(0, 300), story(0, 100) + story(120, 300) + again)
}

test "the only copy of a line is one misplaced passage, however it's edited" {
  expect after_dropping(story(60, 110) + "改" + story(111, 160)) == [
    "misplaced 100..120 320..340",
    "repeated 60..100 280..320",
    "repeated 120..160 340..380",
    "altered 110..111 330..331",
  ]
  expect after_dropping(story(60, 110) + story(111, 160)) == [
    "missing 110..111 330..330",
    "misplaced 100..120 320..339",
    "repeated 60..100 280..320",
    "repeated 120..160 339..379",
  ]
  expect after_dropping(story(60, 100) + "注" + story(100, 110) + "注" + story(110, 160)) == [
    "misplaced 100..120 321..342",
    "repeated 60..100 280..320",
    "repeated 120..160 342..382",
    "added - 320..321",
    "added - 331..332",
  ]
}

test "a repeat keeps what it has of a dropped line, and another keeps the rest" {
  half = story(60, 110) + story(120, 160)
  expect after_dropping(half) == [
    "missing 110..120 330..330",
    "misplaced 100..110 320..330",
    "repeated 60..100 280..320",
    "repeated 120..160 330..370",
  ]
  expect after_dropping(half + story(70, 150)) == [
    "misplaced 100..110 320..330",
    "misplaced 110..120 410..420",
    "repeated 60..100 280..320",
    "repeated 120..160 330..370",
    "repeated 70..110 370..410",
    "repeated 120..150 420..450",
  ]
}

test "altered wording is kept whole, if any of it has no other copy" {
  store = story(0, 100) + story(103, 300) + story(60, 98) + "**" + story(105, 160)
  expect compare(story(0, 300), store) == [
    "misplaced 98..105 335..337",
    "repeated 60..98 297..335",
    "repeated 105..160 337..392",
    "altered 98..105 335..337",
  ]
}

test "a dropped line of speech is missing whole, though its chapter is posted twice" {
  reply = "“要过。我等的人就在南岸，再迟一天，只怕就见不着了。”\n"
  (master, posted) = (free(ferry + question + reply + face), free(ferry + reply + face))
  expect brief(
    audit_of(free(snow) + master + free(dawn), free(snow) + posted + posted + free(dawn))
  ) == ["missing 68..83 68..68", "repeated 32..142 127..222"]
}

test "a repeat keeps a very short first or last line, beyond one that it dropped" {
  (short, rest) = ("“嗯。”\n", answer + ferry + face)
  (whole, posted) =
    each((short + question + rest, short + rest), (rest + question + short, rest + short))
  result = audit_of(
    free(snow) + free(whole) + free(dawn),
    free(snow) + free(posted) + free(dawn) + free(posted),
  )
  expect result.findings.map(finding => (finding.kind, finding.store.size()))
    == [(:missing, 0), (:repeated, 86)]
  expect result.findings[0].size() == 15
}

test "deleting the repeats leaves one copy of each line, whichever copies dropped it" (seed: u32) {
  var rng = random.new(seed)

  // Long paragraphs take turns with lines of any size.
  master = List.filled_by(13, at => {
    size = if at % 2 == 0 { rng.between(30, 70) } else { rng.between(1, 35) }
    Line { text: story(100 * at, 100 * at + size), source: at, access: :free }
  })

  // The store has the book and some excerpts, any of which may drop any of the lines.
  var store = List<Line>()
  for round in 0..rng.between(2, 4) {
    first = if round == 0 { 0 } else { 2 * rng.below(6) }
    last = if round == 0 { 12 } else { 2 * rng.between(first / 2 + 1, 6) }
    lines = master[first..last + 1].filter(line => (line.source else 0) % 2 == 0 or rng.chance(0.6))
    at = rng.between(0, store.size)
    is_anchored = [at - 1, at].all(near => (store.get(near)?.source else 0) % 2 == 0)
    cut = if is_anchored { at } else { store.size }
    store = store[..cut] + lines + store[cut..]
  }

  result = audit_of(file_of(master, 3), file_of(store, 4))
  had = master.filter(line => store.has(line)).flat_map(line => line.text.char_list())
  expect store_without(result, [:repeated]).sorted() == had
  expect store_without(result, [:repeated, :misplaced]).is_sorted()
}

// Returns a line of speech that only shares its quotation marks and its stop with others.
fn speech(index: Int, edit rng: Rng) -> Text {
  "“{story(1000 + 30 * index, 1000 + 30 * index + rng.between(1, 26))}{["。", "？"][rng.below(2)]}”"
}

fn expect_second_posting_to_be_one_repeat(seed: u32) {
  var rng = random.new(seed)

  // Each chapter has a paragraph among its speech, so that it's always matched.
  chapters = List.filled_by(4, at => {
    var lines = List.filled_by(rng.between(2, 4), line => speech(4 * at + line, edit rng))
    lines.insert(rng.between(0, lines.size), story(100 * at, 100 * at + rng.between(30, 70)))
    lines
  })

  at = rng.below(chapters.size)
  var once = copy chapters
  spoken = once[at].filter(line => line.starts_with("“"))
  dropped = spoken[rng.below(spoken.size)]
  once[at].retain(line => line != dropped)
  var twice = copy once
  twice.insert(rng.between(at + 1, twice.size), once[at])

  result = audit_of(file_of_chapters(chapters), file_of_chapters(twice))
  start = chapters.flat_map(lines => lines).join("").cut_text(dropped).0.char_count()
  expect result.findings.map(finding => finding.kind) == [:missing, :repeated]
  expect result.findings[0].master == Span(start, start + dropped.char_count())
  expect store_without(result, [:repeated]) == once.flat_map(lines => lines).join("").char_list()
}

test "a chapter that drops a line of speech and is posted again is one repeat" (seed: u32) {
  expect_second_posting_to_be_one_repeat(seed)
}
