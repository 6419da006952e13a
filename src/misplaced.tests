// Passages and short lines that are out of order.
import random { Rng }
import ./checking { audit_of, brief, compare, expect_nothing_twice, reported_size }
import ./drawing { Line, damage, disorder, file_of, prose, size_of }
import ./samples { answer, ferry, free, monk, paid, question, snow, story }
import ./span { Span }

test "the shorter of two swapped passages is misplaced" {
  expect compare(story(0, 300), story(0, 100) + story(140, 200) + story(100, 140) + story(200, 300))
    == ["misplaced 100..140 160..200"]
}

test "a misplaced passage may be altered too, even at its edges" {
  moved = "改" + story(101, 139) + "改"
  expect compare(story(0, 300), story(0, 100) + story(140, 300) + moved)
    == ["misplaced 100..140 260..300", "altered 100..101 260..261", "altered 139..140 299..300"]
}

test "a passage that's moved from mid-sentence leaves nothing missing or repeated" {
  (moved, passed) = ("他的{story(100, 138)}", "他的{story(140, 198)}")
  expect compare(
    story(0, 100) + moved + passed + story(200, 300),
    story(0, 100) + passed + moved + story(200, 300),
  ) == ["misplaced 100..140 160..200"]
}

test "shuffling pieces that were cut anywhere loses and repeats nothing" (seed: u32) {
  var rng = random.new(seed)

  // Most characters are the same one, so most seams could be in several places.
  text =
    List.filled_by(800, n => if n % 5 == 0 or rng.chance(0.2) { story(n, n + 1) } else { "哈" })
  var pieces = List<Text>(), at = 0
  while at < text.size {
    end = if at > 600 { text.size } else { at + rng.between(60, 120) }
    pieces.push(text[at..end].join(""))
    at = end
  }

  rng.shuffle(edit pieces)
  result = audit_of(free(text.join("")), free(pieces.join("")))
  expect result.findings.filter(finding => finding.kind != :misplaced) == []
}

test "the shorter of two swapped short lines is misplaced" {
  (shorter, longer) = ("茶棚早就没有人了。\n", "北风卷着碎雪，一阵阵扑在她脸上！\n")
  result = audit_of(free(snow + shorter + longer + ferry), free(snow + longer + shorter + ferry))
  expect brief(result) == ["misplaced 32..41 48..57"]
  expect result.sources == [[Span(0, 32), Span(41, 57), Span(32, 41), Span(57, 93)]]
}

test "short lines are misplaced across a chapter boundary, and across the paywall" {
  divided =
    audit_of(free(snow + question + answer + ferry), free(snow + answer) + free(question + ferry))
  expect brief(divided) == ["misplaced 47..61 32..46"]
  expect divided.sources == [[Span(0, 32), Span(47, 61)], [Span(32, 47), Span(61, 97)]]

  crossed = audit_of(
    free(snow + question) + paid(answer + ferry),
    free(snow + answer) + paid(question + ferry),
  )
  expect brief(crossed)
    == ["exposed 47..61 32..46", "locked 32..47 46..61", "misplaced 47..61 32..46"]
  expect crossed.sources == divided.sources
}

test "a short line that was moved past two others is misplaced" {
  store = story(0, 50) + story(60, 72) + story(72, 86) + story(50, 60) + story(86, 140)
  expect compare(story(0, 140), store) == ["misplaced 50..60 76..86"]
}

test "a short line that was moved and isn't matched is missing and added" {
  store = story(0, 50) + story(60, 150) + story(50, 60) + story(150, 200)
  result = audit_of(free(story(0, 200)), free(store))
  expect brief(result) == ["missing 50..60 50..50", "added - 140..150"]
  expect result.sources == [[Span(0, 200)]]
}

test "a moved line that opens like another isn't a repeat of its first character" {
  expect compare(snow + question + ferry + monk + answer, question + ferry + snow + answer + monk)
    == ["missing 120..134 134..134", "misplaced 0..32 51..83", "added - 83..97"]
  expect compare(snow + question + ferry, question + ferry + snow + "“求票”")
    == ["misplaced 0..32 51..83", "added - 83..87"]
}

test "a moved line that opens and closes like another isn't an altered copy of it" {
  teahouse = "茶棚早就没有人了。\n"
  expect compare(
    snow + teahouse + question + ferry + monk + answer,
    snow + question + teahouse + answer + ferry + monk,
  ) == ["missing 129..143 143..143", "misplaced 32..41 47..56", "added - 56..70"]
}

test "the shorter of any two short lines that changed places is the only finding" (seed: u32) {
  var rng = random.new(seed)
  (first, second) = (story(100, 100 + rng.between(8, 29)), story(200, 200 + rng.between(8, 29)))
  result = audit_of(
    free([story(0, 30), first, second, story(300, 330)].join("\n")),
    free([story(0, 30), second, first, story(300, 330)].join("\n")),
  )
  expect result.findings.map(finding => (finding.kind, finding.size()))
    == [(:misplaced, min(first.char_count(), second.char_count()))]
}

// Returns lines that have no character in common. All but the first and last are mostly short.
fn distinct_lines(count: Int, edit rng: Rng) -> List<Line> {
  List.filled_by(count, at => {
    is_long = at == 0 or at == count - 1 or rng.chance(0.2)
    size = if is_long { rng.between(45, 70) } else { rng.between(4, 29) }
    Line { text: story(100 * at, 100 * at + size), source: at, access: :free }
  })
}

// Tries every way to keep or drop each line, and returns the most text that can stay where it is.
fn most_in_place(lines: [Line], from: Int) -> Int {
  first = lines.first() else return 0
  source = first.source else panic("each line is from the master")
  without = most_in_place(lines[1..], from)
  if source < from { return without }
  max(without, first.text.char_count() + most_in_place(lines[1..], source))
}

test "short lines that were moved or lost are never repeats, and are mapped once" (seed: u32) {
  var rng = random.new(seed)
  master = distinct_lines(rng.between(4, 10), edit rng)
  var store = copy master
  disorder(edit store, edit rng)
  if rng.chance(0.3) { damage(edit store, :lose, edit rng) }

  result = audit_of(file_of(master, 3), file_of(store, rng.between(1, 10)))
  expect_nothing_twice(result)
  if result.statuses.all(status => status == :present) {
    expect reported_size(result, :misplaced) == size_of(store) - most_in_place(store, 0)
  }
}

const stock_lines: List<Text> = ["“嗯。”", "“你说什么？”", "众人面面相觑，谁也没有说话。"]

// Returns a line that's mostly short, and that shares some or all of its wording with others.
fn dialogue(edit rng: Rng) -> Text {
  if rng.chance(0.15) { return stock_lines[rng.below(stock_lines.size)] }
  prose(if rng.chance(0.25) { rng.between(30, 60) } else { rng.between(1, 20) }, edit rng)
}

test "lines that open and close alike are never repeats, however they're mishandled" (seed: u32) {
  var rng = random.new(seed)
  master = List.filled_by(30, at => Line { text: dialogue(edit rng), source: at, access: :free })
  var store = copy master
  for _ in 0..3 { disorder(edit store, edit rng) }
  for _ in 0..rng.below(3) { damage(edit store, :lose, edit rng) }
  for _ in 0..rng.below(3) {
    edit line = store[rng.below(store.size)]
    line.text = line.text.replace("。", ["", "！", "……"][rng.below(3)])
  }

  if rng.chance(0.5) {
    store.insert(rng.below(store.size), Line { text: "“求票。”", source: none, access: :free })
  }

  expect_nothing_twice(audit_of(file_of(master, 10), file_of(store, rng.between(1, 30))))
}
