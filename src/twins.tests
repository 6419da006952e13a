// Passages that the master has more than once, on one side of the paywall or on both.
import random { Rng }
import ./book { Access }
import ./checking {
  audit_of, brief, compare, expect_nothing_twice, paywall_findings, reported_size,
}
import ./drawing {
  Line, damage, disorder, file_of, paragraph, prose, shuffled_on_each_side, size_of,
}
import ./findings { Finding, Kind }
import ./samples { coins, face, free, monk, paid, story, tower }

// Returns two poems, with 100 other characters on each side of each.
fn with_poems(first: Str, second: Str) -> Text {
  story(0, 100) + first + story(100, 200) + second + story(200, 300)
}

test "a passage that the master has twice isn't a repeat if the store moves one of them" {
  poem = story(500, 650)
  master = with_poems(poem, poem)
  expect compare(master, story(0, 30) + poem + with_poems(poem, "").trim_prefix(story(0, 30)))
    == ["misplaced 350..500 30..180"]
  expect compare(master, story(0, 170) + poem + story(170, 200) + poem + story(200, 300))
    == ["misplaced 250..320 100..170"]

  // Here both copies have some of the text around the first.
  expect compare(master, story(0, 100) + poem + story(200, 300) + poem + story(100, 200))
    == ["misplaced 500..600 250..350", "misplaced 250..350 500..600"]
}

test "a passage that the master has twice is a repeat if the store has it three times" {
  poem = story(500, 650)
  expect compare(with_poems(poem, poem), with_poems(poem, poem) + poem)
    == ["repeated 100..250 600..750"]
}

test "twins that differ a little are told apart, even if one is in the other's place" {
  first = story(500, 750)
  second =
    first.replace(story(540, 541), "").replace(story(600, 601), "").replace(story(700, 701), "")
  expect compare(with_poems(first, second), with_poems(second, "") + first)
    == ["misplaced 350..450 347..447", "misplaced 100..350 547..797"]
}

test "a real repeat isn't split around wording that a lost chapter also has" {
  chapter = story(0, 100) + story(500, 650) + story(100, 200)
  expect compare(chapter + story(200, 250) + story(500, 650), chapter + chapter)
    == ["missing 350..550 350..350", "repeated 0..350 350..700"]
}

// Returns paragraphs in any order, of which the master has one twice and another three times.
fn with_twins(min_size: Int, edit rng: Rng) -> List<Line> {
  first = prose(rng.between(min_size, 200), edit rng)
  second = prose(rng.between(min_size, 200), edit rng)
  var texts = [first, first, second, second, second] + List.filled_by(6, _ => paragraph(edit rng))
  rng.shuffle(edit texts)
  texts.map(text => Line { text, source: none, access: :free })
}

fn expect_only_misplaced_twins(seed: u32) {
  var rng = random.new(seed)
  master = with_twins(120, edit rng)
  var store = copy master
  rng.shuffle(edit store)

  result = audit_of(file_of(master, 3), file_of(store, 4))
  expect result.findings.filter(finding => finding.kind != :misplaced) == []
  expect_nothing_twice(result)
}

test "long twins are only misplaced, however they're shuffled" (seed: u32) {
  expect_only_misplaced_twins(seed)
}

test "two spare copies in a row are parted where their paragraphs end" {
  expect_only_misplaced_twins(262149)
}

fn expect_no_repeated_twins(seed: u32) {
  var rng = random.new(seed)
  master = with_twins(20, edit rng)
  var store = copy master
  for _ in 0..3 { disorder(edit store, edit rng) }
  if rng.chance(0.3) { damage(edit store, :lose, edit rng) }
  for _ in 0..rng.below(3) {
    edit line = store[rng.below(store.size)]
    censored = rng.between(5, 50)
    line.text = line.text.replace(story(censored, censored + 1), "改")
  }

  expect_nothing_twice(audit_of(file_of(master, 3), file_of(store, 4)))
}

test "twins of any size are never repeats, however they're moved, lost or edited" (seed: u32) {
  expect_no_repeated_twins(seed)
}

test "a spare copy isn't a repeat if its twin is left over in two halves" {
  expect_no_repeated_twins(3145731413)
}

fn expect_extra_twin_to_be_repeated(seed: u32) {
  var rng = random.new(seed)
  master = with_twins(120, edit rng)
  twins = master.filter(line => master.count(other => other.text == line.text) > 1)
  extra = twins[rng.below(twins.size)]
  var store = master + [extra]
  disorder(edit store, edit rng)

  result = audit_of(file_of(master, 3), file_of(store, 4))
  expect reported_size(result, :repeated) == extra.text.char_count()
  expect result.statuses.all(status => status == :present)
}

test "one twin more than the master has is a repeat of just that size" (seed: u32) {
  expect_extra_twin_to_be_repeated(seed)
}

test "a copy that's given its own twin gets its stock opening back" {
  expect_extra_twin_to_be_repeated(each(1739290668, 3677881989))
}

test "a passage that's on both sides of the paywall is a leak only if the store has one too many" {
  (before, poem, after) = (story(0, 100), story(500, 650), story(100, 200))
  master = free(before + poem) + paid(poem + after)
  (start, rest) = (story(0, 50), story(50, 100))
  expect brief(audit_of(master, free(start + poem + rest) + paid(poem + after)))
    == ["misplaced 250..400 50..200"]
  expect brief(audit_of(master, free(start + poem + rest + poem) + paid(after)))
    == ["exposed 250..400 50..200", "misplaced 250..400 50..200"]
}

test "two paywalls that moved opposite ways are both found, even if the wording is the same" {
  poem = story(500, 650)
  (first, second, third) = (story(0, 100), story(100, 200), story(200, 300))
  expect brief(
    audit_of(
      free(first) + paid(poem + second) + free(poem + third),
      free(first + poem) + paid(second + poem) + free(third),
    )
  ) == ["exposed 100..250 100..250", "locked 350..500 350..500"]
}

test "a store that only drops a teaser or a recap has no paywall finding" {
  (before, twin, after) = (story(0, 100), story(500, 650), story(100, 200))
  teased = audit_of(
    free("{before}\n{twin}") + paid("{twin}\n{after}"),
    free(before) + paid("{twin}\n{after}"),
  )
  recapped =
    audit_of(free("{before}\n{twin}") + paid(twin + after), free("{before}\n{twin}") + paid(after))
  for result in [teased, recapped] {
    expect result.findings.map(finding => (finding.kind, finding.size())) == [(:missing, 150)]
  }
}

test "a lost twin excuses only one copy, and never a paywall that has plainly moved" {
  (twin, first, second, third) = (story(500, 650), story(0, 100), story(100, 200), story(200, 300))
  doubled = audit_of(
    free(twin + first) + paid(second + twin + "甲" + twin + third),
    free(first + twin + "注" + twin) + paid(third),
  )
  expect doubled.findings.count(finding => finding.kind == :exposed) == 1
  expect brief(
    audit_of(
      free(first) + paid(twin + second) + free(twin + third),
      free(first + twin) + paid(second),
    )
  ) == ["exposed 100..250 100..250", "missing 350..600 350..350"]
}

test "a paid paragraph is exposed even if it follows its own teaser" {
  opening = monk + coins + face
  expect brief(audit_of(free(opening) + paid(face + tower), free(opening + face) + paid(tower)))
    == ["exposed 103..135 103..135"]
}

test "twins that stay on their own sides of the paywall are never reported" (seed: u32) {
  var rng = random.new(seed)
  twin = prose(rng.between(120, 200), edit rng)
  var master = List.filled_by(10, at => Line {
    text: if at % 5 == 0 { twin } else { paragraph(edit rng) },
    source: at,
    access: if at < 5 { :free } else { :paid },
  })

  rng.shuffle(edit master[..5])
  rng.shuffle(edit master[5..])
  expect paywall_findings(
    audit_of(file_of(master, 3), file_of(shuffled_on_each_side(master, edit rng), 4))
  ) == []
}

// Returns a master of five free and five paid paragraphs, with `twin` once on each side. The twins
// are often right at the paywall, as a teaser or a recap is.
fn with_twin_on_each_side(twin: Str, edit rng: Rng) -> List<Line> {
  free_at = if rng.chance(0.5) { 4 } else { rng.between(1, 4) }
  paid_at = if rng.chance(0.5) { 5 } else { rng.between(5, 8) }
  List.filled_by(10, at => Line {
    text: if at == free_at or at == paid_at { twin } else { prose(300, edit rng) },
    source: at,
    access: if at < 5 { :free } else { :paid },
  })
}

fn expect_findings_for_extra_twins(seed: u32) {
  var rng = random.new(seed)
  twin = story(500, 500 + rng.between(120, 200))
  master = with_twin_on_each_side(twin, edit rng)
  side = Access.all[rng.below(2)]

  // The other side loses its copy. This side's may be moved, and may be joined by a second.
  var store = master.filter(line => line.text != twin)
  own = master.find_where(line => line.text == twin and line.access == side) else panic("no twin")
  copies = rng.between(1, 2)
  for _ in 0..copies {
    others = master[..own].count(line => line.text != twin)
    moved = if side == :free { rng.between(1, 4) } else { rng.between(4, 7) }
    at = if rng.chance(0.5) { others } else { moved }
    store.insert(at, master[own])
  }

  // A lone copy that lands between the lost twin's own neighbors is a paywall that has moved.
  has_moved_paywall = (master[4].text != twin or master[5].text != twin)
    and store.map(line => line.text) == (master[..own] + master[own + 1..]).map(line => line.text)
  extra = if has_moved_paywall { 1 } else { copies - 1 }

  found = paywall_findings(audit_of(file_of(master, 5), file_of(store, 4)))
  kind: Kind = if side == :free { :exposed } else { :locked }
  expect found.all(finding => finding.kind == kind)
  expect found.sum(finding => finding.size()) == extra * twin.char_count()
}

test "a side has a finding for a twin just if it has more copies than the master's does" (
  seed: u32,
) {
  expect_findings_for_extra_twins(seed)
}

test "a twin that lands in its lost twin's place is a paywall that has moved" {
  expect_findings_for_extra_twins(3714016253)
}

test "a paywall that has simply moved is found to the character, even over a twin" (seed: u32) {
  var rng = random.new(seed)
  twin = story(500, 500 + rng.between(1, 200))
  master = with_twin_on_each_side(twin, edit rng)
  text = master.flat_map(line => line.text.char_list().map(char => "{char}"))
  (right, size) = (size_of(master[..5]), rng.between(1, twin.char_count() + 5))
  is_late = rng.chance(0.5)
  (wall, between) = if is_late {
    (right + size, Span(right, right + size))
  } else {
    (right - size, Span(right - size, right))
  }

  result = audit_of(file_of(master, 5), free(text[..wall].join("")) + paid(text[wall..].join("")))
  kind: Kind = if is_late { :exposed } else { :locked }
  expect result.findings == [Finding { kind, master: between, store: between }]
}
