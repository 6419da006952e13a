// Which notices are skipped, where the author may have written the same words.
import random { Rng }
import ./book { Access }
import ./checking { audit_of, brief }
import ./drawing { Line, file_of, paragraph }
import ./samples { ferry, foreign, free, letter, monk, paid, snow, story, the_end }

test "a known notice is skipped, however it's spelled, spaced or split" {
  store = free(story(0, 40) + "求月票！" + story(40, 70) + "請 收")
    + free("藏\n" + story(70, 100) + "求月票")
  result = audit_of(free(story(0, 100)), store, "请 請", known: "求月票\n\n求月票！\n请收藏\n")
  expect brief(result) == [] and result.notice_count == 3
  expect result.store.letters[70]
    == book.Letter { char: result.master.letters[70].char, line: 5, column: 1, chapter: 1 }
}

test "the author's own words are kept, even if they're also a notice" {
  master = story(0, 50) + "求月票" + story(50, 100)
  result = audit_of(free(master), free("求月票" + master + "求月票"), known: "求月票")
  expect brief(result) == [] and result.notice_count == 2
}

test "listing paid text as a notice doesn't hide a leak" {
  master = free(story(0, 100)) + paid(story(100, 200))
  expect brief(audit_of(master, free(story(0, 200)), known: story(100, 200)))
    == ["exposed 100..200 100..200"]
}

test "a store's notice is skipped even if it's beside the author's own copy" {
  (first, plea, second) = (story(0, 100), foreign(40), story(100, 200))
  store = free(first + plea) + paid(plea + second)
  for master in [free(first + plea) + paid(second), free(first) + paid(plea + second)] {
    result = audit_of(master, store, known: plea)
    expect brief(result) == [] and result.notice_count == 1
  }
}

test "a notice doesn't take the story's last words, even if they make a longer notice" {
  (first, second) = (story(0, 100) + "……", story(100, 200) + "……")
  result = audit_of(
    free(first) + paid(second),
    free(first + "\n未完待续") + paid(second + "\n未完待续"),
    known: "未完待续\n……未完待续",
  )
  expect brief(result) == [] and result.notice_count == 2
}

// Returns paragraphs on both sides of the paywall, among which the author has written some pleas.
fn with_authors_pleas(pleas: [Text], edit rng: Rng) -> List<Line> {
  var master = List<Line>()
  for at in 0..6 {
    access: Access = if at < 3 { :free } else { :paid }
    var texts = [paragraph(edit rng)] + pleas.filter(_ => rng.chance(0.2))
    rng.shuffle(edit texts)
    master.append(texts.map(text => Line { text, source: at, access }))
  }

  master
}

fn with_stores_pleas(lines: [Line], pleas: [Text], edit rng: Rng) -> List<Line> {
  var store = copy lines
  for _ in 0..rng.between(1, 6) {
    at = rng.between(0, store.size)
    neighbor = store[(at - rng.below(2)).clamp(0, store.size - 1)]
    store.insert(at, Line { text: pleas[rng.below(3)], source: none, access: neighbor.access })
  }

  store
}

test "a copy that only has notices put in has no findings, whatever the author wrote" (seed: u32) {
  var rng = random.new(seed)
  pleas = List.filled_by(3, at => story(500 + 200 * at, 500 + 200 * at + rng.between(3, 150)))

  // Some notices are listed again with the way that the story's lines end or open.
  known = pleas + ["。{pleas[0]}", "{pleas[1]}“"]
  master = with_authors_pleas(pleas, edit rng)
  store = with_stores_pleas(master, pleas, edit rng)
  expect audit_of(file_of(master, 99), file_of(store, 4), known: known.join("\n")).findings == []
}

const misprint = letter.replace("猜不出", "猜不到")

test "the author's closing words are kept beside a typo, even if they're also a notice" {
  master = free(snow + letter + the_end)
  result = audit_of(master, free(snow + misprint + the_end), known: the_end)
  expect brief(result) == ["altered 67..68 67..68"] and result.notice_count == 0
  expect brief(audit_of(master, master.replace("写的", "写得"), known: the_end))
    == ["altered 71..72 71..72"]
}

test "just the store's copy of a notice is skipped beside a typo" {
  result = audit_of(
    free(snow + letter + the_end) + free(ferry + monk),
    free(snow + misprint + the_end + the_end) + free(ferry + monk),
    known: the_end,
  )
  expect brief(result) == ["altered 67..68 67..68"] and result.notice_count == 1
}

test "the author's words are kept beside a typo, whatever the store has on their other side" {
  (master, edited) = (snow + letter + the_end + ferry + monk, snow + misprint + the_end)
  expect brief(audit_of(free(master), free(edited + foreign(90) + ferry + monk), known: the_end))
    == ["altered 67..68 67..68", "added - 78..168"]
  expect brief(audit_of(free(master), free(ferry + monk + edited), known: the_end))
    == ["misplaced 78..151 0..73", "altered 67..68 140..141"]
}

test "a notice beside a typo is the store's if the author wrote something else there" {
  result =
    audit_of(free(snow + letter + "（全书完）"), free(snow + misprint + the_end), known: the_end)
  expect brief(result) == ["missing 73..78 73..73", "altered 67..68 67..68"]
}

test "a notice doesn't take the story's last words beside a typo" {
  result = audit_of(
    free(snow + letter + "……") + paid(ferry + monk),
    free(snow + misprint + "……\n未完待续") + paid(ferry + monk),
    known: "未完待续\n……未完待续",
  )
  expect brief(result) == ["altered 67..68 67..68"]
}

test "the author's copy is kept if a short line with a typo is between it and the store's" {
  plea = foreign(12)
  result = audit_of(
    free(story(0, 100) + plea + story(100, 124)) + free(story(124, 200)),
    free(story(0, 100) + plea + story(100, 105) + "改" + story(106, 124) + plea)
      + free(story(124, 200)),
    known: plea,
  )
  expect brief(result) == ["altered 117..118 117..118"]
}

test "a typo beside paid text that's listed as a notice doesn't hide a leak" {
  master = free(story(0, 100)) + paid(story(100, 200))
  expect brief(
    audit_of(master, free(story(0, 99) + "改" + story(100, 200)), known: story(100, 200))
  ) == ["exposed 100..200 100..200", "altered 99..100 99..100"]
}

// Changes, drops or inserts a few characters near one end of a paragraph, or near both.
fn with_typos(line: Line, edit rng: Rng) -> Line {
  var text = line.text.char_list().map(char => "{char}")
  for _ in 0..2 {
    if rng.chance(0.5) {
      at = rng.below(13)
      text = text[..at] + [foreign(rng.below(4))] + text[at + rng.below(4)..]
    }

    text.reverse()
  }

  Line { ..line, text: text.join("") }
}

fn expect_same_findings_with_notices(seed: u32) {
  var rng = random.new(seed)
  pleas = List.filled_by(3, at => {
    story(500 + 200 * at, 500 + 200 * at + rng.between(3, if rng.chance(0.5) { 9 } else { 150 }))
  })

  master = with_authors_pleas(pleas, edit rng)
  edited = master.map(line => if pleas.has(line.text) { line } else { with_typos(line, edit rng) })
  store = with_stores_pleas(edited, pleas, edit rng)
  expect audit_of(file_of(master, 99), file_of(store, 4), known: pleas.join("\n")).findings
    == audit_of(file_of(master, 99), file_of(edited, 4)).findings
}

test "listed notices don't change the findings for a copy with typos" (seed: u32) {
  expect_same_findings_with_notices(seed)
}

test "a store's notice is skipped beside typos, though the author's has the same stock neighbors" {
  expect_same_findings_with_notices(each(501, 1308622853))
}

test "typos don't cost the author a notice, even among moved chapters and ads" (seed: u32) {
  var rng = random.new(seed)

  // Each chapter opens or closes with its own, as a moved copy of a shared one could be any twin's.
  pleas = List.filled_by(4, at => story(2000 + 100 * at, 2000 + 100 * at + rng.between(4, 60)))
  var master = List<Line>(), chapters = List<List<Line>>()
  for at, plea in pleas {
    body = Line { text: story(100 * at, 100 * at + 90), source: at, access: :free }
    (edited, own) = (with_typos(body, edit rng), Line { ..body, text: plea })
    is_opening = rng.chance(0.5)
    master.append(if is_opening { [own, body] } else { [body, own] })
    var chapter: List<Line> = if is_opening { [own, edited] } else { [edited, own] }
    if rng.chance(0.5) {
      chapter.push(Line { text: foreign(90), source: none, access: :free })
    }

    chapters.push(chapter)
  }

  rng.shuffle(edit chapters)
  store = file_of(chapters.flat_map(lines => lines), 3)
  expect audit_of(file_of(master, 2), store, known: pleas.join("\n")).findings
    == audit_of(file_of(master, 2), store).findings
}
