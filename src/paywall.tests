// Text on the wrong side of the paywall, and wording that only seems to be.
import random { Rng }
import ./checking { audit_of, brief, paywall_findings }
import ./drawing {
  Line, damage, endings, file_of, openings, shuffled_on_each_side, size_of, with_stock_ends,
}
import ./samples { answer, ferry, free, paid, question, reworded, snow, story }

test "a paywall in the wrong place is found, to the character" {
  master = free(story(0, 100)) + paid(story(100, 200))
  expect brief(audit_of(master, free(story(0, 101)) + paid(story(101, 200))))
    == ["exposed 100..101 100..101"]
  expect brief(audit_of(master, free(story(0, 70)) + paid(story(70, 200))))
    == ["locked 70..100 70..100"]
  expect brief(audit_of(master, free(story(0, 7)) + free(story(7, 100)) + paid(story(100, 200))))
    == []
}

test "a paid chapter is exposed even if it's edited, or the store also sells it" {
  master = free(story(0, 100)) + paid(story(100, 200))
  expect brief(audit_of(master, free(story(0, 150) + "改" + story(151, 200))))
    == ["exposed 100..200 100..200", "altered 150..151 150..151"]
  expect brief(audit_of(master, free(story(120, 160)) + master))
    == ["exposed 120..160 0..40", "repeated 120..160 0..40"]
}

test "edits on both sides of a correct paywall expose nothing" {
  master = free(story(0, 100)) + paid(story(100, 200))
  expect brief(audit_of(master, free(story(0, 99) + "改改改") + paid("改" + story(101, 200))))
    == ["altered 99..101 99..103"]
}

test "a phrase from a paid chapter isn't a leak" {
  master = free(story(0, 100)) + paid(story(100, 200))
  expect brief(audit_of(master, free(story(150, 179)) + master)) == ["added - 0..29"]
}

test "an edit near a lost chapter doesn't move the paywall" {
  (first, lost, last) = (story(0, 99) + "。", story(100, 199) + "。", story(200, 300))
  store = free(first.replace(story(94, 95), "改")) + paid(last)
  expect brief(audit_of(free(first) + free(lost) + paid(last), store))
    == ["missing 100..200 100..100", "altered 94..95 94..95"]
}

test "a paragraph that's reworded throughout is reported on the wrong side of the paywall" {
  (before, edited, after) = (story(0, 100), reworded(100, 161), story(161, 300))
  late = free(story(0, 161)) + paid(after)
  early = free(before) + paid(story(100, 300))
  expect brief(audit_of(early, free(before + edited) + paid(after)))
    == ["exposed 101..160 101..160", "altered 100..161 100..161"]
  expect brief(audit_of(late, free(before) + paid(edited + after)))
    == ["locked 101..160 101..160", "altered 100..161 100..161"]
  expect brief(audit_of(early, free(before + edited + after)))
    == ["exposed 101..300 101..300", "altered 100..161 100..161"]
  expect brief(audit_of(early, free(before) + paid(edited + after)))
    == ["altered 100..161 100..161"]
}

test "it takes 30 shared characters for a rewording to cross the paywall" {
  master = free(story(0, 100)) + paid(story(100, 300))
  expect brief(audit_of(master, free(story(0, 100) + reworded(100, 146)) + paid(story(146, 300))))
    == ["exposed 101..145 101..145", "altered 100..146 100..146"]
  expect brief(
    audit_of(master, free(story(0, 100) + reworded(100, 144) + "改") + paid(story(145, 300)))
  ) == ["altered 100..145 100..145"]
}

test "a rewording that runs across the paywall is reported only where it has changed sides" {
  master = free(story(0, 100)) + paid(story(100, 300))
  expect brief(
    audit_of(
      master,
      free(story(0, 70) + reworded(70, 100)) + paid(reworded(100, 131) + story(131, 300)),
    )
  ) == ["altered 70..131 70..131"]
  expect brief(audit_of(master, free(story(0, 70) + reworded(70, 131)) + paid(story(131, 300))))
    == ["exposed 101..130 101..130", "altered 70..131 70..131"]
}

test "quotation marks that are matched across a correct paywall aren't a finding" {
  master = free(snow + question) + paid(answer + ferry)

  // The paid line's marks are matched to those of the store's note, and then the free line's are.
  expect brief(audit_of(master, free(snow + question + "“求票。”") + paid(ferry)))
    == ["altered 48..59 48..50"]
  expect brief(audit_of(master, free(snow) + paid("“求票”" + answer + ferry)))
    == ["altered 33..46 33..35"]

  // Here the master has no such mark on the free side.
  expect brief(audit_of(free(snow) + paid(answer + ferry), free(snow + "“求票。”") + paid(ferry)))
    == ["altered 33..44 33..35"]
}

test "a quotation mark is a finding if only the paywall has moved" {
  master = free(snow + question) + paid(answer + ferry)
  expect brief(
    audit_of(master, free(snow + question + "“") + paid(answer.trim_prefix("“") + ferry))
  ) == ["exposed 47..48 47..48"]
  expect brief(audit_of(master, free(snow + question + "“")))
    == ["exposed 47..48 47..48", "missing 48..97 48..48"]
}

test "an edited short line is a leak if it keeps any wording of its own" {
  master = free(snow + question) + paid(answer + ferry)
  expect brief(audit_of(master, free(snow + question + "“我求票。”") + paid(ferry)))
    == ["exposed 47..61 47..53", "altered 49..59 49..51"]
}

test "wording that's on both sides is a leak from 120 characters, wherever it is" {
  for size in [119, 120] {
    (first, recap, last) = (story(0, 200), story(50, 50 + size), story(300, 400))
    result = audit_of(free(first) + paid(recap + last), free(first + "注" + recap) + paid(last))
    expect result.findings.any(finding => finding.kind == :exposed) == (size == 120)
  }
}

// Returns a free paragraph, some free and then paid lines of dialogue, and a paid paragraph. The
// lines open and close alike, but the rest of each is its own.
fn around_paywall(per_side: Int, edit rng: Rng) -> List<Line> {
  is_quoted = rng.chance(0.5)
  List.filled_by(2 * per_side + 2, at => {
    is_long = at == 0 or at == 2 * per_side + 1
    body = story(100 * at, 100 * at + if is_long { 60 } else { rng.between(5, 26) })
    text = if is_quoted { "“{body}。”" } else { with_stock_ends(body, edit rng) }
    Line { text, source: at, access: if at <= per_side { :free } else { :paid } }
  })
}

test "short lines that stay on their own side of the paywall are never reported" (seed: u32) {
  var rng = random.new(seed)
  master = around_paywall(rng.between(2, 6), edit rng)
  var store = shuffled_on_each_side(master, edit rng)
  if rng.chance(0.3) { damage(edit store, :lose, edit rng) }
  if rng.chance(0.3) {
    at = rng.below(store.size)
    store.insert(at, Line { text: "“求票。”", source: none, access: store[at].access })
  }

  expect paywall_findings(audit_of(file_of(master, 99), file_of(store, rng.between(1, 9)))) == []
}

test "among shuffled lines, the one that crossed the paywall is reported if it's matched" (
  seed: u32,
) {
  var rng = random.new(seed)
  master = around_paywall(3, edit rng)
  var store = shuffled_on_each_side(master, edit rng)
  edit crossed = store[rng.between(1, 6)]
  kind: Kind = if crossed.access == :paid { :exposed } else { :locked }
  crossed.access = if kind == :exposed { :free } else { :paid }
  start = size_of(master[..crossed.source else panic("each line is from the master")])
  line = Span(start, start + crossed.text.char_count())

  result = audit_of(file_of(master, 99), file_of(store, 99))
  for at in line.start..line.end {
    is_own_wording = not (openings + endings).join("").contains("{result.master.letters[at].char}")
    if is_own_wording and result.statuses[at] == :present {
      expect result.findings.any(
        finding => finding.kind == kind and finding.master?.has(at) == true
      )
    }
  }
}

test "a paywall that's cut anywhere in dialogue is found, to the character" (seed: u32) {
  var rng = random.new(seed)
  master = around_paywall(3, edit rng)
  text = master.flat_map(line => line.text.char_list().map(char => "{char}"))
  right = size_of(master[..4])
  wall = right + if rng.chance(0.7) { rng.between(-3, 3) } else { rng.between(-80, 80) }

  result = audit_of(file_of(master, 99), free(text[..wall].join("")) + paid(text[wall..].join("")))
  between = Span(min(wall, right), max(wall, right))
  kind: Kind = if wall > right { :exposed } else { :locked }
  expect result.findings
    == if wall == right { [] } else { [Finding { kind, master: between, store: between }] }
}
