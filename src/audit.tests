// What's present, altered, missing or added, and what holds of any store. The other subjects each
// have a file of their own.
import random
import ./checking { audit_of, brief, compare, reported_size }
import ./drawing { Damage, Line, cut, damage, file_of, paragraph, repetitive, size_of, spliced }
import ./json_report
import ./samples { answer, ferry, foreign, free, paid, question, snow, story }
import ./text_report

test "new chapters, indents and line breaks aren't differences" {
  master = paid(story(0, 50)) + paid(story(50, 100))
  store = paid(story(0, 3)) + paid("") + paid("\u{3000}{story(3, 60)}\n\n{story(60, 100)}")
  expect brief(audit_of(master, store)) == []
}

test "equivalent characters aren't differences" {
  (master, store) = (free("后来{story(0, 50)}发"), free("後來{story(0, 50)}發"))
  expect brief(audit_of(master, store, "后 後\n来 來\n发 發")) == []
  expect brief(audit_of(master, store)) != []
}

test "lost text is found at the start, in the middle and at the end" {
  expect compare(story(0, 300), story(40, 100) + story(101, 150) + story(200, 260)) == [
    "missing 0..40 0..0",
    "missing 100..101 60..60",
    "missing 150..200 109..109",
    "missing 260..300 169..169",
  ]
}

test "text that the store added is found" {
  expect compare(story(0, 100), foreign(4) + story(0, 50) + foreign(60) + story(50, 100) + "完")
    == ["added - 0..4", "added - 54..114", "added - 164..165"]
}

test "an empty export has lost everything" {
  expect brief(audit_of(free(story(0, 100)), "")) == ["missing 0..100 0..0"]
}

test "an edit near a lost passage doesn't add to the loss" {
  store = story(0, 94) + "改" + story(95, 100) + story(200, 204) + story(205, 300)
  expect compare(story(0, 300), store)
    == ["missing 100..200 100..100", "missing 204..205 104..104", "altered 94..95 94..95"]
}

test "changed wording is found at the start, in the middle and at the end" {
  store = story(0, 1) + "改" + story(2, 50) + "**" + story(55, 97) + "改" + story(98, 100)
  expect compare(story(0, 100), store)
    == ["altered 1..2 1..2", "altered 50..55 50..52", "altered 97..98 94..95"]
}

test "changes are one finding unless four characters separate them" {
  expect compare(story(0, 100), story(0, 40) + "改" + story(41, 44) + "改" + story(45, 100))
    == ["altered 40..45 40..45"]
  expect compare(story(0, 100), story(0, 40) + "改" + story(41, 45) + "改" + story(46, 100))
    == ["altered 40..41 40..41", "altered 45..46 45..46"]
}

test "a paragraph that's edited throughout is altered, and not lost" {
  edited = List.filled_by(20, at => story(40 + 5 * at, 44 + 5 * at) + "改").join("")
  result = audit_of(free(story(0, 180)), free(story(0, 40) + edited + story(140, 180)))
  expect ledger.totals(result.statuses) == ledger.Totals { present: 160, altered: 20, missing: 0 }
}

test "a passage that's replaced by other text is lost, even if they share a stock phrase" {
  expect compare(
    story(0, 400),
    story(0, 100) + foreign(90) + story(190, 210) + foreign(90) + story(300, 400),
  ) == ["missing 100..300 100..100", "added - 100..300"]
  expect compare(story(0, 400), story(0, 100) + "（略）" + story(130, 400))
    == ["missing 100..130 100..100", "added - 100..103"]
}

test "short texts don't match just because nothing else does" {
  expect compare("且听下回分解", "且听下回分解") == ["missing 0..6 0..0", "added - 0..6"]
}

test "each store chapter is mapped to its stretches of the master" {
  store = free(story(0, 30) + "改" + story(31, 70))
    + free("")
    + free(foreign(50))
    + free(story(70, 120) + story(200, 250) + story(0, 40))
  expect audit_of(free(story(0, 100)) + free(story(100, 300)), store).sources
    == [[Span(0, 70)], [], [], [Span(70, 120), Span(200, 250), Span(0, 40)]]
}

test "a stretch of the map runs across a short line that was dropped" {
  result = audit_of(free(snow + question + answer + ferry), free(snow + answer + ferry))
  expect brief(result) == ["missing 32..47 32..32"]
  expect result.sources == [[Span(0, 97)]]
}

test "the report agrees with what was done to the store" (seed: u32, steps: [Damage?; 6]) {
  var rng = random.new(seed)
  master = List.filled_by(12, at => {
    Line { text: paragraph(edit rng), source: at, access: if at < 6 { :free } else { :paid } }
  })

  var store = copy master
  for step in steps {
    if step is some(kind) { damage(edit store, kind, edit rng) }
  }

  result = audit_of(file_of(master, 3), file_of(store, 4))

  is_kept = master.map(line => store.any(kept => kept.source == line.source))
  expect result.statuses == master.flat_map(line => {
    status: Status = if is_kept[line.source else 0] { :present } else { :missing }
    List.filled(line.text.char_count(), status)
  })

  copied = store.filter(line => line.source is not none)
  crossed = copied.filter(line => line.access != master[line.source else 0].access)
  expect reported_size(result, :exposed) == size_of(crossed.filter(line => line.access == :free))
  expect reported_size(result, :locked) == size_of(crossed.filter(line => line.access == :paid))
  expect reported_size(result, :added) == size_of(store) - size_of(copied)
  expect reported_size(result, :repeated)
    == size_of(copied) - size_of(master.filter(line => is_kept[line.source else 0]))
  expect reported_size(result, :altered) == 0
  if copied.is_sorted_by(line => line.source else 0) {
    expect reported_size(result, :misplaced) == 0
  }
}

test "moving chapter boundaries changes nothing but the paywall, even in a mangled store" (
  seed: u32,
) {
  var rng = random.new(seed)
  text = repetitive(rng.between(1, 400), edit rng)
  (master, store) = (cut(text, edit rng), spliced(text, edit rng))
  first = audit_of(master, cut(store, edit rng), known: "哈。啊他")
  second = audit_of(master, cut(store, edit rng), known: "哈。啊他")
  expect first.statuses == second.statuses
  expect first.findings.filter(finding => finding.kind is not :exposed | :locked)
    == second.findings.filter(finding => finding.kind is not :exposed | :locked)
}

test "a copy that's only divided differently loses nothing, however repetitive" (seed: u32) {
  var rng = random.new(seed)
  text = repetitive(rng.between(120, 400), edit rng)
  result = audit_of(cut(text, edit rng), cut(text, edit rng), known: "哈。")
  expect result.statuses == List.filled(text.size, Status.present)
  expect result.findings.all(finding => finding.kind is :exposed | :locked)
}

test "any mangled store can be reported" (seed: u32) {
  var rng = random.new(seed)
  text = repetitive(rng.between(1, 400), edit rng)
  (store, earlier) = (spliced(text, edit rng), spliced(text, edit rng))
  result = audit_of(cut(text, edit rng), cut(store, edit rng), earlier: [cut(earlier, edit rng)])
  expect reported_size(result, :missing) == result.statuses.count(status => status == :missing)
  expect text_report.render(result).starts_with("Master: ")
  expect json_report.render(result).starts_with(`{"totals":`)
}
