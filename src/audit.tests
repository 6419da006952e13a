import ./checking { audit_of, brief, compare }
import ./samples {
  answer, dawn, face, ferry, foreign, free, paid, panel, question, schedule, snow, stock_line,
  story,
}

test "new chapters, indents and line breaks aren't differences" {
  master = paid(story(0, 50)) + paid(story(50, 100))
  store = paid(story(0, 3)) + paid("") + paid("\u{3000}{story(3, 60)}\n\n{story(60, 100)}")
  expect brief(audit_of(master, store)) == []
}

test "equivalent characters aren't differences" {
  (master, store) = (free("后来{story(0, 50)}发"), free("後來{story(0, 50)}發"))
  expect brief(audit_of(master, store, "后 後\n来 來\n发 發")) == []
  expect brief(audit_of(master, store)) != []
}

test "lost text is found at the start, in the middle and at the end" {
  expect compare(story(0, 300), story(40, 100) + story(101, 150) + story(200, 260)) == [
    "missing 0..40 0..0",
    "missing 100..101 60..60",
    "missing 150..200 109..109",
    "missing 260..300 169..169",
  ]
}

test "text that the store added is found" {
  expect compare(story(0, 100), foreign(4) + story(0, 50) + foreign(60) + story(50, 100) + "完")
    == ["added - 0..4", "added - 54..114", "added - 164..165"]
}

test "an empty export has lost everything" {
  expect brief(audit_of(free(story(0, 100)), "")) == ["missing 0..100 0..0"]
}

test "changed wording is found at the start, in the middle and at the end" {
  store = story(0, 1) + "改" + story(2, 50) + "**" + story(55, 97) + "改" + story(98, 100)
  expect compare(story(0, 100), store)
    == ["altered 1..2 1..2", "altered 50..55 50..52", "altered 97..98 94..95"]
}

test "changes are one finding unless four characters separate them" {
  expect compare(story(0, 100), story(0, 40) + "改" + story(41, 44) + "改" + story(45, 100))
    == ["altered 40..45 40..45"]
  expect compare(story(0, 100), story(0, 40) + "改" + story(41, 45) + "改" + story(46, 100))
    == ["altered 40..41 40..41", "altered 45..46 45..46"]
}

test "a paragraph that's edited throughout is altered, and not lost" {
  edited = List.filled_by(20, at => story(40 + 5 * at, 44 + 5 * at) + "改").join("")
  result = audit_of(free(story(0, 180)), free(story(0, 40) + edited + story(140, 180)))
  expect ledger.totals(result.statuses) == ledger.Totals { present: 160, altered: 20, missing: 0 }
}

test "a passage that's replaced by other text is lost, even if they share a stock phrase" {
  expect compare(
    story(0, 400),
    story(0, 100) + foreign(90) + story(190, 210) + foreign(90) + story(300, 400),
  ) == ["missing 100..300 100..100", "added - 100..300"]
  expect compare(story(0, 400), story(0, 100) + "（略）" + story(130, 400))
    == ["missing 100..130 100..100", "added - 100..103"]
}

test "short texts don't match just because nothing else does" {
  expect compare("且听下回分解", "且听下回分解") == ["missing 0..6 0..0", "added - 0..6"]
}

test "each store chapter is mapped to its stretches of the master" {
  store = free(story(0, 30) + "改" + story(31, 70))
    + free("")
    + free(foreign(50))
    + free(story(70, 120) + story(200, 250) + story(0, 40))
  expect audit_of(free(story(0, 100)) + free(story(100, 300)), store).sources
    == [[Span(0, 70)], [], [], [Span(70, 120), Span(200, 250), Span(0, 40)]]
}

test "an edit near a lost passage doesn't add to the loss" {
  store = story(0, 94) + "改" + story(95, 100) + story(200, 204) + story(205, 300)
  expect compare(story(0, 300), store)
    == ["missing 100..200 100..100", "missing 204..205 104..104", "altered 94..95 94..95"]
}

test "a stretch of the map runs across a short line that was dropped" {
  result = audit_of(free(snow + question + answer + ferry), free(snow + answer + ferry))
  expect brief(result) == ["missing 32..47 32..32"]
  expect result.sources == [[Span(0, 97)]]
}

const stock_phrase = "说时迟，那时快，"

test "an announcement is only added, though the next chapter has its stock phrase" {
  opening = each("江上起了大雾，", "江上起了大雾，十步之外便看不见人，她刚在船头坐下。")
  (first, second) = (free(snow + ferry), paid(opening + stock_phrase + face))
  announcement = free("{stock_phrase}本书明天就要上架了。")
  expect brief(audit_of(first + second, first + announcement + second)) == ["added - 68..86"]
}

test "a short chapter isn't lost to a phrase that the store has just before it" {
  chapter = story(100, 120) + stock_phrase + story(120, 125)
  expect brief(
    audit_of(free(snow) + paid(chapter), free(snow + foreign(40) + stock_phrase) + paid(chapter))
  ) == ["added - 32..80"]
}

test "a repeated chapter doesn't take in a phrase from the chapter before it" {
  (first, second) = (paid(story(0, 100) + stock_phrase + story(100, 125)), paid(story(125, 200)))
  announcement = free(foreign(5) + stock_phrase + "注")
  expect brief(audit_of(first + second, first + second + announcement + second))
    == ["repeated 133..208 222..297", "added - 208..222"]
}

test "a recurring header is only added, if the store also has it just before its chapter" {
  (first, second) = (free(schedule + snow), paid(question + schedule + ferry))
  expect brief(audit_of(first + second, first + free(schedule) + second)) == ["added - 65..98"]
}

test "a chapter's second line is only added, if the store also has it just before the chapter" {
  (first, second) = (free(snow + ferry), paid(question + stock_line + face + dawn))
  expect brief(audit_of(first + second, first + free(stock_line) + second)) == ["added - 68..82"]
}

test "a typo in a chapter's last words doesn't hand them to a short recap" {
  (ending, rest) = (story(80, 90) + "改" + story(91, 100), story(100, 200))
  expect brief(
    audit_of(free(story(0, 100)) + paid(rest), free(story(0, 80) + ending) + paid(ending + rest))
  ) == ["altered 90..91 90..91", "added - 100..120"]
}

test "a panel in its place is altered, though a paid chapter has the store's wording" {
  master = free(snow + panel("三") + ferry) + paid(face + panel("四") + dawn)
  expect brief(audit_of(master, free(snow + panel("四") + ferry)))
    == ["missing 196..387 196..196", "altered 38..39 38..39"]
}

test "a paid panel is exposed if it's anywhere else, or the free one is there too" {
  master = free(snow + panel("三") + ferry) + paid(face + panel("四") + dawn)
  store = each(
    snow + ferry + panel("四"),
    snow + panel("四") + panel("三") + ferry,
    snow + panel("三") + panel("四") + ferry,
    snow + panel("四") + dawn,
  )
  expect audit_of(master, free(store)).findings
    .any(finding => finding.kind == :exposed and finding.size() >= 128)
}

test "two panels that have changed places are both altered" {
  expect brief(
    audit_of(
      free(snow + panel("三") + ferry) + paid(face + panel("四") + dawn),
      free(snow + panel("四") + ferry) + paid(face + panel("三") + dawn),
    )
  ) == ["altered 38..39 38..39", "altered 234..235 234..235"]
}

test "a paid paragraph in a free one's place is exposed, if they only share stock phrases" {
  (own, given) =
    (story(0, 25) + stock_line + story(25, 50), story(100, 125) + stock_line + story(125, 150))
  master = free(snow + own + ferry) + paid(face + given + dawn)
  expect brief(audit_of(master, free(snow + given + ferry)))[0] == "exposed 164..228 32..96"
}
