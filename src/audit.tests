import ./checking { audit_of, brief, compare }
import ./samples {
  answer, coins, dawn, face, ferry, foreign, free, monk, paid, panel, question, reworded, schedule,
  snow, stock_line, story, tower,
}

test "new chapters, indents and line breaks aren't differences" {
  master = paid(story(0, 50)) + paid(story(50, 100))
  store = paid(story(0, 3)) + paid("") + paid("\u{3000}{story(3, 60)}\n\n{story(60, 100)}")
  expect brief(audit_of(master, store)) == []
}

test "equivalent characters aren't differences" {
  (master, store) = (free("后来{story(0, 50)}发"), free("後來{story(0, 50)}發"))
  expect brief(audit_of(master, store, "后 後\n来 來\n发 發")) == []
  expect brief(audit_of(master, store)) != []
}

test "lost text is found at the start, in the middle and at the end" {
  expect compare(story(0, 300), story(40, 100) + story(101, 150) + story(200, 260)) == [
    "missing 0..40 0..0",
    "missing 100..101 60..60",
    "missing 150..200 109..109",
    "missing 260..300 169..169",
  ]
}

test "text that the store added is found" {
  expect compare(story(0, 100), foreign(4) + story(0, 50) + foreign(60) + story(50, 100) + "完")
    == ["added - 0..4", "added - 54..114", "added - 164..165"]
}

test "an empty export has lost everything" {
  expect brief(audit_of(free(story(0, 100)), "")) == ["missing 0..100 0..0"]
}

test "changed wording is found at the start, in the middle and at the end" {
  store = story(0, 1) + "改" + story(2, 50) + "**" + story(55, 97) + "改" + story(98, 100)
  expect compare(story(0, 100), store)
    == ["altered 1..2 1..2", "altered 50..55 50..52", "altered 97..98 94..95"]
}

test "changes are one finding unless four characters separate them" {
  expect compare(story(0, 100), story(0, 40) + "改" + story(41, 44) + "改" + story(45, 100))
    == ["altered 40..45 40..45"]
  expect compare(story(0, 100), story(0, 40) + "改" + story(41, 45) + "改" + story(46, 100))
    == ["altered 40..41 40..41", "altered 45..46 45..46"]
}

test "a paragraph that's edited throughout is altered, and not lost" {
  edited = List.filled_by(20, at => story(40 + 5 * at, 44 + 5 * at) + "改").join("")
  result = audit_of(free(story(0, 180)), free(story(0, 40) + edited + story(140, 180)))
  expect ledger.totals(result.statuses) == ledger.Totals { present: 160, altered: 20, missing: 0 }
}

test "a passage that's replaced by other text is lost, even if they share a stock phrase" {
  expect compare(
    story(0, 400),
    story(0, 100) + foreign(90) + story(190, 210) + foreign(90) + story(300, 400),
  ) == ["missing 100..300 100..100", "added - 100..300"]
  expect compare(story(0, 400), story(0, 100) + "（略）" + story(130, 400))
    == ["missing 100..130 100..100", "added - 100..103"]
}

test "short texts don't match just because nothing else does" {
  expect compare("且听下回分解", "且听下回分解") == ["missing 0..6 0..0", "added - 0..6"]
}

test "a paywall in the wrong place is found, to the character" {
  master = free(story(0, 100)) + paid(story(100, 200))
  expect brief(audit_of(master, free(story(0, 101)) + paid(story(101, 200))))
    == ["exposed 100..101 100..101"]
  expect brief(audit_of(master, free(story(0, 70)) + paid(story(70, 200))))
    == ["locked 70..100 70..100"]
  expect brief(audit_of(master, free(story(0, 7)) + free(story(7, 100)) + paid(story(100, 200))))
    == []
}

test "a paid chapter is exposed even if it's edited, or the store also sells it" {
  master = free(story(0, 100)) + paid(story(100, 200))
  expect brief(audit_of(master, free(story(0, 150) + "改" + story(151, 200))))
    == ["exposed 100..200 100..200", "altered 150..151 150..151"]
  expect brief(audit_of(master, free(story(120, 160)) + master))
    == ["exposed 120..160 0..40", "repeated 120..160 0..40"]
}

test "edits on both sides of a correct paywall expose nothing" {
  master = free(story(0, 100)) + paid(story(100, 200))
  expect brief(audit_of(master, free(story(0, 99) + "改改改") + paid("改" + story(101, 200))))
    == ["altered 99..101 99..103"]
}

test "a phrase from a paid chapter isn't a leak" {
  master = free(story(0, 100)) + paid(story(100, 200))
  expect brief(audit_of(master, free(story(150, 179)) + master)) == ["added - 0..29"]
}

test "a lost chapter that opens or closes like its neighbors doesn't cross the paywall" {
  chapters = [0, 50, 100].map(start => "次日，{story(start, start + 46)}。")
  master = free(chapters[0]) + free(chapters[1]) + paid(chapters[2])
  expect brief(audit_of(master, free(chapters[0]) + paid(chapters[2])))
    == ["missing 50..100 50..50"]
}

test "added text that opens like the next chapter doesn't cross the paywall" {
  (first, second) = (story(0, 50), "“{story(50, 99)}")
  expect brief(audit_of(free(first) + paid(second), free(first + "“求票”") + paid(second)))
    == ["added - 50..54"]
}

test "a stock phrase that opens or closes a lost chapter doesn't match it" {
  (first, phrase) = (story(0, 100), "话说天下大势，分久必合，合久必分。")
  expect brief(
    audit_of(free(first) + paid(phrase + story(100, 183)), free(first + phrase + foreign(33)))
  ) == ["missing 100..200 100..100", "added - 100..150"]
  expect brief(
    audit_of(free(story(100, 183) + phrase) + paid(first), paid(foreign(33) + phrase + first))
  ) == ["missing 0..100 0..0", "added - 0..50"]
}

test "a repeat that runs on into a paid chapter by chance isn't a leak" {
  master = free(story(0, 100)) + paid("“{story(101, 200)}")
  expect brief(audit_of(master, master + free(story(0, 100) + "“求票”")))
    == ["repeated 0..100 200..300", "added - 300..304"]
}

test "a chapter's first words are kept if the store stops there, or goes on after a note" {
  master = free(story(0, 100)) + paid(story(100, 200))
  expect brief(audit_of(master, free(story(0, 105))))
    == ["exposed 100..105 100..105", "missing 105..200 105..105"]
  expect brief(audit_of(master, free(story(0, 105) + foreign(40)) + paid(story(105, 200))))
    == ["exposed 100..105 100..105", "added - 105..145"]
}

test "a short excerpt from across two chapters is still found" {
  master = free(story(0, 100)) + paid(story(100, 200))
  expect brief(audit_of(master, free(foreign(5) + story(80, 120) + foreign(5))))[0]
    == "exposed 100..120 25..45"
}

test "each store chapter is mapped to its stretches of the master" {
  store = free(story(0, 30) + "改" + story(31, 70))
    + free("")
    + free(foreign(50))
    + free(story(70, 120) + story(200, 250) + story(0, 40))
  expect audit_of(free(story(0, 100)) + free(story(100, 300)), store).sources
    == [[Span(0, 70)], [], [], [Span(70, 120), Span(200, 250), Span(0, 40)]]
}

test "a chapter that's posted again in place of the next doesn't match that one's opening" {
  (first, second) = ("“{story(1, 100)}", "“{story(101, 200)}")
  expect brief(audit_of(free(first) + paid(second), free(first) + free(first)))
    == ["missing 100..200 100..100", "repeated 0..100 100..200"]
}

test "an edit near a lost passage doesn't add to the loss" {
  store = story(0, 94) + "改" + story(95, 100) + story(200, 204) + story(205, 300)
  expect compare(story(0, 300), store)
    == ["missing 100..200 100..100", "missing 204..205 104..104", "altered 94..95 94..95"]
}

test "an edit near a lost chapter doesn't move the paywall" {
  (first, lost, last) = (story(0, 99) + "。", story(100, 199) + "。", story(200, 300))
  store = free(first.replace(story(94, 95), "改")) + paid(last)
  expect brief(audit_of(free(first) + free(lost) + paid(last), store))
    == ["missing 100..200 100..100", "altered 94..95 94..95"]
}

test "a stretch of the map runs across a short line that was dropped" {
  result = audit_of(free(snow + question + answer + ferry), free(snow + answer + ferry))
  expect brief(result) == ["missing 32..47 32..32"]
  expect result.sources == [[Span(0, 97)]]
}

test "quotation marks that are matched across a correct paywall aren't a finding" {
  master = free(snow + question) + paid(answer + ferry)

  // The paid line's marks are matched to those of the store's note, and then the free line's are.
  expect brief(audit_of(master, free(snow + question + "“求票。”") + paid(ferry)))
    == ["altered 48..59 48..50"]
  expect brief(audit_of(master, free(snow) + paid("“求票”" + answer + ferry)))
    == ["altered 33..46 33..35"]

  // Here the master has no such mark on the free side.
  expect brief(audit_of(free(snow) + paid(answer + ferry), free(snow + "“求票。”") + paid(ferry)))
    == ["altered 33..44 33..35"]
}

test "a quotation mark is a finding if only the paywall has moved" {
  master = free(snow + question) + paid(answer + ferry)
  expect brief(
    audit_of(master, free(snow + question + "“") + paid(answer.trim_prefix("“") + ferry))
  ) == ["exposed 47..48 47..48"]
  expect brief(audit_of(master, free(snow + question + "“")))
    == ["exposed 47..48 47..48", "missing 48..97 48..48"]
}

test "an edited short line is a leak if it keeps any wording of its own" {
  master = free(snow + question) + paid(answer + ferry)
  expect brief(audit_of(master, free(snow + question + "“我求票。”") + paid(ferry)))
    == ["exposed 47..61 47..53", "altered 49..59 49..51"]
}

test "wording that's on both sides is a leak from 120 characters, wherever it is" {
  for size in [119, 120] {
    (first, recap, last) = (story(0, 200), story(50, 50 + size), story(300, 400))
    result = audit_of(free(first) + paid(recap + last), free(first + "注" + recap) + paid(last))
    expect result.findings.any(finding => finding.kind == :exposed) == (size == 120)
  }
}

test "a paragraph that's reworded throughout is reported on the wrong side of the paywall" {
  (before, edited, after) = (story(0, 100), reworded(100, 161), story(161, 300))
  late = free(story(0, 161)) + paid(after)
  early = free(before) + paid(story(100, 300))
  expect brief(audit_of(early, free(before + edited) + paid(after)))
    == ["exposed 101..160 101..160", "altered 100..161 100..161"]
  expect brief(audit_of(late, free(before) + paid(edited + after)))
    == ["locked 101..160 101..160", "altered 100..161 100..161"]
  expect brief(audit_of(early, free(before + edited + after)))
    == ["exposed 101..300 101..300", "altered 100..161 100..161"]
  expect brief(audit_of(early, free(before) + paid(edited + after)))
    == ["altered 100..161 100..161"]
}

test "it takes 30 shared characters for a rewording to cross the paywall" {
  master = free(story(0, 100)) + paid(story(100, 300))
  expect brief(audit_of(master, free(story(0, 100) + reworded(100, 146)) + paid(story(146, 300))))
    == ["exposed 101..145 101..145", "altered 100..146 100..146"]
  expect brief(
    audit_of(master, free(story(0, 100) + reworded(100, 144) + "改") + paid(story(145, 300)))
  ) == ["altered 100..145 100..145"]
}

test "a rewording that runs across the paywall is reported only where it has changed sides" {
  master = free(story(0, 100)) + paid(story(100, 300))
  expect brief(
    audit_of(
      master,
      free(story(0, 70) + reworded(70, 100)) + paid(reworded(100, 131) + story(131, 300)),
    )
  ) == ["altered 70..131 70..131"]
  expect brief(audit_of(master, free(story(0, 70) + reworded(70, 131)) + paid(story(131, 300))))
    == ["exposed 101..130 101..130", "altered 70..131 70..131"]
}

// Returns two poems, with 100 other characters on each side of each.
fn with_poems(first: Str, second: Str) -> Text {
  story(0, 100) + first + story(100, 200) + second + story(200, 300)
}

test "a passage that the master has twice isn't a repeat if the store moves one of them" {
  poem = story(500, 650)
  master = with_poems(poem, poem)
  expect compare(master, story(0, 30) + poem + with_poems(poem, "").trim_prefix(story(0, 30)))
    == ["misplaced 350..500 30..180"]
  expect compare(master, story(0, 170) + poem + story(170, 200) + poem + story(200, 300))
    == ["misplaced 250..320 100..170"]

  // Here both copies have some of the text around the first.
  expect compare(master, story(0, 100) + poem + story(200, 300) + poem + story(100, 200))
    == ["misplaced 500..600 250..350", "misplaced 250..350 500..600"]
}

test "a passage that the master has twice is a repeat if the store has it three times" {
  poem = story(500, 650)
  expect compare(with_poems(poem, poem), with_poems(poem, poem) + poem)
    == ["repeated 100..250 600..750"]
}

test "twins that differ a little are told apart, even if one is in the other's place" {
  first = story(500, 750)
  second =
    first.replace(story(540, 541), "").replace(story(600, 601), "").replace(story(700, 701), "")
  expect compare(with_poems(first, second), with_poems(second, "") + first)
    == ["misplaced 350..450 347..447", "misplaced 100..350 547..797"]
}

test "a real repeat isn't split around wording that a lost chapter also has" {
  chapter = story(0, 100) + story(500, 650) + story(100, 200)
  expect compare(chapter + story(200, 250) + story(500, 650), chapter + chapter)
    == ["missing 350..550 350..350", "repeated 0..350 350..700"]
}

test "a passage that's on both sides of the paywall is a leak only if the store has one too many" {
  (before, poem, after) = (story(0, 100), story(500, 650), story(100, 200))
  master = free(before + poem) + paid(poem + after)
  (start, rest) = (story(0, 50), story(50, 100))
  expect brief(audit_of(master, free(start + poem + rest) + paid(poem + after)))
    == ["misplaced 250..400 50..200"]
  expect brief(audit_of(master, free(start + poem + rest + poem) + paid(after)))
    == ["exposed 250..400 50..200", "misplaced 250..400 50..200"]
}

test "two paywalls that moved opposite ways are both found, even if the wording is the same" {
  poem = story(500, 650)
  (first, second, third) = (story(0, 100), story(100, 200), story(200, 300))
  expect brief(
    audit_of(
      free(first) + paid(poem + second) + free(poem + third),
      free(first + poem) + paid(second + poem) + free(third),
    )
  ) == ["exposed 100..250 100..250", "locked 350..500 350..500"]
}

test "a store that only drops a teaser or a recap has no paywall finding" {
  (before, twin, after) = (story(0, 100), story(500, 650), story(100, 200))
  teased = audit_of(
    free("{before}\n{twin}") + paid("{twin}\n{after}"),
    free(before) + paid("{twin}\n{after}"),
  )
  recapped =
    audit_of(free("{before}\n{twin}") + paid(twin + after), free("{before}\n{twin}") + paid(after))
  for result in [teased, recapped] {
    expect result.findings.map(finding => (finding.kind, finding.size())) == [(:missing, 150)]
  }
}

test "a lost twin excuses only one copy, and never a paywall that has plainly moved" {
  (twin, first, second, third) = (story(500, 650), story(0, 100), story(100, 200), story(200, 300))
  doubled = audit_of(
    free(twin + first) + paid(second + twin + "甲" + twin + third),
    free(first + twin + "注" + twin) + paid(third),
  )
  expect doubled.findings.count(finding => finding.kind == :exposed) == 1
  expect brief(
    audit_of(
      free(first) + paid(twin + second) + free(twin + third),
      free(first + twin) + paid(second),
    )
  ) == ["exposed 100..250 100..250", "missing 350..600 350..350"]
}

test "a paid paragraph is exposed even if it follows its own teaser" {
  opening = monk + coins + face
  expect brief(audit_of(free(opening) + paid(face + tower), free(opening + face) + paid(tower)))
    == ["exposed 103..135 103..135"]
}

const stock_phrase = "说时迟，那时快，"

test "an announcement is only added, though the next chapter has its stock phrase" {
  opening = each("江上起了大雾，", "江上起了大雾，十步之外便看不见人，她刚在船头坐下。")
  (first, second) = (free(snow + ferry), paid(opening + stock_phrase + face))
  announcement = free("{stock_phrase}本书明天就要上架了。")
  expect brief(audit_of(first + second, first + announcement + second)) == ["added - 68..86"]
}

test "a short chapter isn't lost to a phrase that the store has just before it" {
  chapter = story(100, 120) + stock_phrase + story(120, 125)
  expect brief(
    audit_of(free(snow) + paid(chapter), free(snow + foreign(40) + stock_phrase) + paid(chapter))
  ) == ["added - 32..80"]
}

test "a repeated chapter doesn't take in a phrase from the chapter before it" {
  (first, second) = (paid(story(0, 100) + stock_phrase + story(100, 125)), paid(story(125, 200)))
  announcement = free(foreign(5) + stock_phrase + "注")
  expect brief(audit_of(first + second, first + second + announcement + second))
    == ["repeated 133..208 222..297", "added - 208..222"]
}

test "a recurring header is only added, if the store also has it just before its chapter" {
  (first, second) = (free(schedule + snow), paid(question + schedule + ferry))
  expect brief(audit_of(first + second, first + free(schedule) + second)) == ["added - 65..98"]
}

test "a chapter's second line is only added, if the store also has it just before the chapter" {
  (first, second) = (free(snow + ferry), paid(question + stock_line + face + dawn))
  expect brief(audit_of(first + second, first + free(stock_line) + second)) == ["added - 68..82"]
}

test "a typo in a chapter's last words doesn't hand them to a short recap" {
  (ending, rest) = (story(80, 90) + "改" + story(91, 100), story(100, 200))
  expect brief(
    audit_of(free(story(0, 100)) + paid(rest), free(story(0, 80) + ending) + paid(ending + rest))
  ) == ["altered 90..91 90..91", "added - 100..120"]
}

test "a panel in its place is altered, though a paid chapter has the store's wording" {
  master = free(snow + panel("三") + ferry) + paid(face + panel("四") + dawn)
  expect brief(audit_of(master, free(snow + panel("四") + ferry)))
    == ["missing 196..387 196..196", "altered 38..39 38..39"]
}

test "a paid panel is exposed if it's anywhere else, or the free one is there too" {
  master = free(snow + panel("三") + ferry) + paid(face + panel("四") + dawn)
  store = each(
    snow + ferry + panel("四"),
    snow + panel("四") + panel("三") + ferry,
    snow + panel("三") + panel("四") + ferry,
    snow + panel("四") + dawn,
  )
  expect audit_of(master, free(store)).findings
    .any(finding => finding.kind == :exposed and finding.size() >= 128)
}

test "two panels that have changed places are both altered" {
  expect brief(
    audit_of(
      free(snow + panel("三") + ferry) + paid(face + panel("四") + dawn),
      free(snow + panel("四") + ferry) + paid(face + panel("三") + dawn),
    )
  ) == ["altered 38..39 38..39", "altered 234..235 234..235"]
}

test "a paid paragraph in a free one's place is exposed, if they only share stock phrases" {
  (own, given) =
    (story(0, 25) + stock_line + story(25, 50), story(100, 125) + stock_line + story(125, 150))
  master = free(snow + own + ferry) + paid(face + given + dawn)
  expect brief(audit_of(master, free(snow + given + ferry)))[0] == "exposed 164..228 32..96"
}
