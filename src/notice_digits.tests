// Notices with numbers, and the story's own digits beside them.
import random { Rng }
import ./checking { audit_of, brief }
import ./drawing { Line, digits, file_of, numbered, numbered_row }
import ./samples { ferry, foreign, free, paid, snow, story, word_count }

const readers = `{n}人正在阅读`

test "a number leaves the next notice the digits that it starts with" {
  site = "一秒记住{foreign(40)}"
  known = [word_count, readers, site].join("\n")
  row = "本章字数：3021\n" + each(site, "500人正在阅读")
  lost = each(0, 50)
  result =
    audit_of(free(snow + story(500, 500 + lost) + ferry), free(snow + row + ferry), known: known)
  expect result.notice_count == 2
  expect brief(result) == if lost == 0 { [] } else { ["missing 32..82 32..32"] }
}

test "notices without numbers don't make way for each other, even at a digit" {
  store = free(snow + "第11页完" + ferry)
  expect brief(audit_of(free(snow + story(500, 550) + ferry), store, known: "第1\n第11\n1页完"))
    == ["missing 32..82 32..32", "added - 32..34"]
}

// These have 43 characters each.
const days_later = "三十七天后{story(600, 637)}。"

const cut_short = "{story(700, 740)}三千零"

test "a number doesn't take the digits that the story has beside it" {
  (master, known) = (cut_short + "\n" + days_later, "{word_count}\n{readers}")
  number = each("7", "三", "三十七", "三千零")
  notice = each("本章字数：{number}", "{number}人正在阅读")
  result = audit_of(free(master), free(cut_short + notice + days_later), known: known)
  expect brief(result) == [] and result.notice_count == 1
}

test "a number leaves the story its digits, even where the text on its other side is lost" {
  (lost, known) = ("\n{story(500, 550)}\n", "{word_count}\n{readers}")
  number = each("7", "三", "三十七", "三千零")
  notice = each("本章字数：{number}", "{number}人正在阅读")
  result = audit_of(
    free(cut_short + lost + days_later),
    free(cut_short + notice + days_later),
    known: known,
  )
  expect brief(result) == ["missing 43..93 43..43"] and result.notice_count == 1
}

test "a number isn't a copy of the digits that a lost line starts or ends with" {
  (master, known) =
    (free(snow + days_later + "\n" + cut_short + "\n" + ferry), "{word_count}\n{readers}")
  notice = each("本章字数：一万三千零", "三十七万人正在阅读")
  expect brief(audit_of(master, free(snow + notice + ferry), known: known))
    == ["missing 32..118 32..32"]
}

test "a leak that starts with a digit is found to the character after a number" {
  master = free(snow) + paid(story(500, 550) + "\n" + days_later)
  expect brief(audit_of(master, free(snow + "本章字数：32\n" + days_later), known: word_count))
    == ["exposed 82..125 32..75", "missing 32..82 32..32"]
}

test "the author's copy of a notice is kept if the store has the same number" {
  master = snow + "本章字数：3021\n" + days_later
  store = snow + "本章字数：3021\n" + each("", "本章字数：3\n", "本章字数：30211\n") + days_later
  expect brief(audit_of(free(master), free(store), known: word_count)) == []
}

test "a notice with another number than the author's is skipped whole, whatever digits they share" {
  number = each("4567", "2871", "3456", "13021", "30219", "3921")
  notice = each(word_count, readers)
  master = snow + notice.replace(`{n}`, "3021") + "\n" + ferry
  result = audit_of(free(master), free(master.replace("3021", number)), known: notice)
  expect brief(result) == ["missing 32..41 32..32"] and result.notice_count == 1
}

test "a number isn't a copy of a digit inside a dropped line" {
  (master, known) = (free(snow + "她看了一眼。" + ferry), "{word_count}\n{readers}")
  store = free(snow + each("本章字数：三千零一", "一万人正在阅读") + ferry)
  expect brief(audit_of(master, store, known: known)) == ["missing 32..38 32..32"]
}

test "a number doesn't take the story's digits beside a typo, even in the middle of a sentence" {
  (master, known) = (cut_short + each("\n", "") + days_later, "{word_count}\n{readers}")
  store = cut_short + each("本章字数：3021", "500人正在阅读") + days_later
  misprinted = store.replace("天", "夭").replace(story(738, 739), "改")
  expect brief(audit_of(free(master), free(misprinted), known: known))
    == ["altered 38..39 38..39", "altered 46..47 46..47"]
}

// Returns paragraphs that often start or end with digits.
fn among_digits(edit rng: Rng) -> List<Line> {
  List.filled_by(8, at => {
    body = story(1000 + 100 * at, 1070 + 100 * at)
    text = digits(rng.below(4), edit rng) + body + digits(rng.below(4), edit rng)
    Line { text, source: at, access: if at < 4 { :free } else { :paid } }
  })
}

fn expect_numbers_to_be_skipped(master: [Line], lines: [Line], edit rng: Rng) {
  var store = List<Line>(), count = 0
  for line in lines {
    store.push(line)
    if rng.chance(0.6) {
      (text, size) = numbered_row(300, edit rng)
      store.push(Line { ..line, text })
      count += size
    }
  }

  result = audit_of(file_of(master, 2), file_of(store, 3), known: numbered.join("\n"))
  expect result.findings == audit_of(file_of(master, 2), file_of(lines, 3)).findings
  expect result.notice_count == count
}

test "a faithful copy has no findings, whatever numbers its notices have" (seed: u32) {
  var rng = random.new(seed)
  master = among_digits(edit rng)
  expect_numbers_to_be_skipped(master, master, edit rng)
}

test "notices with numbers don't change the findings for lost, moved or leaked text" (seed: u32) {
  var rng = random.new(seed)
  master = among_digits(edit rng)
  var lines = master.filter(_ => rng.chance(0.8))
  if rng.chance(0.5) { rng.shuffle(edit lines) }
  expect_numbers_to_be_skipped(master, lines.map(line => Line { ..line, access: :free }), edit rng)
}
