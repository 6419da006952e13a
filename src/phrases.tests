// Stock phrases in the store's own text, such as an announcement.
import random { Rng }
import ./book { Access }
import ./checking { audit_of, brief }
import ./drawing { Line, file_of, paragraph, size_of }
import ./findings { Finding }
import ./samples {
  dawn, face, ferry, foreign, free, paid, question, schedule, snow, stock_line, story,
}

test "phrases from the master match nothing, if they're short or it has them twice" (seed: u32) {
  var rng = random.new(seed)
  stock = story(500, 500 + rng.between(30, 119))
  var store = ""
  for _ in 0..rng.between(1, 12) {
    start = rng.below(170)
    store.add(if rng.chance(0.3) { stock } else { story(start, start + rng.between(1, 29)) })
    store.add(foreign(rng.between(30, 40)))
  }

  result = audit_of(free(stock + story(0, 200)) + paid(stock + story(200, 300)), free(store))
  expect result.statuses.all(status => status == :missing)
  expect result.findings.map(finding => finding.kind) == [:missing, :added]
}

const stock_phrase = "说时迟，那时快，"

test "an announcement is only added, though the next chapter has its stock phrase" {
  opening = each("江上起了大雾，", "江上起了大雾，十步之外便看不见人，她刚在船头坐下。")
  (first, second) = (free(snow + ferry), paid(opening + stock_phrase + face))
  announcement = free("{stock_phrase}本书明天就要上架了。")
  expect brief(audit_of(first + second, first + announcement + second)) == ["added - 68..86"]
}

test "a short chapter isn't lost to a phrase that the store has just before it" {
  chapter = story(100, 120) + stock_phrase + story(120, 125)
  expect brief(
    audit_of(free(snow) + paid(chapter), free(snow + foreign(40) + stock_phrase) + paid(chapter))
  ) == ["added - 32..80"]
}

test "a repeated chapter doesn't take in a phrase from the chapter before it" {
  (first, second) = (paid(story(0, 100) + stock_phrase + story(100, 125)), paid(story(125, 200)))
  announcement = free(foreign(5) + stock_phrase + "注")
  expect brief(audit_of(first + second, first + second + announcement + second))
    == ["repeated 133..208 222..297", "added - 208..222"]
}

test "a recurring header is only added, if the store also has it just before its chapter" {
  (first, second) = (free(schedule + snow), paid(question + schedule + ferry))
  expect brief(audit_of(first + second, first + free(schedule) + second)) == ["added - 65..98"]
}

test "a chapter's second line is only added, if the store also has it just before the chapter" {
  (first, second) = (free(snow + ferry), paid(question + stock_line + face + dawn))
  expect brief(audit_of(first + second, first + free(stock_line) + second)) == ["added - 68..82"]
}

test "a typo in a chapter's last words doesn't hand them to a short recap" {
  (ending, rest) = (story(80, 90) + "改" + story(91, 100), story(100, 200))
  expect brief(
    audit_of(free(story(0, 100)) + paid(rest), free(story(0, 80) + ending) + paid(ending + rest))
  ) == ["altered 90..91 90..91", "added - 100..120"]
}

// Returns the text with a phrase put in, at its start or not far after it.
fn with_phrase(text: Str, phrase: Str, is_from_end: Bool, edit rng: Rng) -> Text {
  chars = text.char_list().map(char => "{char}")
  distance = min(rng.below([1, 8, 40][rng.below(3)]), chars.size)
  at = if is_from_end { chars.size - distance } else { distance }
  chars[..at].join("") + phrase + chars[at..].join("")
}

fn expect_announcement_to_be_added(seed: u32) {
  var rng = random.new(seed)
  var master = List.filled_by(5, at => {
    Line { text: paragraph(edit rng), source: at, access: if at < 2 { :free } else { :paid } }
  })

  // The chapters on either side of the announcement may have its phrases, and a long one recurs.
  (at, is_long) = (rng.between(0, master.size), rng.chance(0.2))
  sizes: List<Int> = if is_long { [rng.between(30, 100)] } else { [rng.between(4, 14), 12] }
  var announcement = foreign(rng.between(1, if rng.chance(0.5) { 8 } else { 60 }))
  for index, size in sizes {
    phrase = story(500 + 200 * index, 500 + 200 * index + size)
    announcement = with_phrase(announcement, phrase, rng.chance(0.5), edit rng)
    for near, edit line in master {
      if is_long or rng.chance(if at - 1 <= near <= at { 0.6 } else { 0.1 }) {
        line.text = with_phrase(line.text, phrase, is_from_end: near < at, edit rng)
      }
    }
  }

  var store = copy master
  store.insert(at, Line { text: announcement, source: none, access: Access.all[rng.below(2)] })
  added = Span(size_of(store[..at]), size_of(store[..at + 1]))
  expect audit_of(file_of(master, 1), file_of(store, 1)).findings
    == [Finding { kind: :added, master: none, store: added }]
}

test "an announcement is added and that's all, whatever stock phrases it has" (seed: u32) {
  expect_announcement_to_be_added(seed)
}

test "an announcement may open with two of the next chapter's phrases, a character apart" {
  expect_announcement_to_be_added(1207908252)
}
