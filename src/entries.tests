fn lines_of(text: Str) -> List<Line> { parse(text, Equivalents()) }

fn change(master: Str, store: Str) -> Change {
  Change { master: master.char_list(), store: store.char_list() }
}

test "both forms are read, and blank lines and comments still count as lines" {
  expect lines_of("// 第一周\n\nmissing [雪] [风起] []\r\u{3000}\r\n  // 注\nalways [] [广告]") == [
    Line { number: 3, entry: :once(:missing, ['雪'], change("风起", "")) },
    Line { number: 6, entry: :always(change("", "广告")) },
  ]
}

expect lines_of("") == []

test "wording may have brackets and slashes" {
  expect lines_of("added []] [][] [[广告]//[]")[0].entry
    == :once(:added, [']'], change("][", "[广告]//["))
}

test "any spaces separate the fields, and invisible characters are ignored" {
  expect lines_of("\u{feff} always\t[杀\u{200b}人] \u{200b}\u{3000}[**] ")
    == lines_of("always [杀人] [**]")
  expect lines_of("\u{feff}// 注") == []
}

test "equivalents apply to the wording, and not to the brackets around it" {
  same = equivalents.parse("剑 劍\n[ 【 (")
  expect parse("added [劍] [] [【]", same) == parse("added [剑] [] [[]", same)
  expect parse("added 【剑] [] [雪]", same) fails BadLine { line: 1, problem: :bad_form }
}

test "an escape is read before the equivalents are applied" {
  same = equivalents.parse("\u{1b} \u{7}\nu U\nb B")
  expect parse(`always [] [\u{1b}]`, same)[0].entry == :always(change("", "\u{7}"))
}

test "a line that fits neither form is refused" {
  line = each(
    "always",
    "always [杀]",
    "always [杀][*]",
    "always [雪] [杀] [*]",
    "always [杀 人] [*]",
    "always [杀] [*] // 注",
    "always 杀 *",
    "always [ ]",
    "always [杀] [*",
    "always 杀] [*]",
    "altered [杀] [*]",
    "altered [雪] [杀] [*] []",
    "ALTERED [雪] [杀] [*]",
    "[雪] [杀] [*]",
  )

  expect lines_of("always [血] [*]\n{line}") fails BadLine { line: 2, problem: :bad_form }
}

test "an entry for a paywall finding, or for any wording at all, is refused" {
  expect lines_of("{each("exposed", "locked")} [] [雪] [雪]") fails BadLine {
    line: 1,
    problem: :paywall,
  }

  expect lines_of("\nalways [] [{each("", "\u{200b}")}]") fails BadLine {
    line: 2,
    problem: :no_wording,
  }
}
