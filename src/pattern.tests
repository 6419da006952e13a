fn sizes(line: Str, text: Str, equivalent: Str = "") -> List<Size> {
  same = equivalents.parse(equivalent)
  keys = text.char_list().map(char => same.key(char))
  parse(line, same).sizes_at_start(keys, Digits.of(same))
}

expect sizes(`字数：{n}`, "字数：3021。") == [4, 5, 6, 7]
expect sizes(`字数：{n}`, "字数：未知") == []
expect sizes(`第{n}页/共{n}页`, "第2页/共十２页") == [8]
expect sizes(`{n}万字`, "三万五千万字") == [6]
expect sizes(`{n} {n}页`, "12页") == [3] and sizes(`{n} {n}页`, "1页") == []

test "a number is made of the listed digits, in any mix, and of nothing else" {
  listed = "0123456789０１２３４５６７８９〇零一二两三四五六七八九十百千万"
  expect sizes(`({n})`, "({listed})") == [38]
  for other in ",.+-，．亿壹兩廿①٣Ⅳn".chars { expect sizes(`({n})`, "(1{other}1)") == [] }
}

test "an equivalent of a digit is a digit, whichever stands for the group" {
  expect sizes(`({n})`, "(O0萬万壹)", "O 0\n萬 万\n壹 弌\n弌 一") == [7]
  expect sizes(`({n})`, "(-一)", "- 一") == [4]
}

test "only those three characters, exactly as written, stand for a number" {
  line = each(`{N}`, `{}`, `{ n}`, "\{n\u{200b}}", "\u{ff5b}n\u{ff5d}", `{nn}`, `{n`)
  expect not parse(line, equivalents.parse("n N\n\{ \u{ff5b}\n} \u{ff5d}")).has_number()
  expect sizes(`{{n}}`, `{25}`) == [4] and sizes(`页{n}`, `页{n}`) == []
}

// A slow model, in which # stands for a number, and the only digits are 1 and 2.
fn fits(line: Str, text: Str) -> Bool {
  if line.is_empty() or text.is_empty() { return line == text }
  if line[0] != '#' { return line[0] == text[0] and fits(line[1..], text[1..]) }
  text[0] is '1' | '2' and (fits(line[1..], text[1..]) or fits(line, text[1..]))
}

fn all_texts(alphabet: [Str], size: Int) -> List<Text> {
  if size == 0 { return [""] }
  all_texts(alphabet, size - 1).flat_map(text => alphabet.map(char => text + char))
}

test "every short pattern fits just what the slow model says" {
  (same, texts) = (Equivalents(), all_texts(["1", "2", "a"], 6))
  digits = Digits.of(same)
  for line in all_texts(["#", "1", "a"], each(1..=4)) {
    pattern = parse(line.replace("#", `{n}`), same)
    for text in texts {
      expected = List.filled_by(7, size => size).filter(size => fits(line, text[..size]))
      expect pattern.sizes_at_start(text.char_list(), digits) == expected
    }
  }
}
