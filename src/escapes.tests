expect encode("雪\u{0}\u{1b}[2J\u{7f}\u{9b}".char_list()) == `雪\u{0}\u{1b}[2J\u{7f}\u{9b}`
expect encode(`\u{1b}\u{5c}`.char_list()) == `\u{5c}u{1b}\u{5c}u{5c}`
expect decode(`\u{001B}`.char_list()) == ['\u{1b}']

test "other backslashes keep their spelling" {
  text = each(`\(^o^)/`, `\\`, `\u{`, `\u{}`, `\u{1b`, `\u{96ea}`, `\u{d800}`, `\u{ffffffffff}`)
  expect encode(text.char_list()) == text and decode(text.char_list()) == text.char_list()
}

table Piece | text: Str {
  backslash | `\`
  start     | `\u{`
  letter    | "u\{"
  digit     | "0"
  escape    | "1b}"
  itself    | "5c}"
  control   | "\u{1b}"
  wide      | "雪"
}

fn expect_round_trip(wording: [Char]) {
  spelled = encode(wording).char_list()
  expect decode(spelled) == wording
  expect spelled.all(char => char is not '\u{0}'..='\u{1f}' | '\u{7f}'..='\u{9f}')
}

test "any wording is read back as it was, and is spelled with no control character" (text: Text) {
  expect_round_trip(text.char_list())
}

test "wording that's made of the pieces of escapes is read back as it was" {
  pieces = [each(Piece.all), each(Piece.all), each(Piece.all)]
  for last in Piece.all {
    expect_round_trip((pieces.map(piece => piece.text).join("") + last.text).char_list())
  }
}
