test "reads each chapter's title, access and text" {
  book = parse("@chapter free 第一章 雪\n风起。\n@chapter paid\n@chapter　paid　终\n云散\n")
  expect book.chapters == [
    Chapter { title: "第一章 雪", access: :free },
    Chapter { title: "", access: :paid },
    Chapter { title: "终", access: :paid },
  ]

  expect [0, 1, 2].map(chapter => book.chapter_span(chapter))
    == [Span(0, 3), Span(3, 3), Span(3, 5)]
}

test "layout isn't text, but positions count it" {
  book = parse("\u{feff}@chapter free\r\n\r\n\u{3000}　𠮷\u{200b}野 家\r\n")
  expect book.letters == [
    Letter { char: '𠮷', line: 3, column: 3, chapter: 0 },
    Letter { char: '野', line: 3, column: 5, chapter: 0 },
    Letter { char: '家', line: 3, column: 7, chapter: 0 },
  ]
}

test "a heading is found after an indent, or a byte order mark from joining files" {
  expect parse("@chapter free\n　@chapter paid\n\u{feff}@chapter paid\n").chapters.size == 3
}

test "text with no known side of the paywall is refused" {
  expect parse("\n序\n@chapter free") fails BadLine { line: 2, problem: :text_before_heading }
  expect parse("@chapter free\n@chapter piad 二") fails BadLine { line: 2, problem: :bad_heading }
  expect parse("@chapter") fails BadLine { line: 1, problem: :bad_heading }
}

table Piece | text: Str           | is_text: Bool {
  narrow    | "a"                 | true
  wide      | "雪"                | true
  rare      | "𠮷"                | true
  indent    | "\u{3000}"          | false
  invisible | "\u{200b}"          | false
  unix      | "\n"                | false
  windows   | "\r\n"              | false
  heading   | "\n@chapter paid\n" | false
}

test "every character is kept, and is at its line and column" (pieces: List<Piece>) {
  text = "@chapter free\n" + pieces.map(piece => piece.text).join("")
  lines = text.split('\n').list()
  letters = parse(text).letters
  expect letters.map(letter => "{letter.char}").join("")
    == pieces.filter(piece => piece.is_text).map(piece => piece.text).join("")

  for letter in letters {
    expect lines[letter.line - 1].char_list()[letter.column - 1] == letter.char
    expect lines[..letter.line].count(line => line.starts_with("@")) == letter.chapter + 1
  }
}
