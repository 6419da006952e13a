// How an entry spells a control character, such as \u{1b}, so that it's safe to print and still
// stands for just that character.

const opening = `\u{`.char_list()
const max_digits = 6

type Escape { char: Char, size: Size }

// Anything else that has a backslash is ordinary wording, and keeps the book's own spelling.
fn escape_at_start(text: [Char]) -> Escape? {
  rest = try text.strip_prefix(opening)
  digits = rest[..try rest.first_items(max_digits + 1).find('}')]
  char = try Char.of(u32(try Text.from_chars(digits).parse_digits(16)))
  if not char.is_unsafe_to_print() and char != '\\' { return none }
  Escape { char, size: opening.size + digits.size + 1 }
}

pub fn encode(wording: [Char]) -> Text {
  var text = ""
  for at, char in wording {
    // If the book itself has what looks like an escape, its backslash has to be escaped.
    if char.is_unsafe_to_print() or escape_at_start(wording[at..]) is not none {
      text.add("\\u\{{Int(char).hex(1)}}")
    } else {
      text.push_char(char)
    }
  }

  text
}

pub fn decode(text: [Char]) -> List<Char> {
  var wording = List<Char>(), at = 0
  while at < text.size {
    next = escape_at_start(text[at..]) else Escape { char: text[at], size: 1 }
    wording.push(next.char)
    at += next.size
  }

  wording
}
