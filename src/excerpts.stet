// Quotes a book's text, as it was written and not as it's compared.
import ./book { Book, Letter }
import ./span { Span }

const context_size = 6

// A longer quotation is cut down to this many characters at each end.
const edge_size = 20

// Returns the letters, with one space wherever the file has any layout between them.
fn spell(letters: [Letter]) -> Text {
  var text = ""
  for at, letter in letters {
    if letters.get(at - 1) is some(last)
        and (last.line, last.column + 1) != (letter.line, letter.column) {
      text.push(' ')
    }

    text.push_char(letter.char)
  }

  text
}

pub fn quote(source: Book, span: Span) -> Text {
  letters = source.letters[span.start..span.end]
  if letters.size <= 3 * edge_size { return spell(letters) }
  "{spell(letters.first_items(edge_size))} ⋯ {spell(letters.last_items(edge_size))}"
}

// Quotes a span in brackets, with a little of the text on each side.
pub fn in_context(source: Book, span: Span) -> Text {
  before = spell(source.letters[..span.start].last_items(context_size))
  after = spell(source.letters[span.end..].first_items(context_size))
  "{before}⟦{quote(source, span)}⟧{after}"
}
