// The entries of the accepted file, which name findings by their wording and not by their position.
import unicode
import ./book
import ./equivalents { Equivalents }
import ./escapes
import ./findings { Kind }

// A finding's whole wording in each book.
pub data Change { master: List<Char>, store: List<Char> }

pub type Entry =
  | always(Change)                                // accepts this change anywhere in the book
  | once(kind: Kind, before: List<Char>, Change)  // accepts one finding

// An entry, and the number of its line in the file.
pub data Line { number: Int, entry: Entry }

pub table Problem | message: Str {
  bad_form        | "expected KIND [BEFORE] [MASTER] [STORE], or always [MASTER] [STORE]"
  paywall         | "exposed and locked findings can't be accepted"
  no_wording      | "an always entry needs some wording"
}

pub data BadLine { line: Int, problem: Problem }

// The entries have their wording as it's compared, with one key for each character.
pub fn parse(text: Str, same: Equivalents) -> List<Line> {
  var lines = List<Line>()
  for index, line in book.lines_of(text) {
    trimmed = unicode.trim_where(line, book.is_layout)
    if trimmed.is_empty() or trimmed.starts_with("//") { continue }
    entry = parse_entry(trimmed, same) catch problem { fail BadLine { line: index + 1, problem } }
    lines.push(Line { number: index + 1, entry })
  }

  lines
}

// Wording may have brackets but never has spaces, so only spaces can say where a field ends.
fn parse_entry(line: Str, same: Equivalents) -> Entry {
  words = unicode.words(line)
    .map(word => word.char_list().filter(char => not book.is_layout(char)))
    .filter(word => not word.is_empty())

  name = Text.from_chars(words[0])
  match words[1..] {
    [master, store] if name == "always" => {
      change = parse_change(master, store, same)
      if change.master.is_empty() and change.store.is_empty() { fail Problem.no_wording }
      :always(change)
    }
    [before, master, store] => {
      kind = Kind.from_name(name) else fail Problem.bad_form
      if kind is :exposed | :locked { fail Problem.paywall }
      :once(kind, parse_field(before, same), parse_change(master, store, same))
    }
    else => fail Problem.bad_form
  }
}

fn parse_change(master: [Char], store: [Char], same: Equivalents) -> Change {
  Change { master: parse_field(master, same), store: parse_field(store, same) }
}

fn parse_field(word: [Char], same: Equivalents) -> List<Char> {
  if word.first() != '[' or word.last() != ']' { fail Problem.bad_form }
  escapes.decode(word[1..word.size - 1]).map(char => same.key(char))
}

// Returns the entries as lines of an accepted file.
pub fn render(all: [Entry]) -> Text {
  all
    .map(entry => match entry {
      :always(change) => "always {field(change.master)} {field(change.store)}\n"
      :once(kind, before, change) =>
        "{kind.name} {field(before)} {field(change.master)} {field(change.store)}\n"
    })
    .join("")
}

fn field(wording: [Char]) -> Text { "[{escapes.encode(wording)}]" }
