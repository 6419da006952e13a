// The table of characters that count as the same, such as 后 and 後.
import unicode
import ./book { Letter }

// Maps a character to a smaller one of its group, so the smallest stands for them all.
pub type Equivalents { smaller: Map<Char, Char> }

pub data BadEntry { line: Int, entry: Text }

pub fn Equivalents.new() -> Equivalents { Equivalents { smaller: Map() } }

// Each line is a group, with spaces between its characters. Groups that share a character merge.
pub fn parse(text: Str) -> Equivalents {
  var equivalents = Equivalents()
  for index, line in book.lines_of(text) {
    (entries, _comment) = line.cut_text("//")
    group = unicode.words(entries).map(entry => {
      [char] = entry.char_list() else fail BadEntry { line: index + 1, entry }
      char
    })

    for char in group { equivalents.join(group[0], char) }
  }

  equivalents
}

fn Equivalents.join(edit self, a: Char, b: Char) {
  (key_a, key_b) = (@key(a), @key(b))
  if key_a != key_b { @smaller[max(key_a, key_b)] = min(key_a, key_b) }
}

// Two characters are equivalent if they have the same key.
pub fn Equivalents.key(self, char: Char) -> Char {
  var key = char
  while @smaller.get(key) is some(next) { key = next }
  key
}

// Returns the text as it's compared, with one key for each letter.
pub fn Equivalents.keys(self, letters: [Letter]) -> List<Char> {
  letters.map(letter => @key(letter.char))
}
