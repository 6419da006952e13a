// The wording of one notice, in which `{n}` stands for a number.
import ./book
import ./equivalents { Equivalents }

const number_mark = `{n}`
const all_digits = "0123456789０１２３４５６７８９〇零一二两三四五六七八九十百千万"

// The keys of the characters that a number is made of.
pub data Digits { keys: Set<Char> }

pub fn Digits.of(same: Equivalents) -> Digits {
  Digits { keys: Set.of(all_digits.char_list().map(char => same.key(char))) }
}

pub fn Digits.has(self, key: Char) -> Bool { @keys.has(key) }

pub fn Digits.count_at_start(self, text: [Char]) -> Size {
  text.find_where(key => not @has(key)) else text.size
}

pub fn Digits.count_at_end(self, text: [Char]) -> Size {
  text.size - 1 - (text.find_last_where(key => not @has(key)) else -1)
}

pub fn Digits.longest_run(self, text: [Char]) -> Size {
  var longest = 0, size = 0
  for key in text {
    size = if @has(key) { size + 1 } else { 0 }
    longest = max(longest, size)
  }

  longest
}

// The keys before the first number, and those after each number. Any of these can be empty.
pub data Pattern { opening: List<Char>, after_numbers: List<List<Char>> }

// The marks are found first, since neither layout nor an equivalent can be part of one.
pub fn parse(line: Str, same: Equivalents) -> Pattern {
  parts = line.split_text(number_mark).map(part => {
    part.char_list().filter(char => not book.is_layout(char)).map(char => same.key(char))
  })

  Pattern { opening: parts[0], after_numbers: parts[1..] }
}

pub fn Pattern.has_number(self) -> Bool { not @after_numbers.is_empty() }

pub fn Pattern.has_wording(self) -> Bool {
  not @opening.is_empty() or @after_numbers.any(wording => not wording.is_empty())
}

// Returns each place where the text has just had a number and then `wording`, if the number begins
// at one of the `starts`. Both lists are in order.
fn ends_after_number(starts: [Size], wording: [Char], text: [Char], digits: Digits) -> List<Size> {
  var ends = List<Size>(), at = 0
  for start in starts {
    // A later start among the same digits would only find the same ends again.
    if start < at { continue }
    at = start
    while at < text.size and digits.has(text[at]) {
      at += 1
      if text[at..].starts_with(wording) { ends.push(at + wording.size) }
    }
  }

  ends
}

// Returns the size of each start of the text that fits the pattern, shortest first. A number
// needn't take every digit that it could, as the wording or the story after it may begin with some.
pub fn Pattern.sizes_at_start(self, text: [Char], digits: Digits) -> List<Size> {
  if not text.starts_with(@opening) { return [] }
  var sizes: List<Size> = [@opening.size]
  for wording in @after_numbers { sizes = ends_after_number(sizes, wording, text, digits) }
  sizes
}
