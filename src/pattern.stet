// The wording of one notice, in which `{n}` stands for a number.
import ./book
import ./equivalents { Equivalents }

const number_mark = `{n}`
const all_digits = "0123456789０１２３４５６７８９〇零一二两三四五六七八九十百千万"

// The keys of the characters that a number is made of.
pub data Digits { keys: Set<Char> }

pub fn Digits.of(same: Equivalents) -> Digits {
  Digits { keys: Set.of(all_digits.char_list().map(char => same.key(char))) }
}

pub fn Digits.has(self, key: Char) -> Bool { @keys.has(key) }

pub fn Digits.count_at_start(self, text: [Char]) -> Size {
  text.find_where(key => not @has(key)) else text.size
}

pub fn Digits.count_at_end(self, text: [Char]) -> Size {
  text.size - 1 - (text.find_last_where(key => not @has(key)) else -1)
}

pub fn Digits.longest_run(self, text: [Char]) -> Size {
  var longest = 0, size = 0
  for key in text {
    size = if @has(key) { size + 1 } else { 0 }
    longest = max(longest, size)
  }

  longest
}

// The keys before the first number, and those after each number. Any of these can be empty.
pub data Pattern { opening: List<Char>, after_numbers: List<List<Char>> }

// The marks are found first, since neither layout nor an equivalent can be part of one.
pub fn parse(line: Str, same: Equivalents) -> Pattern {
  parts = line.split_text(number_mark).map(part => {
    part.char_list().filter(char => not book.is_layout(char)).map(char => same.key(char))
  })

  Pattern { opening: parts[0], after_numbers: parts[1..] }
}

pub fn Pattern.has_number(self) -> Bool { not @after_numbers.is_empty() }

pub fn Pattern.has_wording(self) -> Bool {
  not @opening.is_empty() or @after_numbers.any(wording => not wording.is_empty())
}

// Whether the text from `start` to `end` is one or more digits, and then `wording`.
spec fn is_number_then(
  wording: [Char],
  text: [Char],
  start: Int,
  end: Int,
  digits: Digits,
) -> Bool {
  0 <= start < end - wording.size
    and end <= text.size
    and text[end - wording.size..].starts_with(wording)
    and every at in start..end - wording.size { digits.keys.has(text[at]) }
}

// Whether the text up to `end` is the pattern's opening, and then its first `count` numbers with
// the wording after each.
spec fn Pattern.fits(self, count: Int, text: [Char], end: Int, digits: Digits) -> Bool {
  if not 0 < count <= @after_numbers.size {
    return end == @opening.size and text.starts_with(@opening)
  }

  any start in 0..end {
    @fits(count - 1, text, start, digits)
      and is_number_then(@after_numbers[count - 1], text, start, end, digits)
  }
}

// Returns each place where the text has just had a number and then `wording`, if the number begins
// at one of the `starts`.
fn ends_after_number(starts: [Size], wording: [Char], text: [Char], digits: Digits) -> List<Size> {
  proved require starts.is_sorted()
  claim result.is_sorted()
  claim every end: Size {
    result.has(end) == starts.any(start => is_number_then(wording, text, start, end, digits))
  }

  var ends = List<Size>(), at = 0
  spec var from = 0
  for index, start in starts {
    invariant ends.is_sorted() and every end in ends { end <= at + wording.size }
    invariant at == 0
      or (starts[..index].has(from) and (at >= text.size or not digits.keys.has(text[at])))
    invariant every place in from..at { place < text.size and digits.keys.has(text[place]) }

    // A later start among the same digits would only find the same ends again.
    if start < at { continue }
    at = start
    spec from = start
    while at < text.size and digits.has(text[at]) {
      invariant ends.is_sorted() and every end in ends { end <= at + wording.size }
      invariant every end: Size {
        ends.has(end)
          == (starts[..index].any(done => is_number_then(wording, text, done, end, digits))
            or (end <= at + wording.size and is_number_then(wording, text, start, end, digits)))
      }

      at += 1
      if text[at..].starts_with(wording) { ends.push(at + wording.size) }
    }
  }

  ends
}

// Returns the size of each start of the text that fits the pattern, shortest first. A number
// needn't take every digit that it could, as the wording or the story after it may begin with some.
pub fn Pattern.sizes_at_start(self, text: [Char], digits: Digits) -> List<Size> {
  // Any numbers fit, whatever their digits and lengths, and nothing else does.
  claim every size: Size {
    result.has(size) == @fits(@after_numbers.size, text, size, digits)
  }

  // Without a number, it's just the wording that's compared.
  claim if @after_numbers.is_empty() {
    result == if text.starts_with(@opening) { [@opening.size] } else { [] }
  }

  var sizes: List<Size> = if text.starts_with(@opening) { [@opening.size] } else { [] }
  for wording in @after_numbers { sizes = ends_after_number(sizes, wording, text, digits) }

  sizes
}
