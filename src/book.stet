// Reads a book, which is a master or a store's export, and remembers where each character was.
import unicode
import ./span { Span }

// A file has to be smaller than 4 GiB, so that its lines and columns fit in a u32.
pub const max_file_bytes = (1 << 32) - 1

const heading_mark = "@chapter"

pub type Access = free | paid

pub data Chapter { title: Text, access: Access }

// One character of a book's text. Lines and columns count from 1, and chapters from 0.
pub data Letter { char: Char, line: u32, column: u32, chapter: u32 }

// The letters of all the chapters are in one list, so that matching can ignore where a chapter
// ends.
pub type Book { pub readonly chapters: List<Chapter>, pub readonly letters: List<Letter> }
  claim every letter in @letters { letter.chapter < @chapters.size }
  claim are_in_chapter_order(@letters)

spec fn are_in_chapter_order(letters: [Letter]) -> Bool {
  every at in 0..letters.size, later in at..letters.size {
    letters[at].chapter <= letters[later].chapter
  }
}

pub table Problem     | message: Str {
  text_before_heading | "there's text before the first @chapter line"
  bad_heading         | "expected @chapter, then free or paid, and then any title"
}

pub data BadLine { line: Int, problem: Problem }

// Stores indent, reflow and watermark text as they please, so these characters aren't compared.
pub fn is_layout(char: Char) -> Bool { char.is_space() or unicode.is_default_ignorable(char) }

// Splits any of the input files. A line ends at a carriage return too, but those that come just
// before a line feed are all one ending with it.
pub fn lines_of(text: Str) -> List<Str> {
  text.lines().flat_map(line => line.trim_end_chars("\r").split('\r').list())
}

// Reads what follows the heading mark, such as " paid 第二章".
fn parse_heading(rest: Str) -> Chapter? {
  (word, title) = unicode.split_prefix_where(unicode.trim(rest), char => not char.is_space())
  Chapter { title: unicode.trim(title), access: try Access.from_name(word) }
}

pub fn parse(text: Str) -> Book {
  require text.size <= max_file_bytes

  var book = Book { chapters: [], letters: [] }
  for index, line in lines_of(text) {
    if unicode.trim_where(line, is_layout).strip_prefix(heading_mark) is some(rest) {
      chapter = parse_heading(rest) else fail BadLine { line: index + 1, problem: :bad_heading }
      book.chapters.push(chapter)
    } else {
      book.add_line(line, index + 1)
    }
  }

  book
}

fn Book.add_line(edit self, text: Str, line: Int) {
  var column: u32 = 0
  for char in text.chars {
    column += 1
    if is_layout(char) { continue }
    if @chapters.is_empty() { fail BadLine { line, problem: :text_before_heading } }
    @letters.push(Letter { char, line: u32(line), column, chapter: u32(@chapters.size - 1) })
  }
}

// Takes out some letters, and leaves the rest with their positions. The spans have to be in order.
pub fn Book.remove(edit self, spans: [Span]) {
  claim @chapters == old @chapters
  claim every letter in @letters { (old @letters).has(letter) }
  claim every at, letter in old @letters { spans.any(span => span.has(at)) or @letters.has(letter) }

  var kept = List<Letter>(), start = 0
  for span in spans {
    invariant every at, letter in @letters {
      if at < start { spans.any(other => other.has(at)) or kept.has(letter) }
    }

    kept.extend(@letters[start..span.start])
    start = span.end
  }

  kept.extend(@letters[start..])
  @letters = kept
}

pub fn Book.chapter_span(self, chapter: Int) -> Span {
  claim result.end <= @letters.size
  claim every at, letter in @letters {
    (at < result.start) == (letter.chapter < chapter)
      and (at < result.end) == (letter.chapter <= chapter)
  }

  Span(
    @letters.partition_point(letter => letter.chapter < chapter),
    @letters.partition_point(letter => letter.chapter <= chapter),
  )
}

// Returns the side of the paywall that each letter is on.
pub fn Book.access(self) -> List<Access> {
  claim result.size == @letters.size
  claim every at, letter in @letters { @chapters.get(letter.chapter)?.access == result[at] }

  @letters.map(letter => @chapters[letter.chapter].access)
}

// What ends between two letters, from the weakest break to the strongest.
pub type Break = unbroken | sentence | paragraph | chapter

fn break_between(before: Letter, after: Letter) -> Break {
  if before.chapter != after.chapter { return :chapter }
  if before.line != after.line { return :paragraph }
  if before.char is '。' | '！' | '？' | '”' | '」' { :sentence } else { :unbroken }
}

// Returns the break before each letter, and then the one at the end of the book.
pub fn Book.breaks(self) -> List<Break> {
  List.filled_by(@letters.size + 1, at => {
    if 0 < at < @letters.size { break_between(@letters[at - 1], @letters[at]) } else { :chapter }
  })
}

// Whether some letters include a whole line, given their book's `breaks`.
pub fn has_line(breaks: [Break], span: Span) -> Bool {
  breaks[span.start..span.end + 1].count(kind => kind is :paragraph | :chapter) > 1
}
