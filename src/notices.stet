// The list of known store notices, such as a plea for votes, and where a text has their wording.
// notice_owners.stet decides which of those the store put in.
import ./book
import ./equivalents { Equivalents }
import ./pattern { Digits, Pattern }
import ./span { Span }

// A number could be cut after any of its digits. Trying more places than this is too slow.
pub const max_cuts = 100

// The notices, under each key that they can start with. There are no digits unless one has a
// number.
pub type Notices { by_first: Map<Char, List<Pattern>>, pub readonly digits: Digits }

// A line with nothing but numbers, which would be found all through the story.
pub data BadLine { line: Int }

pub fn Notices.new() -> Notices { Notices { by_first: Map(), digits: Digits { keys: Set() } } }

// Each line that isn't blank is a notice.
pub fn parse(text: Str, same: Equivalents) -> Notices {
  var known = Notices()
  for index, line in book.lines_of(text) {
    notice = pattern.parse(line, same)
    if notice.has_number() { known.digits = Digits.of(same) }
    if notice.has_wording() {
      firsts = if notice.opening.first() is some(key) { [key] } else { known.digits.keys.keys() }
      for key in firsts { known.by_first.get_or_insert(key, []).push(notice) }
    } else if notice.has_number() {
      fail BadLine { line: index + 1 }
    }
  }

  known
}

pub fn Notices.can_start(self, key: Char) -> Bool { @by_first.has(key) }

// Returns the sizes of the notices that a text starts with, longest first.
pub fn Notices.sizes_at_start(self, text: [Char]) -> List<Size> {
  candidates = @by_first.get(text[0]) else return []
  candidates.flat_map(notice => notice.sizes_at_start(text, @digits)).sorted_by(size => -size)
}

// Returns the longest of a notice's `sizes`, unless its last digits are the start of another
// notice, and the two then cover more of the text.
fn Notices.size_before_next(self, sizes: [Size], text: [Char]) -> Size {
  longest = sizes[0]
  first_digit = longest - @digits.count_at_end(text[..longest])
  var best = longest, reach = longest
  for size in sizes.filter(size => first_digit <= size < text.size).first_items(max_cuts) {
    if @sizes_at_start(text[size..]).first() is some(next) and size + next > reach {
      (best, reach) = (size, size + next)
    }
  }

  best
}

// Does what `sizes_at_start` does, for a search that goes forward through the text. A notice that
// opens among some digits but doesn't fit can't start later among them either. Trying it at each
// would be quadratic, so `ruled_out` has where those digits end.
fn Notices.sizes_at(
  self,
  text: [Char],
  at: Size,
  edit ruled_out: Map<Pattern, Size>,
) -> List<Size> {
  candidates = @by_first.get(text[at]) else return []
  var sizes = List<Size>()
  for notice in candidates {
    if not text[at..].starts_with(notice.opening) { continue }
    if ruled_out.get(notice) is some(end) and at < end { continue }
    own = notice.sizes_at_start(text[at..], @digits)
    if own.is_empty() { ruled_out[notice] = at + @digits.count_at_start(text[at..]) }
    sizes.append(own)
  }

  sizes.sorted_by(size => -size)
}

// Returns the longest notice at each place, going forward, whoever wrote it.
pub fn Notices.find(self, text: [Char]) -> List<Span> {
  var found = List<Span>(), at = 0, ruled_out = Map<Pattern, Size>()
  while at < text.size {
    sizes = @sizes_at(text, at, edit ruled_out)
    if sizes.is_empty() {
      at += 1
    } else {
      size = @size_before_next(sizes, text[at..])
      found.push(Span(at, at + size))
      at += size
    }
  }

  found
}
