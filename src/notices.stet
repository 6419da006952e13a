// Known store notices, such as a plea for votes, which are taken out before the texts are compared.
import ./align
import ./book { Break }
import ./equivalents { Equivalents }
import ./links { Link }
import ./notice_digits
import ./notice_readings { Reader }
import ./notice_rows { Footholds, Row, is_story, margin, rows_of }
import ./pattern { Digits, Pattern }
import ./places { Place, are_in_step, place_of }
import ./runs { Texts, min_match }
import ./span { Span }

// A number could be cut after any of its digits. Trying more places than this is too slow.
pub const max_cuts = 100

// The notices, under each key that they can start with. There are no digits unless one has a
// number.
pub type Notices { by_first: Map<Char, List<Pattern>>, pub readonly digits: Digits }

// A line with nothing but numbers, which would be found all through the story.
pub data BadLine { line: Int }

pub fn Notices.new() -> Notices { Notices { by_first: Map(), digits: Digits { keys: Set() } } }

// Each line that isn't blank is a notice.
pub fn parse(text: Str, same: Equivalents) -> Notices {
  var known = Notices()
  for index, line in book.lines_of(text) {
    notice = pattern.parse(line, same)
    if notice.has_number() { known.digits = Digits.of(same) }
    if notice.has_wording() {
      firsts = if notice.opening.first() is some(key) { [key] } else { known.digits.keys.keys() }
      for key in firsts { known.by_first.get_or_insert(key, []).push(notice) }
    } else if notice.has_number() {
      fail BadLine { line: index + 1 }
    }
  }

  known
}

pub fn Notices.can_start(self, key: Char) -> Bool { @by_first.has(key) }

// Returns the sizes of the notices that a text starts with, longest first.
pub fn Notices.sizes_at_start(self, text: [Char]) -> List<Size> {
  candidates = @by_first.get(text[0]) else return []
  candidates.flat_map(notice => notice.sizes_at_start(text, @digits)).sorted_by(size => -size)
}

// Returns the longest of a notice's `sizes`, unless its last digits are the start of another
// notice, and the two then cover more of the text.
fn Notices.size_before_next(self, sizes: [Size], text: [Char]) -> Size {
  longest = sizes[0]
  first_digit = longest - @digits.count_at_end(text[..longest])
  var best = longest, reach = longest
  for size in sizes.filter(size => first_digit <= size < text.size).first_items(max_cuts) {
    if @sizes_at_start(text[size..]).first() is some(next) and size + next > reach {
      (best, reach) = (size, size + next)
    }
  }

  best
}

// Does what `sizes_at_start` does, for a search that goes forward through the text. A notice that
// opens among some digits but doesn't fit can't start later among them either. Trying it at each
// would be quadratic, so `ruled_out` has where those digits end.
fn Notices.sizes_at(
  self,
  text: [Char],
  at: Size,
  edit ruled_out: Map<Pattern, Size>,
) -> List<Size> {
  candidates = @by_first.get(text[at]) else return []
  var sizes = List<Size>()
  for notice in candidates {
    if not text[at..].starts_with(notice.opening) { continue }
    if ruled_out.get(notice) is some(end) and at < end { continue }
    own = notice.sizes_at_start(text[at..], @digits)
    if own.is_empty() { ruled_out[notice] = at + @digits.count_at_start(text[at..]) }
    sizes.append(own)
  }

  sizes.sorted_by(size => -size)
}

fn Notices.find(self, text: [Char]) -> List<Span> {
  var found = List<Span>(), at = 0, ruled_out = Map<Pattern, Size>()
  while at < text.size {
    sizes = @sizes_at(text, at, edit ruled_out)
    if sizes.is_empty() {
      at += 1
    } else {
      size = @size_before_next(sizes, text[at..])
      found.push(Span(at, at + size))
      at += size
    }
  }

  found
}

// Returns the store's own notices in a row, if the text on both sides of it settles that.
fn settle(row: Row, reader: Reader, texts: Texts, links: [Link]) -> List<Span>? {
  near = row.footholds(margin, texts, links)
  further = row.footholds(margin + min_match, texts, links)
  far = Footholds { before: further.before else near.before, after: further.after else near.after }

  // Past an edit, a notice and the stock phrase beside it may match where the author has them both.
  is_steady = are_in_step(far.before, near.before) and are_in_step(near.after, far.after)
  if not is_steady and reader.read_between(row, far) is some(skipped) { return skipped }
  reader.read_between(row, near)
}

// Whether a notice in the row is matched, with only a small edit between it and the story on one
// side.
fn follows_on(notice: Span, row: Row, texts: Texts, links: [Link]) -> Bool {
  near = row.footholds(margin, texts, links)
  [near.before, near.after].any(foothold => {
    foothold is some(place)
      and 0 < place.store < texts.store.size
      and are_in_step(place, place_of(notice, links))
  })
}

// Returns the `inserted` notices, without any `doubtful` one that would be the store's only copy of
// the author's words. The rest of those that were `found` are copies already.
fn without_only_copies(
  inserted: [Span],
  doubtful: Set<Span>,
  found: [Span],
  links: [Link],
) -> List<Span> {
  skipped = Set.of(inserted)
  others = found.filter(span => not skipped.has(span))
  var spare = List<Span>()
  var copied = Set.of(others.filter_map(span => place_of(span, links)?.master))
  for span in inserted {
    if doubtful.has(span)
        and place_of(span, links) is some(place)
        and not copied.has(place.master) {
      copied.add(place.master)
    } else {
      spare.push(span)
    }
  }

  spare
}

// Returns the notices that the store inserted. The author may have written some or all of the same
// words, and taking those out would make them look lost.
pub fn Notices.inserted(self, texts: Texts, master_breaks: [Break]) -> List<Span> {
  longest = @find(texts.store)
  if longest.is_empty() { return longest }
  with_notices = align.align(texts, master_breaks, asides: longest)
  found =
    longest.map(span => notice_digits.trim(span, self, texts.store, with_notices, master_breaks))
  var inserted = List<Span>(), doubtful = Set<Span>()
  reader = Reader { known: self, texts, breaks: master_breaks }
  var followed = reader.follow(Place { store: 0, master: 0 })
  for row in rows_of(found, texts.store.size) {
    if followed.skipped_in(row) is none
        and row.footholds(margin, texts, with_notices).before is some(place) {
      followed = reader.follow(place)
    }

    if (followed.skipped_in(row) else settle(row, reader, texts, with_notices)) is some(skipped) {
      inserted.extend(skipped)
      continue
    }

    // Beside text that was lost, moved or added, a notice is judged by one side alone.
    for notice in row.notices.filter(span => not is_story(span, with_notices)) {
      inserted.push(notice)
      if follows_on(notice, row, texts, with_notices) { doubtful.add(notice) }
    }
  }

  without_only_copies(inserted, doubtful, found, with_notices)
}
