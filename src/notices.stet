// Known store notices, such as a plea for votes, which are taken out before the texts are compared.
import ./align
import ./book { Break }
import ./equivalents { Equivalents }
import ./links { Link }
import ./notice_digits
import ./notice_rows { Footholds, Row, is_story, margin, rows_of }
import ./pattern { Digits, Pattern }
import ./places { Place, are_in_step, place_of }
import ./runs { Texts, max_edit, min_match }
import ./span { Span }

// If more notices than this in a row are in doubt, they're judged one at a time, as trying every
// choice is too slow.
const max_row = 32

// The same goes for notices with more digits than this in a row.
const max_digits = 100

// The notices, under each key that they can start with. There are no digits unless one has a
// number.
pub type Notices { by_first: Map<Char, List<Pattern>>, pub readonly digits: Digits }

// A line with nothing but numbers, which would be found all through the story.
pub data BadLine { line: Int }

pub fn Notices.new() -> Notices { Notices { by_first: Map(), digits: Digits { keys: Set() } } }

// Each line that isn't blank is a notice.
pub fn parse(text: Str, same: Equivalents) -> Notices {
  var known = Notices()
  for index, line in book.lines_of(text) {
    notice = pattern.parse(line, same)
    if notice.has_number() { known.digits = Digits.of(same) }
    if notice.has_wording() {
      firsts = if notice.opening.first() is some(key) { [key] } else { known.digits.keys.keys() }
      for key in firsts { known.by_first.get_or_insert(key, []).push(notice) }
    } else if notice.has_number() {
      fail BadLine { line: index + 1 }
    }
  }

  known
}

// Returns the sizes of the notices that a text starts with, longest first.
pub fn Notices.sizes_at_start(self, text: [Char]) -> List<Size> {
  candidates = @by_first.get(text[0]) else return []
  candidates.flat_map(notice => notice.sizes_at_start(text, @digits)).sorted_by(size => -size)
}

// Returns the longest of a notice's `sizes`, unless its last digits are the start of another
// notice, and the two then cover more of the text.
fn Notices.size_before_next(self, sizes: [Size], text: [Char]) -> Size {
  longest = sizes[0]
  first_digit = longest - @digits.count_at_end(text[..longest])
  var best = longest, reach = longest
  for size in sizes.filter(size => first_digit <= size < text.size).first_items(max_digits) {
    if @sizes_at_start(text[size..]).first() is some(next) and size + next > reach {
      (best, reach) = (size, size + next)
    }
  }

  best
}

// Does what `sizes_at_start` does, for a search that goes forward through the text. A notice that
// opens among some digits but doesn't fit can't start later among them either. Trying it at each
// would be quadratic, so `ruled_out` has where those digits end.
fn Notices.sizes_at(
  self,
  text: [Char],
  at: Size,
  edit ruled_out: Map<Pattern, Size>,
) -> List<Size> {
  candidates = @by_first.get(text[at]) else return []
  var sizes = List<Size>()
  for notice in candidates {
    if not text[at..].starts_with(notice.opening) { continue }
    if ruled_out.get(notice) is some(end) and at < end { continue }
    own = notice.sizes_at_start(text[at..], @digits)
    if own.is_empty() { ruled_out[notice] = at + @digits.count_at_start(text[at..]) }
    sizes.append(own)
  }

  sizes.sorted_by(size => -size)
}

fn Notices.find(self, text: [Char]) -> List<Span> {
  var found = List<Span>(), at = 0, ruled_out = Map<Pattern, Size>()
  while at < text.size {
    sizes = @sizes_at(text, at, edit ruled_out)
    if sizes.is_empty() {
      at += 1
    } else {
      size = @size_before_next(sizes, text[at..])
      found.push(Span(at, at + size))
      at += size
    }
  }

  found
}

// Notices that could be taken out of some of the store, to leave the master's text, apart from the
// characters that the store has `dropped` and `added`.
type Reading { skipped: List<Span> = [], cost: Int = 0, dropped: Size = 0, added: Size = 0 }

// Stores put their notices at the ends of chapters, paragraphs and sentences, in that order.
fn Reading.skipping(self, notice: Span, place: Break) -> Reading {
  Reading { ..self, skipped: @skipped + [notice], cost: @cost + Break.all.size - Int(place) }
}

fn Reading.rank(self) -> (Int, Int) { (@dropped + @added, @cost) }

// Returns whether the reading is the best so far.
fn offer(edit best: Map<Size, Reading>, master_at: Size, take reading: Reading) -> Bool {
  if best.get(master_at) is some(rival) and rival.rank() <= reading.rank() { return false }
  best[master_at] = reading
  true
}

// Adds the readings in which the store goes on to drop some of the master, short of `end`.
fn offer_drops(edit best: Map<Size, Reading>, end: Size, limit: Size) {
  for start, reading in copy best {
    for size in 1..=min(limit - reading.dropped, end - start) {
      shorter = Reading { ..reading, dropped: reading.dropped + size }
      if not offer(edit best, start + size, shorter) { break }
    }
  }
}

// Whether a `part` of a notice leaves out a digit at either end of it.
fn Notices.cuts_number(self, notice: Span, part: Span, store: [Char]) -> Bool {
  (notice.start < part.start and @digits.has(store[notice.start]))
    or (part.end < notice.end and @digits.has(store[notice.end - 1]))
}

// Whether taking this part out of the store leaves a break in the master, or else the characters
// that the master has on both sides of that place.
fn leaves_clean_join(part: Span, master_at: Size, texts: Texts, breaks: [Break]) -> Bool {
  breaks[master_at] != :unbroken
    or (texts.store.get(part.start - 1) == texts.master[master_at - 1]
      and texts.store.get(part.end) == texts.master[master_at])
}

// Returns the likeliest notices whose removal turns a part of the store into a part of the master,
// give or take `limit` characters. None of those is in the `row`, since a notice that's only like
// the master's text is the store's.
fn Notices.difference(
  self,
  row: [Span],
  store: Span,
  master: Span,
  limit: Size,
  texts: Texts,
  breaks: [Break],
) -> List<Span>? {
  // For each offset in the store, this has the best reading that gets to each place in the master.
  var readings = List.filled(store.size() + 1, Map<Size, Reading>())
  _ = offer(edit readings[0], master.start, Reading {})
  for offset in 0..=store.size() {
    at = store.start + offset
    notice = row.first_where(span => span.has(at))
    if notice is none or notice?.start == at {
      offer_drops(edit readings[offset], master.end, limit)
    }

    if at == store.end { break }

    sizes = @sizes_at_start(texts.store[at..store.end])
    for master_at, reading in replace(edit readings[offset], Map()) {
      for size in sizes {
        part = Span(at, at + size)

        // Otherwise any digit in a dropped line could be matched to one of the number's, to save an
        // edit.
        is_cut = notice is some(whole) and @cuts_number(whole, part, texts.store)
        if limit > 0 and is_cut and not leaves_clean_join(part, master_at, texts, breaks) {
          continue
        }

        skipped = reading.skipping(part, breaks[master_at])
        _ = offer(edit readings[offset + size], master_at, skipped)
      }

      if master_at < master.end and texts.master[master_at] == texts.store[at] {
        _ = offer(edit readings[offset + 1], master_at + 1, reading)
      }

      if notice is none and reading.added < limit {
        longer = Reading { ..reading, added: reading.added + 1 }
        _ = offer(edit readings[offset + 1], master_at, longer)
      }
    }
  }

  readings[store.size()].get(master.end)?.skipped
}

// Returns the notices to take out around a row, if the store then reads as the master does between
// the footholds, apart from small edits.
fn Notices.between(
  self,
  row: Row,
  footholds: Footholds,
  texts: Texts,
  breaks: [Break],
) -> List<Span>? {
  (start, end) = (try footholds.before, try footholds.after)
  if row.notices.size > max_row or start.master > end.master { return none }
  (store, master) = (Span(start.store, end.store), Span(start.master, end.master))
  if master.size() > store.size() + max_edit { return none }
  if @digits.longest_run(texts.store_part(store)) > max_digits { return none }

  // Most edits are far smaller than the limit, and a low one is much quicker to try.
  for limit in [0, 2, 8, max_edit] {
    if @difference(row.notices, store, master, limit, texts, breaks) is some(skipped) {
      return skipped
    }
  }

  none
}

// Returns the store's own notices in a row, if the text on both sides of it settles that.
fn Notices.settle(self, row: Row, texts: Texts, links: [Link], breaks: [Break]) -> List<Span>? {
  near = row.footholds(margin, texts, links)
  further = row.footholds(margin + min_match, texts, links)
  far = Footholds { before: further.before else near.before, after: further.after else near.after }

  // Past an edit, a notice and the stock phrase beside it may match where the author has them both.
  is_steady = are_in_step(far.before, near.before) and are_in_step(near.after, far.after)
  if not is_steady and @between(row, far, texts, breaks) is some(skipped) { return skipped }
  @between(row, near, texts, breaks)
}

// Counts the characters that two texts start with alike, up to one that could start a notice.
fn Notices.story_size(self, store: [Char], master: [Char]) -> Size {
  var size = 0
  while store.get(size) is some(key) and master.get(size) == key and not @by_first.has(key) {
    size += 1
  }

  size
}

// The store's own notices, up to `end` and perhaps a little further.
type Followed { skipped: List<Span>, end: Size }

// Follows the store from a place, for as long as it's exactly the master with notices put in. That
// needs no footholds, so the lines between the notices can be too short to be matched.
fn Notices.follow(self, from: Place, texts: Texts, breaks: [Break]) -> Followed {
  // For each place ahead in the store, this has the best reading for each place in the master.
  var ahead = Map.of_pairs([(from.store, Map.of_pairs([(from.master, Reading {})]))])
  var skipped = List<Span>(), passed = List<Place>(), at = from.store, reached = from.master
  while not ahead.is_empty() {
    var readings = ahead.swap_remove(at) else Map()

    // An only reading is right so far, and has nothing to choose until a notice could start.
    if ahead.is_empty() and readings.entry_list() is [only] {
      skipped.extend(only.value.skipped)
      passed.push(Place { store: at, master: only.key })
      size = @story_size(texts.store[at..], texts.master[only.key..])
      (at, reached) = (at + size, only.key + size)
      readings = Map.of_pairs([(reached, Reading {})])
    }

    if at == texts.store.size {
      last = readings.get(texts.master.size) else break
      return Followed { skipped: skipped + last.skipped, end: at }
    }

    if not readings.is_empty() and not @read_on(readings, at, edit ahead, texts, breaks) { break }
    at += 1
  }

  // The last few characters may have agreed by chance.
  end = passed.last_where(place => reached - place.master >= margin + min_match)?.store
  Followed { skipped, end: end else from.store }
}

// Takes each of the readings at a place one step further, or returns false if there's too much
// choice.
fn Notices.read_on(
  self,
  readings: Map<Size, Reading>,
  at: Size,
  edit ahead: Map<Size, Map<Size, Reading>>,
  texts: Texts,
  breaks: [Break],
) -> Bool {
  if @digits.count_at_start(texts.store[at..].first_items(max_digits + 1)) > max_digits {
    return false
  }

  sizes = @sizes_at_start(texts.store[at..])
  if sizes.size > max_digits or readings.any((_, reading) => reading.skipped.size > max_row) {
    return false
  }

  for master_at, reading in readings {
    for size in sizes {
      skipping = reading.skipping(Span(at, at + size), breaks[master_at])
      _ = offer(edit ahead.get_or_insert(at + size, Map()), master_at, skipping)
    }

    if texts.master.get(master_at) == texts.store[at] {
      _ = offer(edit ahead.get_or_insert(at + 1, Map()), master_at + 1, reading)
    }
  }

  true
}

// Returns the notices that were skipped in a row, if the store was followed past it.
fn Followed.skipped_in(self, row: Row) -> List<Span>? {
  if @end < row.notices[row.notices.size - 1].end { return none }
  first = @skipped.partition_point(span => span.end <= row.notices[0].start)
  @skipped[first..@skipped.partition_point(span => span.end <= row.room.end)]
}

// Whether a notice in the row is matched, with only a small edit between it and the story on one
// side.
fn follows_on(notice: Span, row: Row, texts: Texts, links: [Link]) -> Bool {
  near = row.footholds(margin, texts, links)
  [near.before, near.after].any(foothold => {
    foothold is some(place)
      and 0 < place.store < texts.store.size
      and are_in_step(place, place_of(notice, links))
  })
}

// Returns the `inserted` notices, without any `doubtful` one that would be the store's only copy of
// the author's words. The rest of those that were `found` are copies already.
fn without_only_copies(
  inserted: [Span],
  doubtful: Set<Span>,
  found: [Span],
  links: [Link],
) -> List<Span> {
  skipped = Set.of(inserted)
  others = found.filter(span => not skipped.has(span))
  var spare = List<Span>()
  var copied = Set.of(others.filter_map(span => place_of(span, links)?.master))
  for span in inserted {
    if doubtful.has(span)
        and place_of(span, links) is some(place)
        and not copied.has(place.master) {
      copied.add(place.master)
    } else {
      spare.push(span)
    }
  }

  spare
}

// Returns the notices that the store inserted. The author may have written some or all of the same
// words, and taking those out would make them look lost.
pub fn Notices.inserted(self, texts: Texts, master_breaks: [Break]) -> List<Span> {
  longest = @find(texts.store)
  if longest.is_empty() { return longest }
  with_notices = align.align(texts, master_breaks, asides: longest)
  found =
    longest.map(span => notice_digits.trim(span, self, texts.store, with_notices, master_breaks))
  var inserted = List<Span>(), doubtful = Set<Span>()
  var followed = @follow(Place { store: 0, master: 0 }, texts, master_breaks)
  for row in rows_of(found, texts.store.size) {
    if followed.skipped_in(row) is none
        and row.footholds(margin, texts, with_notices).before is some(place) {
      followed = @follow(place, texts, master_breaks)
    }

    if (followed.skipped_in(row) else @settle(row, texts, with_notices, master_breaks))
        is some(skipped) {
      inserted.extend(skipped)
      continue
    }

    // Beside text that was lost, moved or added, a notice is judged by one side alone.
    for notice in row.notices.filter(span => not is_story(span, with_notices)) {
      inserted.push(notice)
      if follows_on(notice, row, texts, with_notices) { doubtful.add(notice) }
    }
  }

  without_only_copies(inserted, doubtful, found, with_notices)
}
