// Reads the store as the master's text with notices put in, which shows whose each notice is.
//
// There are two searches. `follow` goes as far as it can with no edits, and `read_between` allows
// small edits between two known places.
import ./book { Break }
import ./notice_rows { Footholds, Row, margin }
import ./notices { Notices, max_cuts }
import ./places { Place }
import ./runs { Texts, max_edit, min_match }
import ./span { Span }

// The most notices that can be in doubt at once.
const max_row = 32

// Whether it's quick enough to try every choice among this many notices, whose numbers could be cut
// in this many places.
fn can_try_all(notice_count: Size, cut_count: Size) -> Bool {
  notice_count <= max_row and cut_count <= max_cuts
}

// What a store is read by. `breaks` are the master's.
pub data Reader { known: read Notices, texts: Texts, breaks: [Break] }

// Notices that could be taken out of some of the store, to leave the master's text, apart from the
// characters that the store has `dropped` and `added`.
type Reading { skipped: List<Span> = [], cost: Int = 0, dropped: Size = 0, added: Size = 0 }

// Stores put their notices at the ends of chapters, paragraphs and sentences, in that order.
fn Reading.skipping(self, notice: Span, place: Break) -> Reading {
  Reading { ..self, skipped: @skipped + [notice], cost: @cost + Break.all.size - Int(place) }
}

fn Reading.rank(self) -> (Int, Int) { (@dropped + @added, @cost) }

// Among readings that have got to one place in the store, the best for each place in the master.
type Rivals = Map<Size, Reading>

// Returns whether the reading is the best so far.
fn offer(edit best: Rivals, master_at: Size, take reading: Reading) -> Bool {
  if best.get(master_at) is some(rival) and rival.rank() <= reading.rank() { return false }
  best[master_at] = reading
  true
}

// The readings that are under way, by the place in the store that they've got to.
type Search { ahead: Map<Size, Rivals> }

fn Search.new(start: Place) -> Search {
  var search = Search { ahead: Map() }
  search.add(start, Reading {})
  search
}

fn Search.add(edit self, to: Place, take reading: Reading) {
  _ = offer(edit @ahead.get_or_insert(to.store, Map()), to.master, reading)
}

// Returns the first place in the store that any reading has got to.
fn Search.nearest(self) -> Size? {
  var nearest: Size? = none
  for at, _ in @ahead { nearest = min(at, nearest else at) }
  nearest
}

fn Search.remove_at(edit self, at: Size) -> Rivals {
  @ahead.swap_remove(at) else panic("a reading has got to this place")
}

// Takes a reading one step on from a place. It can skip a notice of any of these `sizes`, or match
// the master's next character.
fn Search.skip_or_match(
  edit self,
  from: Place,
  reading: Reading,
  sizes: [Size],
  texts: Texts,
  breaks: [Break],
) {
  for size in sizes {
    notice = Span(from.store, from.store + size)
    @add(Place { ..from, store: notice.end }, reading.skipping(notice, breaks[from.master]))
  }

  if texts.master.get(from.master) == texts.store[from.store] {
    @add(Place { store: from.store + 1, master: from.master + 1 }, reading)
  }
}

// Counts the characters from a place that the texts share, up to one that could start a notice.
fn Reader.story_size(self, from: Place) -> Size {
  (store, master) = (@texts.store[from.store..], @texts.master[from.master..])
  var size = 0
  while store.get(size) is some(key) and master.get(size) == key and not @known.can_start(key) {
    size += 1
  }

  size
}

// Returns the sizes of the notices at a place in the store, or none if the readings there would
// have too much choice.
fn Reader.sizes_to_try(self, at: Size, readings: Rivals) -> List<Size>? {
  var in_doubt = 0
  for _, reading in readings { in_doubt = max(in_doubt, reading.skipped.size) }

  // The digits are counted first, since fitting a notice at each of a long run would be quadratic.
  text = @texts.store[at..]
  digit_count = @known.digits.count_at_start(text.first_items(max_cuts + 1))
  if not can_try_all(in_doubt, digit_count) { return none }
  sizes = @known.sizes_at_start(text)
  if can_try_all(in_doubt, sizes.size) { sizes } else { none }
}

// The store's own notices, up to `end` and perhaps a little further.
pub type Followed { skipped: List<Span>, end: Size }

// Follows the store from a place, for as long as it's exactly the master with notices put in.
pub fn Reader.follow(self, from: Place) -> Followed {
  var search = Search(from), reached = from.master
  var skipped = List<Span>(), passed = List<Place>()
  while search.nearest() is some(nearest) {
    var at = nearest, readings = search.remove_at(nearest)

    // An only reading is right so far, and has nothing to choose until a notice could start.
    if search.ahead.is_empty() and readings.entry_list() is [only] {
      place = Place { store: at, master: only.key }
      skipped.extend(only.value.skipped)
      passed.push(place)
      size = @story_size(place)
      (at, reached) = (at + size, place.master + size)
      readings = Map.of_pairs([(reached, Reading {})])
    }

    if at == @texts.store.size {
      last = readings.get(@texts.master.size) else break
      return Followed { skipped: skipped + last.skipped, end: at }
    }

    sizes = @sizes_to_try(at, readings) else break
    for master_at, reading in readings {
      search.skip_or_match(Place { store: at, master: master_at }, reading, sizes, @texts, @breaks)
    }
  }

  // The last few characters may have agreed by chance.
  end = passed.last_where(place => reached - place.master >= margin + min_match)?.store
  Followed { skipped, end: end else from.store }
}

// Returns the notices that were skipped in a row, if the store was followed past it.
pub fn Followed.skipped_in(self, row: Row) -> List<Span>? {
  if @end < row.notices[row.notices.size - 1].end { return none }
  first = @skipped.partition_point(span => span.end <= row.notices[0].start)
  @skipped[first..@skipped.partition_point(span => span.end <= row.room.end)]
}

// Adds the readings in which the store goes on to drop some of the master, short of `end`.
fn offer_drops(edit best: Rivals, end: Size, limit: Size) {
  for start, reading in copy best {
    for size in 1..=min(limit - reading.dropped, end - start) {
      shorter = Reading { ..reading, dropped: reading.dropped + size }
      if not offer(edit best, start + size, shorter) { break }
    }
  }
}

// Whether a `part` of a notice leaves out a digit at either end of it.
fn Reader.cuts_number(self, notice: Span, part: Span) -> Bool {
  (notice.start < part.start and @known.digits.has(@texts.store[notice.start]))
    or (part.end < notice.end and @known.digits.has(@texts.store[notice.end - 1]))
}

// Whether taking this part out of the store leaves a break in the master, or else the characters
// that the master has on both sides of that place.
fn Reader.leaves_clean_join(self, part: Span, master_at: Size) -> Bool {
  @breaks[master_at] != :unbroken
    or (@texts.store.get(part.start - 1) == @texts.master[master_at - 1]
      and @texts.store.get(part.end) == @texts.master[master_at])
}

// Whether a reading that has edits can skip `size` characters of a notice. If it could cut a number
// anywhere, any digit in a dropped line could be matched to one of the number's, to save an edit.
fn Reader.can_skip_part(self, notice: Span, from: Place, size: Size) -> Bool {
  part = Span(from.store, from.store + size)
  not @cuts_number(notice, part) or @leaves_clean_join(part, from.master)
}

// Returns the best reading from one place to another that drops no more than `limit` characters,
// and adds no more. None of those is in the `row`, since a notice that's only like the master's
// text is the store's.
fn Reader.best_reading(self, row: Row, start: Place, end: Place, limit: Size) -> Reading? {
  up_to_end = Texts { master: @texts.master[..end.master], store: @texts.store[..end.store] }
  var search = Search(start)
  while search.nearest() is some(at) {
    var readings = search.remove_at(at)
    notice = row.notices.first_where(span => span.has(at))
    if notice is none or notice?.start == at { offer_drops(edit readings, end.master, limit) }
    if at == end.store { return readings.swap_remove(end.master) }

    fitting = @known.sizes_at_start(up_to_end.store[at..])
    for master_at, reading in readings {
      from = Place { store: at, master: master_at }
      sizes = fitting.filter(size => {
        whole = notice else return true
        limit == 0 or @can_skip_part(whole, from, size)
      })

      search.skip_or_match(from, reading, sizes, up_to_end, @breaks)
      if notice is none and reading.added < limit {
        search.add(Place { ..from, store: at + 1 }, Reading { ..reading, added: reading.added + 1 })
      }
    }
  }

  none
}

// Returns the notices to take out around a row, if the store then reads as the master does between
// the footholds, apart from small edits.
pub fn Reader.read_between(self, row: Row, footholds: Footholds) -> List<Span>? {
  (start, end) = (try footholds.before, try footholds.after)
  store = @texts.store[start.store..end.store]
  if not 0 <= end.master - start.master <= store.size + max_edit { return none }
  if not can_try_all(row.notices.size, @known.digits.longest_run(store)) { return none }

  // Most edits are far smaller than the limit, and a low one is much quicker to try.
  for limit in [0, 2, 8, max_edit] {
    if @best_reading(row, start, end, limit) is some(reading) { return reading.skipped }
  }

  none
}
