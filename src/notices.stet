// Known store notices, such as a plea for votes, which are taken out before the texts are compared.
import ./align
import ./book { Break }
import ./equivalents { Equivalents }
import ./links { Link }
import ./runs { Texts }
import ./seeds { seed_size }
import ./span { Span }

// How much text on each side of some notices is used to find their place in the master.
const margin = seed_size

// More notices than this in a row are judged one at a time, as trying every choice is too slow.
const max_row = 32

// The notices' keys, grouped by their first key, with the longest first.
pub type Notices { by_first: Map<Char, List<List<Char>>> }

// Each line that isn't blank is a notice.
pub fn parse(text: Str, same: Equivalents) -> Notices {
  var all = List<List<Char>>()
  for line in book.lines_of(text) {
    keys = line.char_list().filter(char => not book.is_layout(char)).map(char => same.key(char))
    if not keys.is_empty() { all.push(keys) }
  }

  Notices { by_first: all.sorted_by(keys => -keys.size).group_by(keys => keys[0]) }
}

// Returns the sizes of the notices that a text starts with, longest first.
fn Notices.sizes_at_start(self, text: [Char]) -> List<Size> {
  candidates = @by_first.get(text[0]) else return []
  candidates.filter_map(notice => if text.starts_with(notice) { notice.size } else { none })
}

fn Notices.find(self, text: [Char]) -> List<Span> {
  var found = List<Span>(), at = 0
  while at < text.size {
    if @sizes_at_start(text[at..]).first() is some(size) {
      found.push(Span(at, at + size))
      at += size
    } else {
      at += 1
    }
  }

  found
}

// Whether this part of the store matches the master, along with some of the text next to it.
fn is_story(span: Span, links: [Link]) -> Bool {
  link = links.get(links.partition_point(link => link.store.end < span.end)) else return false
  link.wording == :same
    and link.store.start <= span.start
    and link.store.size() >= span.size() + seed_size
}

// Cuts the notices into rows, whose members are too close together to have a margin each.
fn rows_of(found: [Span]) -> List<[Span]> {
  var rows = List<[Span]>(), start = 0
  for end in 1..=found.size {
    if end < found.size and found[end].start - found[end - 1].end < 2 * margin { continue }
    rows.push(found[start..end])
    start = end
  }

  rows
}

// Returns the place in the master that a place in the store is matched to.
fn master_place(at: Size, texts: Texts, links: [Link]) -> Size? {
  if at == 0 { return 0 }
  if at == texts.store.size { return texts.master.size }
  link = try links.get(links.partition_point(link => link.store.end <= at))
  if link.wording != :same or not link.store.has(at) { return none }
  link.master.start + at - link.store.start
}

// Notices that could be taken out of some of the store, to leave the master's text.
type Reading { skipped: List<Span> = [], cost: Int = 0 }

// Stores put their notices at the ends of chapters, paragraphs and sentences, in that order.
fn Reading.skipping(self, notice: Span, place: Break) -> Reading {
  Reading { skipped: @skipped + [notice], cost: @cost + Break.all.size - Int(place) }
}

fn offer(edit best: Map<Size, Reading>, master_at: Size, take reading: Reading) {
  if best.get(master_at) is some(rival) and rival.cost <= reading.cost { return }
  best[master_at] = reading
}

// Returns the likeliest notices whose removal turns a part of the store into a part of the master.
fn Notices.difference(
  self,
  store: Span,
  master: Span,
  texts: Texts,
  breaks: [Break],
) -> List<Span>? {
  // For each offset in the store, this has the best reading that gets to each place in the master.
  var readings = List.filled(store.size() + 1, Map<Size, Reading>())
  offer(edit readings[0], master.start, Reading {})
  for offset in 0..store.size() {
    at = store.start + offset
    sizes = @sizes_at_start(texts.store[at..store.end])
    for master_at, reading in replace(edit readings[offset], Map()) {
      for size in sizes {
        skipped = reading.skipping(Span(at, at + size), breaks[master_at])
        offer(edit readings[offset + size], master_at, skipped)
      }

      if master_at < master.end and texts.master[master_at] == texts.store[at] {
        offer(edit readings[offset + 1], master_at + 1, reading)
      }
    }
  }

  readings[store.size()].get(master.end)?.skipped
}

// Returns the notices to take out around a row, if the store then reads just as the master does.
fn Notices.exactly(self, row: [Span], texts: Texts, links: [Link], breaks: [Break]) -> List<Span>? {
  if row.size > max_row { return none }
  store = Span(max(row[0].start - margin, 0), min(row[row.size - 1].end + margin, texts.store.size))
  start = try master_place(store.start, texts, links)
  end = try master_place(store.end, texts, links)
  if start > end { return none }
  @difference(store, Span(start, end), texts, breaks)
}

// Returns the notices that the store inserted. The author may have written some or all of the same
// words, and taking those out would make them look lost.
pub fn Notices.inserted(self, texts: Texts, master_breaks: [Break]) -> List<Span> {
  found = @find(texts.store)
  if found.is_empty() { return found }
  with_notices = align.align(texts, master_breaks)
  rows_of(found).flat_map(row => {
    @exactly(row, texts, with_notices, master_breaks)
      else row.filter(span => not is_story(span, with_notices))
  })
}
