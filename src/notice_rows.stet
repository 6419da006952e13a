// Groups the notices that were found into rows, and finds the story on each side of a row.
import ./ends { End }
import ./links { Link }
import ./places { Place, link_for, place_of }
import ./runs { Texts, max_edit }
import ./seeds { seed_size }
import ./span { Span }

// How much text on each side of some notices is used to find their place in the master.
pub const margin = seed_size

// Whether this part of the store matches the master, along with some of the text next to it.
pub fn is_story(span: Span, links: [Link]) -> Bool {
  link_for(span, links) is some(link) and link.store.size() >= span.size() + seed_size
}

// Notices that are too close together to have a margin each. `room` is the part of the store
// between the neighboring rows.
pub data Row { notices: [Span], room: Span }

pub fn rows_of(found: [Span], store_size: Size) -> List<Row> {
  var rows = List<Row>(), start = 0
  for end in 1..=found.size {
    if end < found.size and found[end].start - found[end - 1].end < 2 * margin { continue }
    room = Span(found.get(start - 1)?.end else 0, found.get(end)?.start else store_size)
    rows.push(Row { notices: found[start..end], room })
    start = end
  }

  rows
}

// Returns the first matched place in a row's room, going out from one end past at most a small
// edit. The ends of the store are taken to be those of the master.
fn Row.foothold(self, from: Int, end: End, texts: Texts, links: [Link]) -> Place? {
  for distance in 0..=max_edit + 1 {
    at = from + end.step * distance
    if at <= 0 and @room.start == 0 { return Place { store: 0, master: 0 } }
    if at >= @room.end and @room.end == texts.store.size {
      return Place { store: @room.end, master: texts.master.size }
    }

    if not @room.has(at) { break }
    if place_of(Span(at, at + 1), links) is some(place) { return place }
  }

  none
}

// The story on each side of a row, which shows where in the master the row is.
pub data Footholds { before: Place?, after: Place? }

pub fn Row.footholds(self, distance: Size, texts: Texts, links: [Link]) -> Footholds {
  Footholds {
    before: @foothold(@notices[0].start - distance, :front, texts, links),
    after: @foothold(@notices[@notices.size - 1].end + distance, :back, texts, links),
  }
}
