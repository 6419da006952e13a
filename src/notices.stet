// Known store notices, such as a plea for votes, which are taken out before the texts are compared.
import ./align
import ./book { Break }
import ./equivalents { Equivalents }
import ./links { Link }
import ./runs { Texts }
import ./seeds { seed_size }
import ./span { Span }

// The notices' keys, grouped by their first key, with the longest first.
pub type Notices { by_first: Map<Char, List<List<Char>>> }

// Each line that isn't blank is a notice.
pub fn parse(text: Str, same: Equivalents) -> Notices {
  var all = List<List<Char>>()
  for line in text.lines() {
    keys = line.char_list().filter(char => not book.is_layout(char)).map(char => same.key(char))
    if not keys.is_empty() { all.push(keys) }
  }

  Notices { by_first: all.sorted_by(keys => -keys.size).group_by(keys => keys[0]) }
}

fn Notices.size_at_start(self, text: [Char]) -> Size? {
  candidates = try @by_first.get(text[0])
  candidates.first_where(notice => text.starts_with(notice))?.size
}

fn Notices.find(self, text: [Char]) -> List<Span> {
  var found = List<Span>(), at = 0
  while at < text.size {
    if @size_at_start(text[at..]) is some(size) {
      found.push(Span(at, at + size))
      at += size
    } else {
      at += 1
    }
  }

  found
}

// Whether this part of the store matches the master, along with some of the text next to it.
fn is_story(span: Span, links: [Link]) -> Bool {
  link = links.get(links.partition_point(link => link.store.end < span.end)) else return false
  link.wording == :same
    and link.store.start <= span.start
    and link.store.size() >= span.size() + seed_size
}

// Returns the notices that the store inserted. The author may have written the same words, and
// taking those out would make them look lost.
pub fn Notices.inserted(self, texts: Texts, master_breaks: [Break]) -> List<Span> {
  found = @find(texts.store)
  if found.is_empty() or @find(texts.master).is_empty() { return found }
  with_notices = align.align(texts, master_breaks)
  found.filter(span => not is_story(span, with_notices))
}
