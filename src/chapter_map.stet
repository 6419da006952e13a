// Maps each store chapter to the stretches of the master that it has.
import ./book { Book }
import ./passages { Passage }
import ./span { Span }

// Whether no master character is in two stretches, of the same chapter or of different ones.
pub spec fn are_apart(sources: [List<Span>]) -> Bool {
  every chapter, spans in sources {
    every at, span in spans {
      every later in at + 1..spans.size { span.is_apart(spans[later]) }
        and every next in chapter + 1..sources.size {
          every other in sources[next] { span.is_apart(other) }
        }
    }
  }
}

// Whether a master character is in the map under the chapter that has this store character.
pub spec fn has(sources: [List<Span>], store: Book, master_at: Int, store_at: Int) -> Bool {
  store.letters.get(store_at) is some(letter)
    and sources.get(letter.chapter) is some(spans)
    and spans.any(span => span.has(master_at))
}

// Returns the stretches of the master that a part of the store has.
fn sources_of(part: Span, all: [Passage]) -> List<Span> {
  proved require passages.follow_store(all)
  claim every span in result { all.any(passage => passage.gives(part, span)) }
  claim every passage in all {
    every link in passage.links, master_at: Int, store_at: Int {
      if link.pairs(master_at, store_at)
          and link.master.size() == link.store.size()
          and part.has(store_at) {
        result.any(span => span.has(master_at))
      }
    }
  }

  claim if passages.are_apart(all) {
    every at, span in result {
      every later in at + 1..result.size { span.is_apart(result[later]) }
    }
  }

  first = all.partition_point(passage => passage.store().end <= part.start)
  end = all.partition_point(passage => passage.store().start < part.end)
  var spans = List<Span>()
  for at in first..end {
    invariant every span in spans {
      any done in first..at { all[done].gives(part, span) }
    }

    if all[at].master_for(part) is some(span) { spans.push(span) }
  }

  spans
}

// Returns a list for each of the store's chapters, in the order that a reader meets them.
pub fn of(store: Book, all: [Passage]) -> List<List<Span>> {
  proved require passages.follow_store(all)
  claim result.size == store.chapters.size
  claim if passages.are_apart(all) { are_apart(result) }
  claim every chapter, spans in result {
    every span in spans {
      all.any(passage => passage.gives(store.chapter_span(chapter), span))
    }
  }

  claim every passage in all {
    every link in passage.links, master_at: Int, store_at: Int {
      if link.pairs(master_at, store_at)
          and link.master.size() == link.store.size()
          and store_at < store.letters.size {
        has(result, store, master_at, store_at)
      }
    }
  }

  List.filled_by(store.chapters.size, chapter => sources_of(store.chapter_span(chapter), all))
}
