// Maps each store chapter to the stretches of the master that it has.
import ./book { Book }
import ./passages { Passage }
import ./span { Span }

// Returns a list for each of the store's chapters, in the order that a reader meets them.
pub fn of(store: Book, all: [Passage]) -> List<List<Span>> {
  var sources = List.filled(store.chapters.size, List<Span>())
  for passage in all {
    held = passage.store()
    (first, last) = (store.letters[held.start].chapter, store.letters[held.end - 1].chapter)
    for chapter in Int(first)..=Int(last) {
      if passage.master_for(store.chapter_span(chapter)) is some(span) {
        sources[chapter].push(span)
      }
    }
  }

  sources
}
