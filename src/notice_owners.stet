// Decides which notices are the store's own, to be taken out before the texts are compared.
//
// The author may have written some or all of the same words, and taking those out would make them
// look lost. Each row of notices is judged by the first of these methods that has an answer:
// 1. Following the store from further back. This needs no match beside the row, so only it copes
//    with lines that are too short to match. But it stops at the first edit.
// 2. Reading between the matches on both sides. This allows small edits, and can still choose a
//    shorter notice or number. But the two sides have to be neighbors in the master too.
// 3. Judging each notice alone. This is all that's left beside text that was lost, moved or added.
//    It always has an answer, but can only keep or skip the notices as they were found.
import ./align
import ./book { Break }
import ./links { Link }
import ./notice_digits
import ./notice_readings { Reader }
import ./notice_rows { Footholds, Row, is_story, margin, rows_of }
import ./notices { Notices }
import ./places { Place, are_in_step, place_of }
import ./runs { Texts, min_match }
import ./span { Span }

// Returns the store's own notices in a row, if the text on both sides of it settles that.
fn judge_by_both_sides(row: Row, reader: Reader, links: [Link]) -> List<Span>? {
  near = row.footholds(margin, reader.texts, links)
  further = row.footholds(margin + min_match, reader.texts, links)
  far = Footholds { before: further.before else near.before, after: further.after else near.after }

  // Past an edit, a notice and the stock phrase beside it may match where the author has them both.
  is_steady = are_in_step(far.before, near.before) and are_in_step(near.after, far.after)
  if not is_steady and reader.read_between(row, far) is some(skipped) { return skipped }
  reader.read_between(row, near)
}

// Whether a notice in the row is matched, with only a small edit between it and the story on one
// side.
fn follows_on(notice: Span, row: Row, texts: Texts, links: [Link]) -> Bool {
  near = row.footholds(margin, texts, links)
  [near.before, near.after].any(foothold => {
    foothold is some(place)
      and 0 < place.store < texts.store.size
      and are_in_step(place, place_of(notice, links))
  })
}

// The notices to skip, in order. A `doubtful` one may still turn out to be the author's.
type Verdicts { inserted: List<Span> = [], doubtful: Set<Span> = Set() }

fn Verdicts.judge_each_alone(edit self, row: Row, texts: Texts, links: [Link]) {
  for notice in row.notices.filter(span => not is_story(span, links)) {
    @inserted.push(notice)
    if follows_on(notice, row, texts, links) { @doubtful.add(notice) }
  }
}

// Returns the inserted notices, without any doubtful one that would be the store's only copy of the
// author's words. The rest of those that were `found` are copies already.
fn Verdicts.without_only_copies(self, found: [Span], links: [Link]) -> List<Span> {
  skipped = Set.of(@inserted)
  others = found.filter(span => not skipped.has(span))
  var stores_own = List<Span>()
  var copied = Set.of(others.filter_map(span => place_of(span, links)?.master))
  for span in @inserted {
    if @doubtful.has(span)
        and place_of(span, links) is some(place)
        and not copied.has(place.master) {
      copied.add(place.master)
    } else {
      stores_own.push(span)
    }
  }

  stores_own
}

// Returns the notices that the store inserted, in order.
pub fn inserted(known: Notices, texts: Texts, master_breaks: [Break]) -> List<Span> {
  longest = known.find(texts.store)
  if longest.is_empty() { return longest }

  // The store is matched with its notices still in, to show where in the master each row is.
  links = align.align(texts, master_breaks, asides: longest)
  found = longest.map(span => notice_digits.trim(span, known, texts.store, links, master_breaks))

  reader = Reader { known, texts, breaks: master_breaks }
  var verdicts = Verdicts {}, followed = reader.follow(Place { store: 0, master: 0 })
  for row in rows_of(found, texts.store.size) {
    // Where following has stopped short of this row, it starts again from the story before it.
    if followed.skipped_in(row) is none
        and row.footholds(margin, texts, links).before is some(place) {
      followed = reader.follow(place)
    }

    if (followed.skipped_in(row) else judge_by_both_sides(row, reader, links)) is some(skipped) {
      verdicts.inserted.extend(skipped)
    } else {
      verdicts.judge_each_alone(row, texts, links)
    }
  }

  verdicts.without_only_copies(found, links)
}
