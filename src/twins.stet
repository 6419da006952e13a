// Where the master has a passage twice, gives each of the store's copies a twin of its own.
//
// A copy that was moved away from its context matches either twin. If it takes the one that another
// copy has, the passage looks repeated, and its own twin looks lost. So spare copies are matched
// again, against just the master text that's left over.
import ./anchors { min_recurring_match }
import ./book { Break }
import ./coverage { Coverage }
import ./distinctive
import ./ends { End }
import ./runs { Run, Texts, master_of, min_match, store_of }
import ./seams
import ./seeds { Index }
import ./span { Span }
import ./stretches

// Copies that chose the same twin try again in the next round. Most are settled each time, so this
// limit only keeps a hostile store from taking quadratic time.
const max_rounds = 32

// Which of two matches keeps the master text that both have.
table Keeper | sign: Int {
  longer     | -1
  shorter    | 1
}

// A spare copy is store text whose master text another match keeps. `whole` is the match that it's
// part of.
type Spare { store: Span, whole: Span }

// Returns the spare copies that could have a twin, in the store's order.
fn spares_of(
  matches: [Run],
  keeper: Keeper,
  master_size: Size,
  index: Index,
  breaks: [Break],
) -> List<Spare> {
  var spares = List<Spare>(), is_taken = List.filled(master_size, false)
  for group in runs.groups(matches).sorted_by(group => keeper.sign * master_of(group).size()) {
    whole = master_of(group)
    for stretch in stretches.of(is_taken[whole.start..whole.end]) {
      if not stretch.value or stretch.span.size() < min_match { continue }
      taken = stretch.span.shift(whole.start)
      spare = runs.clip(group, taken.start, taken.end)
      if not distinctive.rules_out_twin(spare, index, breaks) {
        spares.push(Spare { store: store_of(spare), whole: store_of(group) })
      }
    }

    is_taken[whole.start..whole.end].fill(true)
  }

  spares.sorted_by(spare => spare.store.start)
}

// Parts of a text, one after another. `origins` has each character's position in that text.
type Cuttings { text: List<Char>, origins: List<u32> }

// The separator has to be in neither of the texts that are compared, so that no run crosses it.
fn Cuttings.new(text: [Char], spans: [Span], separator: Char) -> Cuttings {
  var cuttings = Cuttings { text: [], origins: [] }
  for span in spans {
    for at in span.start..=span.end {
      cuttings.text.push(if at < span.end { text[at] } else { separator })
      cuttings.origins.push(u32(at))
    }
  }

  cuttings
}

// Returns the runs that the spares share with the master's unmatched text, in the store's order.
fn match_again(spares: [Spare], texts: Texts, breaks: [Break], matched: Coverage) -> List<Run> {
  holes = matched.spans_where(count => count == 0).filter(hole => hole.size() >= min_match)
  master = Cuttings(texts.master, holes, '\n')
  store = Cuttings(texts.store, spares.map(spare => spare.store), ' ')
  left_over = Texts { master: master.text, store: store.text }
  var found = anchors.fit(left_over, anchors.find_even_if_stock(left_over, Index(master.text)))
  seams.move_to_breaks(edit found, left_over, master.origins.map(at => breaks[at]))
  found.map(run => Run {
    ..run,
    master: master.origins[run.master],
    store: store.origins[run.store],
  })
}

// Returns `span`, stretched to each end of `whole` that it's within a stock phrase of.
fn snap(span: Span, whole: Span) -> Span {
  Span(
    if span.start - whole.start < min_match { whole.start } else { span.start },
    if whole.end - span.end < min_match { whole.end } else { span.end },
  )
}

// Returns the matches with some spares moved to their twins, or none if no spare has one.
fn move_spares(
  matches: [Run],
  keeper: Keeper,
  texts: Texts,
  index: Index,
  breaks: [Break],
) -> List<Run>? {
  spares = spares_of(matches, keeper, texts.master.size, index, breaks)
  if spares.is_empty() { return none }

  var matched = Coverage(texts.master.size, matches), moved = List<Run>()
  var is_released = List.filled(texts.store.size, false)
  found = match_again(spares, texts, breaks, matched)
  for spare in spares {
    start = found.partition_point(run => run.store < spare.store.start)
    end = found.partition_point(run => run.store < spare.store.end)
    for twin in runs.groups(found[start..end]) {
      size = twin.sum(run => run.size)
      if size < min_match or twin.any(run => matched.has_any(run.master_span())) { continue }
      for run in twin { matched.add(run.master_span()) }
      released = snap(store_of(twin), spare.whole)
      is_released[released.start..released.end].fill(true)

      // A twin that's too short to be a match still explains why the store has this wording again.
      if size >= min_recurring_match { moved.extend(twin) }
    }
  }

  if not is_released.has(true) { return none }
  (moved + runs.without(matches, is_released)).sorted_by(run => run.store)
}

// A copy that has moved may have left its first or last words to its neighbor. That's unless
// there's unmatched store text beside it, which will fill the hole.
fn take_back_words(edit matches: [Run], texts: Texts) {
  var matched = Coverage(texts.master.size, matches)
  for at, run in matches {
    for end in End.all {
      if not texts.gap_beside(matches, at, end).is_empty()
          and matched.hole_beside(run, end, seams.max_hole) is some(hole) {
        matched.add(hole)
      }
    }
  }

  seams.repair(edit matches, texts, matched)
}

// Returns the matches in the store's order.
pub fn separate(take matches: List<Run>, texts: Texts, index: Index, breaks: [Break]) -> List<Run> {
  for _ in 0..max_rounds {
    // The longer match has the context. But if the twins differ a little, it may be the wrong one.
    matches = move_spares(matches, :longer, texts, index, breaks)
      else move_spares(matches, :shorter, texts, index, breaks)
      else break
    take_back_words(edit matches, texts)
  }

  matches
}
