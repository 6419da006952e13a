// Matches an edited passage in its own place, though the master has its new wording elsewhere.
//
// A status panel may differ from a later one by a single character. If the store changes that
// character, the longest match is with the later panel, which would make it misplaced or a leak.
import ./anchors
import ./book { Break }
import ./coverage { Coverage }
import ./edges { Room }
import ./ends { End }
import ./runs { Run, Texts, master_of, max_edit, min_match, min_unchanged, store_of }
import ./seeds { seed_size }
import ./span { Span }

// Returns how much of the store before `later` reads as the master does there, going back no
// further than the start of `earlier`. Either match could have that text.
fn shared_size(earlier: Run, later: Run, texts: Texts) -> Size {
  texts.agreement_before(later, later.store - earlier.store)
}

// Returns the runs that one end of a `neighbor` can grow by, past small edits, to take a group's
// store text. They include any that the two share where they meet.
fn grow_over(group: [Run], neighbor: Run, growing: End, texts: Texts) -> List<Run> {
  (own, max_skip) = (store_of(group), max_edit)
  if growing == :back {
    size = min(shared_size(neighbor, group[0], texts), neighbor.size)
    master = Span(neighbor.master_end(), texts.master.size)
    room = Room { master, store: Span(neighbor.store_end(), own.end), growing, max_skip }
    return [neighbor.part_at(:back, size)] + edges.grow(texts, room)
  }

  size = shared_size(group[0], neighbor, texts)
  shared = Run { ..neighbor.move_start(-size), size }
  room = Room {
    master: Span(0, shared.master),
    store: Span(own.start, shared.store),
    growing,
    max_skip,
  }

  edges.grow(texts, room).reversed() + [shared]
}

// Whether a group is the text that was `grown` over, with small edits that change at most a third.
// `own` is its part of the store.
fn is_version(group: [Run], own: Span, grown: [Run], breaks: [Break]) -> Bool {
  (place, store, was) = (master_of(grown), store_of(grown), master_of(group))
  (before, after) = (max(store.start - own.start, 0), max(own.end - store.end, 0))
  longer = max(place.size(), store.size()) + before + after
  if before + after > max_edit or 3 * grown.sum(run => run.size) < 2 * longer { return false }

  // A group that has that place already is just lines that were moved.
  if place.overlap(was) >= seed_size { return false }

  // What's left over may be an edit at the very end. But if it's another line, it shows which of
  // the two passages this is.
  cut = if before > 0 { was.start + before } else { was.end - (store_of(group).end - store.end) }
  before + after < seed_size or every at in cut - min_unchanged..cut + min_unchanged {
    breaks.get(at) is not some(:paragraph | :chapter)
  }
}

// A group that's been matched to a `place` in the master instead, beside its `neighbor`.
type Detour { at: Size, place: Span, neighbor: Span }

// Whether the store has the text in this place more often than the text beside it. Then it has that
// passage itself somewhere else, and the group is one too many to be a version of it.
fn Detour.is_taken(self, growing: End, matched: Coverage) -> Bool {
  beside = if growing == :back { @place.start - min_match } else { @place.end + min_match }
  usual = matched.at(beside.clamp(@neighbor.start, @neighbor.end - 1))
  copies = List.filled_by(@place.size(), offset => matched.at(@place.start + offset))
  2 * copies.count(count => count > usual) > copies.size
}

// Goes through the groups one way, and matches each at the `growing` end of the one before it if it
// can.
fn straighten_one_way(matches: [Run], growing: End, texts: Texts, breaks: [Break]) -> List<Run> {
  groups = runs.groups(matches)
  var straight = groups.map(group => copy group), detours = List<Detour>()
  for count in 1..groups.size {
    at = growing.opposite().index(count, groups.size)
    group = groups[at]
    beside = straight[at - growing.step]
    neighbor = beside.get(growing.index(0, beside.size)) else continue
    var own = store_of(group)
    if own.size() < min_match { continue }

    // The group may have gone on by chance into the next one's first words.
    if groups.get(at + 1)?.first() is some(next) {
      own.end = min(own.end, next.store - shared_size(group[0], next, texts))
    }

    grown = grow_over(group, neighbor, growing, texts)
    if not is_version(group, own, grown, breaks) { continue }

    // Shorter runs are left to be found as they are beside any other match.
    straight[at] = grown.filter(
      run => run.size >= seed_size and run.store_span().is_apart(neighbor.store_span())
    )
    detours.push(Detour { at, place: master_of(grown), neighbor: neighbor.master_span() })
  }

  if detours.is_empty() { return matches }
  matched = Coverage(texts.master.size, straight.flat_map(group => group))
  var undone: Size? = none
  for detour in detours {
    // A group can't stay beside a neighbor that has gone back.
    if detour.is_taken(growing, matched) or undone == detour.at - growing.step {
      straight[detour.at] = groups[detour.at]
      undone = detour.at
    }
  }

  anchors.fit(texts, straight.flat_map(group => group))
}

// Returns the matches in the store's order.
pub fn straighten(matches: [Run], texts: Texts, breaks: [Break]) -> List<Run> {
  forward = straighten_one_way(matches, :back, texts, breaks)
  straighten_one_way(forward, :front, texts, breaks)
}
