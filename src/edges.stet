// Carries a match past an edit near its edge, where too little text is left to hold a seed.
// Otherwise, the words between an edit and a lost passage would be counted as lost too.
import ./ends { End }
import ./runs { Run, Texts, min_unchanged }
import ./seeds { seed_size }
import ./span { Span }

// The unmatched text between two anchors, and the end of a match that grows into it. An edit may
// skip `max_skip` characters of each text.
pub data Room { master: Span, store: Span, growing: End, max_skip: Size = seed_size }

// Returns the run that's reached by skipping this much of each text, which may be empty.
fn Room.run_past(self, texts: Texts, master_skip: Size, store_skip: Size) -> Run {
  (master, store) = (texts.master_part(@master), texts.store_part(@store))
  if @growing == :back {
    size = master[master_skip..].common_prefix(store[store_skip..]).size
    Run { master: @master.start + master_skip, store: @store.start + store_skip, size }
  } else {
    size = master[..master.size - master_skip].common_suffix(store[..store.size - store_skip]).size
    Run { master: @master.end - master_skip - size, store: @store.end - store_skip - size, size }
  }
}

// Returns the nearest run that's only a small edit away.
fn Room.next_run(self, texts: Texts) -> Run? {
  (master, store) = (texts.master_part(@master), texts.store_part(@store))
  (step, near) = (@growing.step, @growing.opposite())
  (master_edge, store_edge) = (near.index(0, master.size), near.index(0, store.size))
  (master_limit, store_limit) = (min(@max_skip, master.size - 1), min(@max_skip, store.size - 1))
  for skip in 1..=master_limit + store_limit {
    for master_skip in max(skip - store_limit, 0)..=min(skip, master_limit) {
      // Nearly every try fails at its first character, so that's tested first for speed.
      store_skip = skip - master_skip
      if master[master_edge + step * master_skip] != store[store_edge + step * store_skip] {
        continue
      }

      run = @run_past(texts, master_skip, store_skip)
      if run.size >= min_unchanged { return run }
    }
  }

  none
}

// Returns the runs that a match grows by, nearest first.
pub fn grow(texts: Texts, whole: Room) -> List<Run> {
  var grown = List<Run>(), room = whole
  while room.next_run(texts) is some(run) {
    grown.push(run)
    if room.growing == :back {
      room.master.start = run.master_end()
      room.store.start = run.store_end()
    } else {
      room.master.end = run.master
      room.store.end = run.store
    }
  }

  grown
}

// Neighbors in the store only limit each other in the master if they're in order there too.
fn room_between(texts: Texts, before: Run?, after: Run?, growing: End) -> Room {
  (start, end) = (before?.master_end() else 0, after?.master else texts.master.size)
  master = if start <= end {
    Span(start, end)
  } else if growing == :back {
    Span(start, texts.master.size)
  } else {
    Span(0, end)
  }

  Room { master, store: texts.gap_between(before, after), growing }
}

// Returns the anchors with the runs that they grew by, in the store's order.
pub fn extend(texts: Texts, anchors: [Run]) -> List<Run> {
  var extended = List<Run>()
  for at, anchor in anchors {
    behind = room_between(texts, extended.last(), anchor, :front)
    extended.append(grow(texts, behind).reversed())
    extended.push(anchor)
    ahead = room_between(texts, anchor, anchors.get(at + 1), :back)
    extended.append(grow(texts, ahead))
  }

  extended
}
