// Marks the one copy of each master character that the store should keep.
import ./links { Link }
import ./span { Span }

// For each character of the master, whether a copy has been chosen, and for each of the store,
// whether it's part of one.
pub data Kept { master: List<Bool>, store: List<Bool> }

pub fn Kept.new(master_size: Size, store_size: Size) -> Kept {
  Kept { master: List.filled(master_size, false), store: List.filled(store_size, false) }
}

// Whether all of a link's copy of a master character is kept.
pub spec fn Kept.has_copy(self, link: Link, master_at: Int) -> Bool {
  link.master.has(master_at) and every store_at: Int {
    if link.copies(master_at, store_at) { @store.get(store_at) == true }
  }
}

// Whether each character that's marked in the master has a copy in one of the links.
pub spec fn Kept.is_true(self, links: [Link]) -> Bool {
  every at, is_kept in @master {
    if is_kept { links.any(link => @has_copy(link, at)) }
  }
}

// Whether each of a link's characters in `part` of the master has a copy, there or elsewhere.
pub spec fn Kept.has_all(self, link: Link, part: Span) -> Bool {
  every at: Int {
    if link.master.has(at) and part.has(at) { @master.get(at) == true }
  }
}

// Keeps these links' copies of any characters in `part` of the master that have none yet.
pub fn Kept.add(edit self, offered: [Link], part: Span, links: ProofOnly<[Link]>) {
  proved require offered.all(link => links.has(link)) and @is_true(links)
  claim @is_true(links)
  claim every link in offered { @has_all(link, part) }
  claim every at, was_kept in old @master {
    if was_kept { @master.get(at) == true }
  }

  for link in offered {
    for at in max(link.master.start, part.start)..min(link.master.end, part.end) {
      if @master[at] { continue }
      @master[at] = true
      if link.wording == :same {
        @store[link.store.start + at - link.master.start] = true
      } else {
        // There's no telling which part of altered wording stands for which character.
        @store[link.store.start..link.store.end].fill(true)
      }
    }
  }
}
