// An alignment is a list of links, each of which pairs some of the store's text with the master's.
import ./runs { Run, Texts }
import ./span { Span }

pub type Wording = same | altered

pub data Link { master: Span, store: Span, wording: Wording }

pub fn Link.of_run(run: Run) -> Link {
  Link { master: run.master_span(), store: run.store_span(), wording: :same }
}

// Whether a link pairs these two characters as the same.
pub spec fn Link.pairs(self, master_at: Int, store_at: Int) -> Bool {
  @wording == :same
    and @master.has(master_at)
    and master_at - @master.start == store_at - @store.start
}

// Whether a store character is part of a link's copy of a master character. In altered wording,
// any of them could be.
pub spec fn Link.copies(self, master_at: Int, store_at: Int) -> Bool {
  @pairs(master_at, store_at)
    or (@wording == :altered and @master.has(master_at) and @store.has(store_at))
}

pub fn Link.is_within(self, whole: Link) -> Bool {
  whole.master.contains(@master) and whole.store.contains(@store)
}

// Whether `piece` is one or more of this link's pairs of characters, in a row.
pub spec fn Link.has_piece(self, piece: Link) -> Bool {
  @pairs(piece.master.start, piece.store.start)
    and piece.master.start < piece.master.end <= @master.end
    and piece.master.size() == piece.store.size()
}

// Whether a link has text on both sides, and is right about whether that text is the same.
pub fn Link.is_true(self, texts: Texts) -> Bool {
  @master.start < @master.end <= texts.master.size
    and @store.start < @store.end <= texts.store.size
    and (@wording == :same)
      == (texts.master[@master.start..@master.end] == texts.store[@store.start..@store.end])
}

pub spec fn are_in_store_order(links: [Link]) -> Bool {
  every at in 0..links.size {
    links[at].store.start < links[at].store.end
      and every later in at + 1..links.size { links[at].store.end <= links[later].store.start }
  }
}

// Whether no master character is in two links.
pub spec fn use_master_once(links: [Link]) -> Bool {
  every link in links {
    every other in links { link == other or link.master.is_apart(other.master) }
  }
}

// Whether the links are all true, and follow the store's order without using any of it twice.
pub fn are_sound(links: [Link], texts: Texts) -> Bool {
  claim if result {
    are_in_store_order(links) and every link in links { link.is_true(texts) }
  }

  claim if result {
    every link in links {
      every master_at: Int, store_at: Int {
        if link.pairs(master_at, store_at) {
          texts.master.get(master_at) is some(char) and texts.store.get(store_at) == char
        }
      }
    }
  }

  links.all(link => link.is_true(texts))
    and every at in 1..links.size { links[at - 1].store.end <= links[at].store.start }
}
