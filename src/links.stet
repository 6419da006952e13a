// An alignment is a list of links, each of which pairs some of the store's text with the master's.
import ./runs { Run, Texts }
import ./span { Span }

pub type Wording = same | altered

pub data Link { master: Span, store: Span, wording: Wording }

pub fn Link.of_run(run: Run) -> Link {
  Link { master: run.master_span(), store: run.store_span(), wording: :same }
}

// Whether a link has text on both sides, and is right about whether that text is the same.
fn Link.is_true(self, texts: Texts) -> Bool {
  @master.start < @master.end <= texts.master.size
    and @store.start < @store.end <= texts.store.size
    and (@wording == :same)
      == (texts.master[@master.start..@master.end] == texts.store[@store.start..@store.end])
}

// Whether the links are all true, and follow the store's order without using any of it twice.
pub fn are_sound(links: [Link], texts: Texts) -> Bool {
  links.all(link => link.is_true(texts))
    and every at in 1..links.size { links[at - 1].store.end <= links[at].store.start }
}
