fn link(master: (Size, Size), store: (Size, Size), wording: Wording) -> Link {
  Link { master: Span(master.0, master.1), store: Span(store.0, store.1), wording }
}

fn passes(links: [Link]) -> Bool {
  (master, store) = ("甲乙丙丁".char_list(), "丙丁甲改".char_list())
  are_sound(links, Texts { master, store })
}

test "the check accepts true links, and no others" {
  (moved, kept) = (link((2, 4), (0, 2), :same), link((0, 1), (2, 3), :same))
  expect passes([moved, kept, link((1, 2), (3, 4), :altered)])
  expect not passes([kept, moved]) and not passes([moved, moved])
  expect not passes([link((0, 2), (2, 4), :same)])
  expect not passes([link((2, 4), (0, 2), :altered)])
  expect not passes([link((0, 1), (0, 0), :altered)])
  expect not passes([link((3, 5), (0, 2), :altered)])
}
