import ./samples { free, story }

// Returns what each measure says of the first `size` characters of a master.
fn measures(master: Str, size: Size) -> (Size, Bool, Bool) {
  parsed = book.parse(free(master))
  keys = parsed.letters.map(letter => letter.char)
  (index, breaks) = (Index(keys), parsed.breaks())
  (
    size_in(Span(0, size), index),
    rules_out_twin([Run { master: 0, store: 0, size }], index, breaks),
    rules_out_chance(Span(0, size), index, breaks),
  )
}

test "one unique seed rules out chance, but it takes 30 characters to rule out a twin" {
  expect measures(story(0, 100), 7) == (0, false, false)
  expect measures(story(0, 100), 8) == (8, false, true)
  expect measures(story(0, 100), 29) == (29, false, true)
  expect measures(story(0, 100), 30) == (30, true, true)
}

test "two stock lines that meet only once rule out nothing" {
  (first, second) = (story(0, 20), story(20, 40))
  expect measures([first, second, "注", second, first].join("\n"), 40) == (14, false, false)
}

test "short lines can establish a match and rule out chance, but not a twin" {
  lines = List.filled_by(6, at => story(5 * at, 5 * at + 5))
  expect measures(lines.join("\n"), 30) == (30, false, true)
}
