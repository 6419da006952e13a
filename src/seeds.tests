test "finds a seed at or after a position, and then starts over" {
  text = "说时迟那时快只见一说时迟那时快只见二".char_list()
  index = Index(text)
  seed = "说时迟那时快只见".char_list()
  expect [0, 1, 9, 10].map(from => index.find(seed, from)) == [some(0), some(9), some(9), some(0)]
  expect index.find("欲知后事且听下回".char_list(), 0) is none
  expect not index.is_unique(0) and index.is_unique(1)
}

test "a text that's shorter than a seed has none" {
  expect Index([]).find("欲知后事且听下回".char_list(), 0) is none
  expect Index("欲知后事".char_list()).find("欲知后事且听下回".char_list(), 0) is none
}

// With two characters, seeds often recur, and often share a bucket with others.
test "agrees with a search of every position" (bits: [Bool; 60], from: u8) {
  text = bits.map(bit => if bit { '甲' } else { '乙' })
  index = Index(text)
  starts = List.filled_by(text.size - 7, at => at)
  for at in starts {
    seed = text[at..at + 8]
    found = starts.filter(other => text[other..other + 8] == seed)
    expect index.find(seed, from) == some(found.first_where(other => other >= from) else found[0])
    expect index.is_unique(at) == (found.size == 1)
  }
}
