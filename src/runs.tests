import ./samples { foreign, story }

// Returns each run's position in the master, its position in the store and its size.
fn runs_of(master: Str, store: Str) -> List<(Int, Int, Int)> {
  (master_keys, store_keys) = (master.char_list(), store.char_list())
  find(Texts { master: master_keys, store: store_keys }, Index(master_keys))
    .map(run => (run.master, run.store, run.size))
}

test "finds runs in any order, down to the size of a seed" {
  store = story(50, 90) + foreign(3) + story(0, 8) + story(20, 27)
  expect runs_of(story(0, 100), store) == [(50, 0, 40), (0, 43, 8)]
  expect runs_of("", store) == [] and runs_of(store, "") == []
}

test "a common phrase is matched where the text around it is" {
  phrase = "不由得倒吸了一口凉气"
  master = story(0, 40) + phrase + story(40, 80) + phrase + story(80, 120)
  expect runs_of(master, phrase + story(80, 120)) == [(90, 0, 50)]
}

test "text that the master has twice is matched to the copy that comes next" {
  recap = story(500, 550)
  master = recap + story(0, 40) + "甲" + recap + "乙"
  expect runs_of(master, story(0, 40) + "子" + recap + "丑") == [(50, 0, 40), (91, 41, 50)]
}

test "an exact copy is one run, however repetitive" (bits: [Bool; 40]) {
  text = bits.map(bit => if bit { "哈" } else { "啊" }).join("")
  expect runs_of(text, text) == [(0, 0, 40)]
}

test "the gap beside a match ends at the next match, or at the end of the store" {
  store = story(0, 20).char_list()
  texts = Texts { master: store, store }
  matches = [Run { master: 9, store: 2, size: 5 }, Run { master: 0, store: 10, size: 4 }]
  expect End.all.map(end => texts.gap_beside(matches, 0, end)) == [Span(0, 2), Span(7, 10)]
  expect End.all.map(end => texts.gap_beside(matches, 1, end)) == [Span(7, 10), Span(14, 20)]
}
