import ./samples { foreign, story }

// Returns each anchor's position in the master, its position in the store and its size.
fn anchors_of(master: Str, store: Str) -> List<(Int, Int, Int)> {
  (master_keys, store_keys) = (master.char_list(), store.char_list())
  texts = Texts { master: master_keys, store: store_keys }
  fit(texts, find(texts, Index(master_keys))).map(run => (run.master, run.store, run.size))
}

test "it takes 30 characters to establish a match" {
  expect anchors_of(story(0, 200), foreign(5) + story(50, 79)) == []
  expect anchors_of(story(0, 200), foreign(5) + story(50, 80)) == [(50, 5, 30)]
}

test "it takes 120 characters to establish a match if the master uses them more than once" {
  master = story(0, 200) + "。" + story(0, 200)
  expect anchors_of(master, story(50, 169)) == []
  expect anchors_of(master, story(50, 170)) == [(50, 0, 120)]
}

test "short runs add up only if they're close together and in order" {
  (master, first, second) = (story(0, 200), story(0, 15), story(16, 31))
  expect anchors_of(master, first + "改" + second) == [(0, 0, 15), (16, 16, 15)]
  expect anchors_of(master, second + "改" + first) == []
  expect anchors_of(master, first + foreign(30) + second) == []
  expect anchors_of(master, first + story(45, 60)) == []
}

test "saying a phrase again doesn't make it a match" {
  expect anchors_of(story(0, 200), story(50, 70).repeat(10)) == []
  expect anchors_of(story(0, 200), story(50, 70) + story(51, 71) + story(52, 72)) == []
}

test "a phrase from elsewhere doesn't interrupt a match" {
  store = story(0, 15) + story(100, 110) + story(15, 30)
  expect anchors_of(story(0, 200), store) == [(0, 0, 15), (15, 25, 15)]
}

test "a match gets back the characters that a stock phrase took" {
  phrase = foreign(6) + story(50, 54)
  expect anchors_of(phrase + story(0, 200), foreign(6) + story(50, 100)) == [(60, 6, 50)]
}
