// A match that could run on into the first or last words of another chapter.
import ./checking { audit_of, brief }
import ./samples { foreign, free, paid, story }

test "a lost chapter that opens or closes like its neighbors doesn't cross the paywall" {
  chapters = [0, 50, 100].map(start => "次日，{story(start, start + 46)}。")
  master = free(chapters[0]) + free(chapters[1]) + paid(chapters[2])
  expect brief(audit_of(master, free(chapters[0]) + paid(chapters[2])))
    == ["missing 50..100 50..50"]
}

test "added text that opens like the next chapter doesn't cross the paywall" {
  (first, second) = (story(0, 50), "“{story(50, 99)}")
  expect brief(audit_of(free(first) + paid(second), free(first + "“求票”") + paid(second)))
    == ["added - 50..54"]
}

test "a stock phrase that opens or closes a lost chapter doesn't match it" {
  (first, phrase) = (story(0, 100), "话说天下大势，分久必合，合久必分。")
  expect brief(
    audit_of(free(first) + paid(phrase + story(100, 183)), free(first + phrase + foreign(33)))
  ) == ["missing 100..200 100..100", "added - 100..150"]
  expect brief(
    audit_of(free(story(100, 183) + phrase) + paid(first), paid(foreign(33) + phrase + first))
  ) == ["missing 0..100 0..0", "added - 0..50"]
}

test "a repeat that runs on into a paid chapter by chance isn't a leak" {
  master = free(story(0, 100)) + paid("“{story(101, 200)}")
  expect brief(audit_of(master, master + free(story(0, 100) + "“求票”")))
    == ["repeated 0..100 200..300", "added - 300..304"]
}

test "a chapter that's posted again in place of the next doesn't match that one's opening" {
  (first, second) = ("“{story(1, 100)}", "“{story(101, 200)}")
  expect brief(audit_of(free(first) + paid(second), free(first) + free(first)))
    == ["missing 100..200 100..100", "repeated 0..100 100..200"]
}

test "a chapter's first words are kept if the store stops there, or goes on after a note" {
  master = free(story(0, 100)) + paid(story(100, 200))
  expect brief(audit_of(master, free(story(0, 105))))
    == ["exposed 100..105 100..105", "missing 105..200 105..105"]
  expect brief(audit_of(master, free(story(0, 105) + foreign(40)) + paid(story(105, 200))))
    == ["exposed 100..105 100..105", "added - 105..145"]
}

test "a short excerpt from across two chapters is still found" {
  master = free(story(0, 100)) + paid(story(100, 200))
  expect brief(audit_of(master, free(foreign(5) + story(80, 120) + foreign(5))))[0]
    == "exposed 100..120 25..45"
}
