// Edited passages, such as status panels, whose new wording the master has elsewhere.
import random { Rng }
import ./checking { audit_of, brief }
import ./drawing { Line, file_of, paragraph }
import ./samples { dawn, face, ferry, foreign, free, paid, panel, snow, stock_line, story }

test "a panel in its place is altered, though a paid chapter has the store's wording" {
  master = free(snow + panel("三") + ferry) + paid(face + panel("四") + dawn)
  expect brief(audit_of(master, free(snow + panel("四") + ferry)))
    == ["missing 196..387 196..196", "altered 38..39 38..39"]
}

test "a paid panel is exposed if it's anywhere else, or the free one is there too" {
  master = free(snow + panel("三") + ferry) + paid(face + panel("四") + dawn)
  store = each(
    snow + ferry + panel("四"),
    snow + panel("四") + panel("三") + ferry,
    snow + panel("三") + panel("四") + ferry,
    snow + panel("四") + dawn,
  )
  expect audit_of(master, free(store)).findings
    .any(finding => finding.kind == :exposed and finding.size() >= 128)
}

test "two panels that have changed places are both altered" {
  expect brief(
    audit_of(
      free(snow + panel("三") + ferry) + paid(face + panel("四") + dawn),
      free(snow + panel("四") + ferry) + paid(face + panel("三") + dawn),
    )
  ) == ["altered 38..39 38..39", "altered 234..235 234..235"]
}

test "a paid paragraph in a free one's place is exposed, if they only share stock phrases" {
  (own, given) =
    (story(0, 25) + stock_line + story(25, 50), story(100, 125) + stock_line + story(125, 150))
  master = free(snow + own + ferry) + paid(face + given + dawn)
  expect brief(audit_of(master, free(snow + given + ferry)))[0] == "exposed 164..228 32..96"
}

// Returns a passage with a few of its characters changed, dropped or added, none at either end.
fn revision_of(passage: Span, edit rng: Rng) -> Text {
  var text = "", at = passage.start
  for index in 0..rng.between(1, 3) {
    place = at + rng.between(9, 13) + rng.below(passage.size() / 3 - 12)
    if place + 12 > passage.end { break }
    (dropped, added) = [(1, 1), (2, 2), (3, 1), (0, 2), (2, 0)][rng.below(5)]
    own = 3000 + 10 * index
    text.add(story(at, place) + story(own, own + added))
    at = place + dropped
  }

  text + story(at, passage.end)
}

fn expect_twin_in_place_to_be_altered(seed: u32) {
  var rng = random.new(seed)
  passage = Span(500, 500 + rng.between(40, if rng.chance(0.2) { 900 } else { 200 }))
  (own, twin) = (story(passage.start, passage.end), revision_of(passage, edit rng))

  // Two chapters on each side have three paragraphs each. One has the passage, and one its twin.
  var plain = List.filled_by(12, at => {
    Line { text: paragraph(edit rng), source: at / 3, access: if at < 6 { :free } else { :paid } }
  })

  (here, step) = (rng.below(12), rng.between(1, 3))
  there = (here / 3 + step) % 4 * 3 + 1
  plain[here].text = own
  var master = copy plain
  master[there].text = twin

  // The store has the twin's wording in the passage's place. It lacks the twin's own chapter, and
  // perhaps others.
  is_kept = List.filled_by(4, at => at == here / 3 or (at != there / 3 and rng.chance(0.6)))
  var edited = copy plain
  edited[here].text = twin
  store = file_of(edited.filter(line => is_kept[line.source else 0]), 3)

  // The answer has to be the one for a master with other text in the twin's place.
  plain[there].text = foreign(twin.char_count())
  expect audit_of(file_of(master, 3), store).findings == audit_of(file_of(plain, 3), store).findings
}

test "an edited passage in its place is altered, even if the master has that wording elsewhere" (
  seed: u32,
) {
  expect_twin_in_place_to_be_altered(seed)
}
