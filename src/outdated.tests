// Which findings are marked outdated.
import random { Rng }
import ./checking { audit_of, brief }
import ./drawing { chapters_with_footers, cut, file_of_chapters, paragraph, repetitive, spliced }
import ./samples { dawn, face, ferry, foreign, free, schedule, snow, story }

test "a difference is outdated only if an earlier edition reads that way" {
  earlier = story(0, 50) + "旧" + story(51, 100) + story(140, 200) + foreign(9) + story(200, 400)
  store = earlier.replace(story(250, 251), "改").replace(story(300, 340), "")
  expect brief(audit_of(free(story(0, 400)), free(store), earlier: [free(earlier)])) == [
    "missing 100..140 100..100 outdated",
    "missing 300..340 269..269",
    "altered 50..51 50..51 outdated",
    "altered 250..251 219..220",
    "added - 160..169 outdated",
  ]
}

test "a store that stops short is outdated only if an edition stops there too" {
  (master, store) = (free(story(0, 300)), free(story(100, 200)))
  expect brief(audit_of(master, store, earlier: [free(story(50, 250))]))
    == ["missing 0..100 0..0", "missing 200..300 100..100"]
  expect brief(audit_of(master, store, earlier: [free(story(0, 200)), free(story(100, 300))]))
    == ["missing 0..100 0..0 outdated", "missing 200..300 100..100 outdated"]
}

test "an outdated word is recognized close to a store's own edit" {
  earlier = story(0, 50) + "旧" + story(51, 100)
  store = earlier.replace(story(55, 56), "改")
  expect brief(audit_of(free(story(0, 100)), free(store), earlier: [free(earlier)]))
    == ["altered 50..51 50..51 outdated", "altered 55..56 55..56"]
}

test "a lost chapter isn't outdated if the edition has it, though they all end alike" {
  (first, lost, last) =
    (free(snow + ferry + schedule), free(face + schedule), free(dawn + schedule))
  (master, store, draft) = (first + lost + last, first + last, free(snow + schedule))
  expect brief(audit_of(master, store, earlier: [draft + lost + last]))
    == ["missing 101..166 101..101"]
  expect brief(audit_of(master, store, earlier: [draft + last]))
    == ["missing 101..166 101..101 outdated"]
}

test "a chapter that's posted again is outdated only if the edition has it twice" {
  master = free(snow + ferry) + free(face + dawn)
  store = master.replace("独自", "") + free(snow + ferry)
  found: List<Text> = [
    "misplaced 20..22 149..151",
    "repeated 0..20 129..149",
    "repeated 22..68 151..197",
  ]
  expect brief(audit_of(master, store, earlier: [master])) == found
  expect brief(audit_of(master, store, earlier: [store])) == found.map(line => "{line} outdated")
}

// Returns the chapters with one lost, moved or posted again, or with an announcement among them.
fn with_fault(chapters: [List<Text>], edit rng: Rng) -> List<List<Text>> {
  var faulty = copy chapters
  (at, kind) = (rng.below(chapters.size), rng.below(4))
  chapter = chapters[at]
  if kind < 2 { _ = faulty.remove(at) }

  // The first posting may have dropped a word that the second has.
  if kind == 2 and rng.chance(0.5) {
    faulty[at][1] = chapter[1].replace(story(1020 + 300 * at, 1022 + 300 * at), "")
  }

  posted: List<Text> = if kind == 3 { [foreign(20), chapter[chapter.size - 1]] } else { chapter }
  if kind > 0 { faulty.insert(rng.between(0, faulty.size), posted) }
  faulty
}

// Returns the chapters with a few lines dropped, added or reworded, apart from each one's first
// paragraph.
fn revised(chapters: [List<Text>], edit rng: Rng) -> List<List<Text>> {
  var edition = copy chapters
  for index in 0..rng.below(4) {
    edit lines = edition[rng.below(edition.size)]
    (at, draft) = (
      rng.between(2, lines.size),
      story(4000 + 100 * index, 4000 + 100 * index + rng.between(2, 60)),
    )
    if at < lines.size and rng.chance(0.6) { _ = lines.remove(at) }
    if rng.chance(0.5) { lines.insert(at, draft) }
  }

  edition
}

fn expect_outdated_just_if_the_edition_has_the_fault(seed: u32) {
  var rng = random.new(seed)
  chapters = chapters_with_footers(edit rng)
  (master, store) = (file_of_chapters(chapters), file_of_chapters(with_fault(chapters, edit rng)))
  edition = file_of_chapters(revised(chapters, edit rng))
  expect audit_of(master, store, earlier: [edition]).findings.filter(finding => finding.is_outdated)
    == []
  expect audit_of(master, store, earlier: [edition, store]).findings
    .all(finding => finding.is_outdated)
}

test "a store's fault is outdated if an edition has it, and not for other revisions" (seed: u32) {
  expect_outdated_just_if_the_edition_has_the_fault(seed)
}

test "an announcement isn't outdated for a footer that the edition has only once" {
  expect_outdated_just_if_the_edition_has_the_fault(673817571)
}

fn expect_the_master_to_explain_nothing(seed: u32) {
  var rng = random.new(seed)
  prose_text = List.filled_by(5, _ => paragraph(edit rng)).join("").char_list()
  text = if rng.chance(0.5) { prose_text } else { repetitive(300, edit rng) }
  (master, store) = (cut(text, edit rng), cut(spliced(text, edit rng), edit rng))
  expect audit_of(master, store, earlier: [master]).findings == audit_of(master, store).findings
}

test "the master itself explains nothing, however the store is mangled" (seed: u32) {
  expect_the_master_to_explain_nothing(seed)
}

test "stock wording that the paywall excuses doesn't come back as an old leak" {
  expect_the_master_to_explain_nothing(781)
}

test "a repeat isn't outdated if its other copy is altered" {
  expect_the_master_to_explain_nothing(754726108)
}
