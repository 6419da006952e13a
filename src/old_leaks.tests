// Paid text that only an earlier edition has.
import random
import ./checking { audit_of, brief, paywall_findings }
import ./drawing { Line, file_of, size_of }
import ./samples { coins, face, foreign, free, monk, paid, reworded, shadows, story, torches }

test "the old text of a rewritten paid chapter is still a leak" {
  (opening, draft) = (free(story(0, 100)), foreign(100))
  store = opening + free(draft.replace(foreign(60), foreign(59) + "改"))
  earlier = opening + paid(draft)
  expect brief(audit_of(opening + paid(story(100, 200)), store, earlier: [earlier, earlier])) == [
    "exposed - 100..200 outdated",
    "missing 100..200 100..100 outdated",
    "added - 100..200 outdated",
  ]
}

test "the old text of a paid paragraph is a leak even if it's like the new, or is reworded" {
  (opening, rest) = (story(0, 100), story(200, 300))
  draft = story(100, 170)
  revised = List.filled_by(14, at => foreign(3) + story(103 + 5 * at, 105 + 5 * at)).join("")
  earlier = free(opening) + paid(draft + rest)
  expect brief(
    audit_of(free(opening) + paid(revised + rest), free(opening + draft) + paid(rest), earlier: [
      earlier,
    ])
  )
    == [
      "exposed - 100..168 outdated",
      "exposed 168..170 168..170",
      "altered 100..168 100..168 outdated",
    ]

  expect brief(
    audit_of(free(opening) + paid(rest), free(opening + reworded(100, 170)) + paid(rest), earlier: [
      earlier,
    ])
  ) == ["exposed - 101..169 outdated", "added - 100..170"]
}

test "the old wording of a paragraph that's now free isn't a leak" {
  (opening, rest) = (story(0, 100), story(200, 300))
  expect brief(
    audit_of(
      free(opening + reworded(100, 170)) + paid(rest),
      free(opening + story(100, 170)) + paid(rest),
      earlier: [free(opening) + paid(story(100, 170) + rest)],
    )
  ) == ["altered 100..170 100..170 outdated"]
}

test "every earlier edition is searched for leaks" {
  opening = free(monk + coins)
  expect brief(
    audit_of(opening + paid(face), free(torches) + opening + paid(face) + free(shadows), earlier: [
      opening + paid(torches),
      opening + paid(shadows),
    ])
  )
    == [
      "exposed - 0..33 outdated",
      "exposed - 136..169 outdated",
      "added - 0..33 outdated",
      "added - 136..169 outdated",
    ]
}

test "old text that was free isn't exposed in a paid chapter" {
  expect brief(
    audit_of(free(monk + coins) + paid(face), free(monk + coins) + paid(torches + face), earlier: [
      free(monk + coins + torches) + paid(face),
    ])
  ) == ["added - 71..104 outdated"]
}

test "old paid text is exposed even if its chapter was rewritten and made free" {
  expect brief(
    audit_of(free(monk + coins) + free(face), free(monk + coins) + free(torches), earlier: [
      free(monk + coins) + paid(torches),
    ])
  )[0] == "exposed - 71..104 outdated"
}

test "an earlier edition's paid paragraph is exposed, however much of it was revised" (seed: u32) {
  var rng = random.new(seed)
  (opening, rest, size) = (story(0, 100), story(100, 200), rng.between(50, 300))
  (kept, is_reworded, is_free) = (rng.float(), rng.chance(0.5), rng.chance(0.8))
  draft = List.filled_by(size, at => story(500 + at, 501 + at))
  revised = draft.map(char => if rng.chance(kept) { char } else { "新" }).join("")
  copied = List.filled_by(size, at => if is_reworded and at % 3 == 1 { "改" } else { draft[at] })
  wall = if is_free { size } else { 0 }

  result = audit_of(
    free(opening) + paid(revised + rest),
    free(opening + copied[..wall].join("")) + paid(copied[wall..].join("") + rest),
    earlier: [free(opening) + paid(draft.join("") + rest)],
  )

  // Each finding is part of what was given away, which has no match's length outside them all.
  leak = Span(100, 100 + wall)
  found = paywall_findings(result)
  for finding in found {
    expect finding.kind == :exposed and leak.contains(finding.store)
    expect found.count(other => not other.store.is_apart(finding.store)) == 1
  }

  for start in leak.start..=leak.end - 30 {
    expect found.any(finding => not finding.store.is_apart(Span(start, start + 30)))
  }
}

test "old text is exposed just if some edition had it paid and the store has it free" (seed: u32) {
  var rng = random.new(seed)

  // Each edition has some of the paragraphs that were since cut, on either side of its paywall.
  master = List.filled_by(5, at => Line {
    text: story(100 * at, 100 * at + 50),
    source: at,
    access: :free,
  })

  drafts = List.filled_by(4, at => story(1000 + 100 * at, 1000 + 100 * at + rng.between(30, 90)))
  books = List.filled_by(rng.between(2, 5), _ => {
    var lines = copy master[..1]
    for at, text in drafts {
      if rng.chance(0.7) {
        lines.push(Line { text, source: none, access: Access.all[rng.below(2)] })
      }

      lines.push(master[at + 1])
    }

    lines
  })

  (store, earlier) = (books[0], books[1..])
  var expected = List<Finding>()
  for at, line in store {
    if line.access == :free
        and earlier.any(edition => edition.has(Line { ..line, access: :paid })) {
      span = Span(size_of(store[..at]), size_of(store[..at + 1]))
      expected.push(Finding { kind: :exposed, master: none, store: span, is_outdated: true })
    }
  }

  result = audit_of(
    file_of(master, 3),
    file_of(store, 4),
    earlier: earlier.map(edition => file_of(edition, 3)),
  )
  expect paywall_findings(result) == expected
}
