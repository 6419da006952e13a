// Appending what `--entries` prints, for whole drawn stores.
import random { Rng }
import ./checking { audit_of }
import ./drawing { cut, paragraph, repetitive, spliced }
import ./entries
import ./equivalents { Equivalents }
import ./review

// Wording that could be taken for part of an entry's syntax.
const awkward: List<Text> = [
  "[",
  "]",
  "][",
  "] [",
  "//",
  "always",
  "\u{0}",
  "\u{1b}",
  `\u{1b}`,
  `\`,
]

fn with_awkward_wording(text: [Char], edit rng: Rng) -> List<Char> {
  text.flat_map(char => {
    if rng.chance(0.03) { awkward[rng.below(awkward.size)].char_list() } else { [char] }
  })
}

test "the printed entries leave only paywall findings, however the store is divided" (seed: u32) {
  var rng = random.new(seed)
  prose_text = List.filled_by(5, _ => paragraph(edit rng)).join("").char_list()
  text = with_awkward_wording(
    if rng.chance(0.5) { prose_text } else { repetitive(300, edit rng) },
    edit rng,
  )
  store = with_awkward_wording(spliced(text, edit rng), edit rng)
  (master, earlier) = (cut(text, edit rng), cut(spliced(store + text, edit rng), edit rng))
  first = audit_of(master, cut(store, edit rng), known: "哈。啊他", earlier: [earlier])
  second = audit_of(master, cut(store, edit rng), known: "哈。啊他", earlier: [earlier])

  // Some entries were accepted last week, and the rest are appended now.
  same = Equivalents()
  kept =
    entries.render(review.entries_for(first.findings.filter(_ => rng.chance(0.3)), first, same))
  open = review.of(first, entries.parse(kept, same), same).open
  file = kept + entries.render(review.entries_for(open, first, same))
  expect review.of(second, entries.parse(file, same), same).open
    == second.findings.filter(finding => finding.kind is :exposed | :locked)
}
