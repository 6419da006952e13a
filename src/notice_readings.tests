// Lines that are too short to match, between one notice and the next.
import random { Rng }
import ./checking { audit_of, brief }
import ./drawing { Line, digits, file_of, numbered, numbered_row }
import ./samples { ferry, free, monk, snow, story }

const first_published = "本书由青石小说网首发，未经授权请勿转载，违者必究。读者编号："

test "a short line between two notices keeps its first digit, and the author's own notice" {
  (line, known) = each(
    ("三天后，她终于赶到了江边的那个渡口。", "{first_published}\{n}"),
    ("今天两更已送到，感谢各位书友的支持，求月票！", "{first_published}3021\n求月票！"),
  )
  notice = "{first_published}3021\n"
  store = free(snow + notice + "{line}\n" + notice + ferry)
  result = audit_of(free(snow + "{line}\n" + ferry), store, known: known)
  expect brief(result) == [] and result.notice_count == 2
}

test "a short line between two notices keeps its first digit, though the next lines are lost" {
  (line, notice) = ("三天后，她终于赶到了江边的那个渡口。\n", "{first_published}3021\n")
  expect brief(
    audit_of(
      free(snow + line + ferry + monk),
      free(snow + notice + line + notice + monk),
      known: "{first_published}\{n}",
    )
  ) == ["missing 50..86 50..50"]
}

const listed_pleas: List<Text> = [
  "求月票！", "本书由青石小说网首发，未经授权请勿转载，违者必究，请到本站阅读。",
]

// Returns lines that are mostly short. They often start or end with digits, and the author has
// written some of the pleas among them.
fn short_lines(count: Int, edit rng: Rng) -> List<Line> {
  longest = [4, 20, 60][rng.below(3)]
  List.filled_by(count, at => {
    body = story(1000 + 60 * at, 1000 + 60 * at + rng.between(1, longest))
    plea = if rng.chance(0.2) { listed_pleas[rng.below(2)] } else { "" }
    parts = [digits(rng.below(3), edit rng), body, plea, digits(rng.below(3), edit rng)]
    Line { text: parts.join(""), source: at, access: :free }
  })
}

// Returns the lines with notices after most of them, and how many there are.
fn with_notices_between(lines: [Line], edit rng: Rng) -> (List<Line>, Int) {
  var store = List<Line>(), count = 0
  for line in lines {
    store.push(line)
    for _ in 0..rng.below(3) {
      (text, size) = if rng.chance(0.5) {
        (listed_pleas[rng.below(2)], 1)
      } else {
        numbered_row(12, edit rng)
      }

      store.push(Line { ..line, text })
      count += size
    }
  }

  (store, count)
}

fn expect_notices_to_lose_nothing(seed: u32) {
  var rng = random.new(seed)
  var master = short_lines(rng.between(1, 50), edit rng)
  master.insert(rng.between(0, master.size), Line {
    text: story(0, 30),
    source: none,
    access: :free,
  })

  (store, count) = with_notices_between(master, edit rng)
  result =
    audit_of(file_of(master, 9), file_of(store, 7), known: (numbered + listed_pleas).join("\n"))
  expect result.findings == [] and result.notice_count == count
}

test "notices between the lines of a faithful copy lose nothing, however short those are" (
  seed: u32,
) {
  expect_notices_to_lose_nothing(seed)
}

fn expect_notices_not_to_add_to_a_loss(seed: u32) {
  var rng = random.new(seed)
  lines = short_lines(rng.between(1, 50), edit rng)
  (store, count) = with_notices_between(lines, edit rng)
  (last, lost) = (free(story(0, 60)), free(story(60, 160)))
  known = (numbered + listed_pleas).join("\n")
  result = audit_of(file_of(lines, 9) + last + lost, file_of(store, 7) + last, known: known)
  expect result.findings.map(finding => (finding.kind, finding.size())) == [(:missing, 100)]
  expect result.notice_count == count
}

test "notices between short lines don't add to a loss that's a paragraph further on" (seed: u32) {
  expect_notices_not_to_add_to_a_loss(seed)
}

test "a short line between notices loses nothing, though it's first matched in the wrong place" {
  expect_notices_to_lose_nothing(5260)
  expect_notices_not_to_add_to_a_loss(2050249523)
}
