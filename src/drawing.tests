// Draws books and stores, whose text has the coincidences that real prose does.
//
// Some tests pin a seed that once found a bug. A change to what these functions draw, or to the
// order of their draws, would give those seeds other stores.
import random { Rng }
import ./book { Access }
import ./samples { foreign, free, story }

pub const openings: List<Text> = ["“", "他", "他不由得倒吸了一口凉气，", "说时迟，那时快，"]

pub const endings: List<Text> = ["。", "。”", "，众人面面相觑，谁也没有说话。"]

// Paragraphs share their openings and endings, so the seams between them are often ambiguous.
pub fn paragraph(edit rng: Rng) -> Text { prose(rng.between(60, 80), edit rng) }

pub fn prose(body_size: Int, edit rng: Rng) -> Text {
  body = List.filled_by(body_size, _ => {
    at = rng.below(1 + rng.below(200))
    story(at, at + 1)
  })

  with_stock_ends(body.join(""), edit rng)
}

pub fn with_stock_ends(body: Str, edit rng: Rng) -> Text {
  openings[rng.below(openings.size)] + body + endings[rng.below(endings.size)]
}

// A line of the store, and which of the master's paragraphs it came from.
pub data Line { text: Text, source: Size?, access: Access }

pub fn file_of(lines: [Line], per_chapter: Int) -> Text {
  var text = ""
  for at, line in lines {
    if at % per_chapter == 0 or lines[at - 1].access != line.access {
      text.add("@chapter {line.access.name}\n")
    }

    text.add("{line.text}\n")
  }

  text
}

pub fn size_of(lines: [Line]) -> Int { lines.sum(line => line.text.char_count()) }

// Returns the lines of some chapters, which may all open and close alike.
pub fn chapters_with_footers(edit rng: Rng) -> List<List<Text>> {
  header = story(500, 500 + [0, 0, 6, 35][rng.below(4)])
  footer = story(600, 600 + [0, 5, 33, 130][rng.below(4)])
  List.filled_by(rng.between(3, 6), at => {
    body = List.filled_by(rng.between(1, 3), line => {
      start = 1000 + 300 * at + 100 * line
      story(start, start + rng.between(35, 60))
    })

    [header] + body + [footer]
  })
}

pub fn file_of_chapters(chapters: [List<Text>]) -> Text {
  chapters.map(lines => free(lines.join("\n"))).join("")
}

pub type Damage = lose | repeat | move | advertise | change_access

pub fn damage(edit lines: List<Line>, kind: Damage, edit rng: Rng) {
  if lines.is_empty() { return }
  (at, to) = (rng.below(lines.size), rng.below(lines.size))
  line = lines[at]
  match kind {
    :lose => _ = lines.remove(at)
    :repeat => lines.insert(to, line)
    :move => {
      _ = lines.remove(at)
      lines.insert(to, line)
    }
    :advertise => lines.insert(to, Line { text: foreign(40), source: none, access: line.access })
    :change_access => lines[at].access = if line.access == :free { :paid } else { :free }
  }
}

// Moves a few lines, mostly not far.
pub fn disorder(edit lines: List<Line>, edit rng: Rng) {
  for _ in 0..rng.between(1, 4) {
    from = rng.below(lines.size)
    line = lines.remove(from)
    near = rng.between(max(from - 3, 0), min(from + 3, lines.size))
    lines.insert(if rng.chance(0.8) { near } else { rng.between(0, lines.size) }, line)
  }
}

pub fn shuffled_on_each_side(master: [Line], edit rng: Rng) -> List<Line> {
  var store = copy master
  rng.shuffle(edit store[1..master.size / 2])
  rng.shuffle(edit store[master.size / 2..master.size - 1])
  store
}

pub fn repetitive(size: Int, edit rng: Rng) -> List<Char> {
  alphabet = "哈啊。他".char_list()[..rng.between(1, 4)]
  List.filled_by(size, _ => alphabet[rng.below(alphabet.size)])
}

// Returns a store that's spliced from random parts of the master, and a little noise.
pub fn spliced(master: [Char], edit rng: Rng) -> List<Char> {
  var store = List<Char>(), at = 0
  for _ in 0..rng.below(12) {
    at = if rng.chance(0.5) { rng.below(master.size) } else { min(at + rng.below(4), master.size) }
    piece = master[at..].first_items(rng.below(150))
    store.extend(piece)
    at += piece.size
    if rng.chance(0.5) { store.extend(repetitive(rng.below(40), edit rng)) }
  }

  store
}

// Returns a book with new lines, chapters and paywalls at random.
pub fn cut(text: [Char], edit rng: Rng) -> Text {
  var file = "@chapter free\n"
  for char in text {
    if rng.chance(0.02) { file.add("\n@chapter {Access.all[rng.below(2)].name}\n") }
    if rng.chance(0.02) { file.add("\n\u{3000}") }
    file.push_char(char)
  }

  file
}

pub const numbered: List<Text> = [
  `本章字数：{n}`,
  `{n}人正在阅读`,
  `第{n}页/共{n}页`,
  `{n}万{n}字/{n}`,
  "一秒记住本站",
]

// There are few digits to choose from, so that a number often looks like the story beside it.
pub fn digits(size: Int, edit rng: Rng) -> Text {
  List.filled_by(size, _ => ["一", "万", "0", "７"][rng.below(4)]).join("")
}

// Returns from one to three notices in a row, and how many there are.
pub fn numbered_row(max_digits: Int, edit rng: Rng) -> (Text, Int) {
  row = List.filled_by(rng.between(1, 3), _ => {
    parts = numbered[rng.below(numbered.size)].split_text(`{n}`)
    longest = if rng.chance(0.1) { max_digits } else { 4 }
    parts[0] + parts[1..].map(part => digits(rng.between(1, longest), edit rng) + part).join("")
  })

  (row.join(""), row.size)
}
