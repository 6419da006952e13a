// Checks every position in both reports, for books with any layout and with notices anywhere.
import json
import random { Rng }
import server/scenarios { run_command, write_file }
import ./main
import ./samples { foreign, story }
import ./span { Span }

data Place { chapter: Int, line: Int, column: Int }

// Writes a book, and notes where it put each character of the story.
type Typist {
  text: Text = "\u{feff}",
  next: Place,
  is_paid: Bool = false,
  places: List<Place> = [],
}

fn Typist.end_line(edit self, edit rng: Rng) {
  @text.add(if rng.chance(0.5) { "\n" } else { "\r\n" })
  @next = Place { ..@next, line: @next.line + 1, column: 1 }
}

fn Typist.start_chapter(edit self, edit rng: Rng) {
  if @next.chapter > 0 { @end_line(edit rng) }
  @text.add(if @is_paid { "@chapter paid" } else { "@chapter free" })
  @next.chapter += 1
  @end_line(edit rng)
}

// Writes a character after some layout, and returns where it is.
fn Typist.write(edit self, char: Char, edit rng: Rng) -> Place {
  while rng.chance(0.03) { @start_chapter(edit rng) }
  while rng.chance(0.1) { @end_line(edit rng) }
  while rng.chance(0.1) {
    @text.add([" ", "\t", "\u{3000}", "\u{200b}", "\u{e0100}"][rng.below(5)])
    @next.column += 1
  }

  @text.push_char(char)
  @next.column += 1
  Place { ..@next, column: @next.column - 1 }
}

fn typed(text: Str, paywall: Int, notices: [Text], edit rng: Rng) -> Typist {
  var typist = Typist { next: Place { chapter: 0, line: 1, column: 1 } }
  for at, char in text.char_list() {
    if at == 0 or at == paywall {
      typist.is_paid = at == paywall
      typist.start_chapter(edit rng)
    }

    while rng.chance(0.1) and rng.choice(notices) is some(notice) {
      for each in notice.chars { _ = typist.write(each, edit rng) }
    }

    place = typist.write(char, edit rng)
    typist.places.push(place)
  }

  typist
}

fn Place.json(self) -> Text {
  "\{\"chapter\":{@chapter},\"line\":{@line},\"column\":{@column}}"
}

fn Typist.json(self, span: Span) -> Text {
  (first, last) = (@places[span.start].json(), @places[span.end - 1].json())
  "\{\"first\":{first},\"last\":{last},\"characters\":{span.size()}}"
}

// Returns how the text report gives a span, with each chapter's access masked.
fn Typist.cited(self, span: Span) -> Text {
  last = @places[span.end - 1]
  if span.is_empty() {
    return "after {last.line}:{last.column} in #{last.chapter} (#)"
  }

  first = @places[span.start]
  range = "{first.line}:{first.column}-{last.line}:{last.column}"
  if first.chapter == last.chapter { return "{range} in #{last.chapter} (#)" }
  "{range} from #{first.chapter} (#) to #{last.chapter} (#)"
}

// The store has one of each fault but locked text. Its paywall is at 210, and the master's at 200.
const store_text = story(0, 50)
  + story(60, 100)
  + "改"
  + story(101, 150)
  + foreign(10)
  + story(150, 210)
  + story(260, 400)
  + story(210, 260)
  + story(300, 340)

const faults: List<(Text, Span?, Span)> = [
  ("exposed", Span(200, 210), Span(200, 210)),
  ("missing", Span(50, 60), Span(50, 50)),
  ("misplaced", Span(210, 260), Span(350, 400)),
  ("repeated", Span(300, 340), Span(400, 440)),
  ("altered", Span(100, 101), Span(90, 91)),
  ("added", none, Span(140, 150)),
]

const accounts = [Span(0, 50), Span(50, 60), Span(60, 100), Span(100, 101), Span(101, 400)]

// Returns the stretches of the master in one store chapter, going a character at a time.
fn sources_of(chapter: Int, store: Typist) -> List<Span> {
  master = story(0, 400).char_list()
  var sources = List<Span>()
  for at, char in store_text.char_list() {
    if store.places[at].chapter != chapter { continue }
    source = (if char == '改' { 100 } else { master.find(char) }) else continue
    if edit sources.last() is some(last) and 0 <= source - last.end < 30 {
      last.end = source + 1
    } else {
      sources.push(Span(source, source + 1))
    }
  }

  sources
}

fn expect_json(report: Str, master: Typist, store: Typist) {
  doc = json.parse(report)
  expect doc.at("findings").items().count() == faults.size
  for at, (kind, in_master, in_store) in faults {
    finding = doc.at("findings").item(at)
    expect finding.at("kind").text() == kind
    if in_master is some(span) { expect finding.at("master").json() == master.json(span) }
    if in_store.is_empty() {
      expect finding.at("store_after").json() == store.places[in_store.start - 1].json()
    } else {
      expect finding.at("store").json() == store.json(in_store)
    }
  }

  expect doc.at("ledger").items().map(entry => entry.at("master").json())
    == accounts.map(span => master.json(span))
  expect doc.at("store_chapters")
      .items()
      .map(entry => entry.at("master").items().map(span => span.json()))
    == List.filled_by(
      store.next.chapter,
      at => sources_of(at + 1, store).map(span => master.json(span)),
    )
}

fn expect_text(report: Str, master: Typist, store: Typist) {
  var expected = List<Text>()
  for (_, in_master, in_store) in faults {
    if in_master is some(span) { expected.push("master {master.cited(span)}") }
    expected.push("store  {store.cited(in_store)}")
  }

  for chapter in 1..=store.next.chapter {
    for span in sources_of(chapter, store) {
      expected.push("master {master.cited(span)}: {span.size().with_noun("character")}")
    }
  }

  masked = report.replace("(free)", "(#)").replace("(paid)", "(#)")
  lines = masked.lines().map(line => copy line.trim())
  expect lines.filter(line => line.starts_with("master ") or line.starts_with("store ")) == expected
}

test "every position in a report is where the file has that character" (seed: u32) with scenarios {
  var rng = random.new(seed)

  // One character takes four bytes in the master, and is an equivalent of three in the store.
  master = typed(story(0, 400).replace(story(49, 50), "𠮷"), 200, [], edit rng)
  notices: List<Text> = ["求月票", "求月票！", "请收藏𠀀"]
  store = typed(store_text, 210, notices, edit rng)
  scenarios.run(main.main, autostart: false, () => {
    write_file("master", master.text)
    write_file("store", store.text)
    write_file("same", "{story(49, 50)} 𠮷\n")
    write_file("known", notices.join("\n"))
    command = "master store --equivalents same --notices known"
    expect_json(run_command("{command} --json").stdout, master, store)
    expect_text(run_command(command).stdout, master, store)
  })
}
