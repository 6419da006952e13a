// Text for tests. No character is used twice unless a test repeats it, so nothing matches by
// chance.

fn characters(first: Int, start: Int, end: Int) -> Text {
  List
    .filled_by(
      end - start,
      at => "{Char.of(u32(first + start + at)) else panic("not a character")}",
    )
    .join("")
}

// A part of the master's story.
pub fn story(start: Int, end: Int) -> Text { characters(0x4e00, start, end) }

// Text that isn't in the story.
pub fn foreign(size: Int) -> Text { characters(0x8000, 0, size) }

pub fn free(text: Str) -> Text { "@chapter free\n{text}\n" }

pub fn paid(text: Str) -> Text { "@chapter paid\n{text}\n" }
