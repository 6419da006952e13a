// Tells a real crossing of the paywall from stock wording that was matched across it by chance.
//
// Lines open and close alike. So where a store has moved or dropped a line near the paywall, a
// match can run on into a free line's quotation mark, and take it for a paid line's. Matching can't
// rule that out, since it mustn't depend on where the store's chapters end.
import unicode
import ./anchors { min_recurring_match }
import ./book { Access, Break }
import ./paywall { Crossing }
import ./runs { Texts, min_match }
import ./span { Span }
import ./stretches { Stretch }

// How far beyond the master's paywall to look for the same wording. A whole novel has almost any
// few characters somewhere.
const reach = 500

// Whether the store reads just as the master does here, and for a match's length on each side, or
// as far as both books go. Then nothing has moved but the paywall.
fn is_in_place(crossing: Crossing, texts: Texts) -> Bool {
  (master, store) = (crossing.master.start, crossing.store.start)
  before = min(min_match, min(master, store))
  after = min(
    crossing.master.size() + min_match,
    min(texts.master.size - master, texts.store.size - store),
  )
  texts.master[master - before..master + after] == texts.store[store - before..store + after]
}

// Returns the master's nearest text on the side where the store has the crossing.
fn other_side(crossing: Crossing, sides: [Stretch<Access>]) -> List<Span> {
  at = sides.partition_point(side => side.span.end <= crossing.master.start)
  var near = List<Span>()
  if sides.get(at - 1) is some(side) and side.value != crossing.intended {
    near.push(Span(max(side.span.start, side.span.end - reach), side.span.end))
  }

  if sides.get(at + 1) is some(side) and side.value != crossing.intended {
    near.push(Span(side.span.start, min(side.span.start + reach, side.span.end)))
  }

  near
}

// Whether a phrase is only punctuation, or is also in one of the places.
fn is_stock(master: [Char], phrase: Span, places: [Span]) -> Bool {
  wording = master[phrase.start..phrase.end]
  wording.all(char => unicode.is_punctuation_or_symbol(char)) or places.any(place => {
    any at in place.start..place.end - wording.size + 1 { master[at..at + wording.size] == wording }
  })
}

// A part is judged a sentence at a time, as any stock ending can meet any stock opening.
fn is_all_stock(master: [Char], breaks: [Break], part: Span, places: [Span]) -> Bool {
  var start = part.start
  for end in part.start + 1..part.end + 1 {
    if end < part.end and breaks[end] == :unbroken { continue }
    if not is_stock(master, Span(start, end), places) { return false }
    start = end
  }

  true
}

// Whether a crossing is only punctuation, and wording that the master also has on the side where
// the store has it. `sides` are the master's free and paid stretches.
pub fn explains(
  crossing: Crossing,
  texts: Texts,
  breaks: [Break],
  sides: [Stretch<Access>],
) -> Bool {
  if crossing.matched.sum(part => part.size()) >= min_recurring_match { return false }
  if is_in_place(crossing, texts) { return false }
  places = other_side(crossing, sides)
  crossing.matched.all(part => is_all_stock(texts.master, breaks, part, places))
}
