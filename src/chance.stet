// Tells a real crossing of the paywall from recurring wording that was matched across it by chance.
//
// Lines open and close alike. So where a store has moved or dropped a line near the paywall, a
// match can run on into a free line's quotation mark, and take it for a paid line's. Matching can't
// rule that out, since it mustn't depend on where the store's chapters end.
import unicode
import ./anchors { min_recurring_match }
import ./book { Access, Break }
import ./coverage { Coverage }
import ./links { Link }
import ./paywall { Crossing }
import ./runs { Texts, min_match }
import ./span { Span }
import ./stretches { Stretch }

// How far beyond the master's paywall to look for the same wording. A whole novel has almost any
// few characters somewhere.
const reach = 500

// Whether the store reads exactly as the master does here, and for 30 characters on each side, or
// as far as the store goes.
pub spec fn reads_alike(texts: Texts, master: Span, store: Span) -> Bool {
  (before, after) = (min(store.start, 30), min(texts.store.size - store.end, 30))
  master.size() == store.size()
    and before <= master.start
    and 0 <= after <= texts.master.size - master.end
    and texts.master[master.start - before..master.end + after]
      == texts.store[store.start - before..store.end + after]
}

// Whether nothing has moved here but the paywall.
fn is_in_place(crossing: Crossing, texts: Texts) -> Bool {
  claim if reads_alike(texts, crossing.master, crossing.store) { result }

  (master, store) = (crossing.master.start, crossing.store.start)
  before = texts.store[..store].last_items(min_match)
  after = texts.store[store..].first_items(crossing.master.size() + min_match)
  texts.master[..master].ends_with(before) and texts.master[master..].starts_with(after)
}

// Returns the master's nearest text on the side where the store has the crossing. `sides` are its
// free and paid stretches.
fn other_side(crossing: Crossing, sides: [Stretch<Access>]) -> List<Span> {
  claim every place in result {
    any side in sides {
      side.value != crossing.intended and side.span.contains(place)
    }
  }

  at = sides.partition_point(side => side.span.end <= crossing.master.start)
  var near = List<Span>()
  if sides.get(at - 1) is some(side) and side.value != crossing.intended {
    near.push(Span(max(side.span.start, side.span.end - reach), side.span.end))
  }

  if sides.get(at + 1) is some(side) and side.value != crossing.intended {
    near.push(Span(side.span.start, min(side.span.start + reach, side.span.end)))
  }

  near
}

spec fn is_punctuation(master: [Char], phrase: Span) -> Bool {
  every at in phrase.start..phrase.end {
    master.get(at) is some(char) and unicode.is_punctuation_or_symbol(char)
  }
}

// Whether the master has a phrase again at `start`.
spec fn recurs_at(master: [Char], phrase: Span, start: Int) -> Bool {
  every at in phrase.start..phrase.end { master.get(at - phrase.start + start) == master.get(at) }
}

spec fn is_in(master: [Char], phrase: Span, places: [Span]) -> Bool {
  any place in places {
    any start in place.start..place.end - phrase.size() + 1 { recurs_at(master, phrase, start) }
  }
}

spec fn is_unbroken(breaks: [Break], phrase: Span) -> Bool {
  phrase.start < phrase.end
    and every at in phrase.start + 1..phrase.end { breaks.get(at) == :unbroken }
}

spec fn is_across_paywall(master: [Char], access: [Access], phrase: Span) -> Bool {
  any start in 0..access.size - phrase.size() + 1 {
    recurs_at(master, phrase, start)
      and every at in start..start + phrase.size() { access.get(at) != access.get(phrase.start) }
  }
}

// Whether some of the master is a short stock phrase, which gives nothing away: each sentence in it
// is only punctuation, or is also in the master on the other side of the paywall.
pub spec fn is_stock(master: [Char], breaks: [Break], access: [Access], text: Span) -> Bool {
  text.size() < 120 and every phrase: Span {
    if text.contains(phrase) and is_unbroken(breaks, phrase) {
      is_punctuation(master, phrase) or is_across_paywall(master, access, phrase)
    }
  }
}

// Whether a sentence is only punctuation, or is also in one of the places.
fn is_explained(master: [Char], sentence: Span, places: [Span]) -> Bool {
  claim if result {
    every phrase: Span {
      if sentence.contains(phrase) {
        is_punctuation(master, phrase) or is_in(master, phrase, places)
      }
    }
  }

  wording = master[sentence.start..sentence.end]
  if wording.all(char => unicode.is_punctuation_or_symbol(char)) { return true }
  for place in places {
    for at in place.start..place.end - wording.size + 1 {
      if master[at..at + wording.size] != wording { continue }
      prove every phrase: Span {
        if sentence.contains(phrase) { is_in(master, phrase, places) }
      } by {
        prove recurs_at(master, phrase, at + phrase.start - sentence.start)
      }

      return true
    }
  }

  false
}

// A part is judged a sentence at a time, as any stock ending can meet any stock opening.
fn is_all_explained(master: [Char], breaks: [Break], part: Span, places: [Span]) -> Bool {
  claim if result {
    every phrase: Span {
      if part.contains(phrase) and is_unbroken(breaks, phrase) {
        is_punctuation(master, phrase) or is_in(master, phrase, places)
      }
    }
  }

  var start = part.start
  while start < part.end {
    invariant every phrase: Span {
      if part.contains(phrase) and is_unbroken(breaks, phrase) and phrase.start < start {
        is_punctuation(master, phrase) or is_in(master, phrase, places)
      }
    }

    var end = start + 1
    while end < part.end and breaks[end] == :unbroken { end += 1 }
    if not is_explained(master, Span(start, end), places) { return false }
    start = end
  }

  true
}

// Whether a crossing is only punctuation, and wording that the master also has on the side where
// the store has it.
fn is_chance(
  crossing: Crossing,
  texts: Texts,
  breaks: [Break],
  sides: [Stretch<Access>],
  access: ProofOnly<[Access]>,
) -> Bool {
  proved require every side in sides { paywall.is_all(access, side.span, side.value) }
  proved require paywall.is_all(access, crossing.master, crossing.intended)
  claim if result {
    every piece: Link {
      if crossing.has(piece) { is_stock(texts.master, breaks, access, piece.master) }
    }
  }

  claim if result { not reads_alike(texts, crossing.master, crossing.store) }

  if crossing.matched.sum(part => part.size()) >= min_recurring_match { return false }
  if is_in_place(crossing, texts) { return false }
  places = other_side(crossing, sides)

  crossing.matched.all(part => is_all_explained(texts.master, breaks, part, places))
}

// Whether the paywall may overlook some of the master, as its wording is on the other side too.
pub spec fn is_excused(master: [Char], breaks: [Break], access: [Access], text: Span) -> Bool {
  is_stock(master, breaks, access, text) or is_across_paywall(master, access, text)
}

// Whether the master has all of a crossing's wording on the other side too.
spec fn has_twin(crossing: Crossing, master: [Char], access: [Access]) -> Bool {
  every text: Span {
    if crossing.master.contains(text) and text.start < text.end {
      is_across_paywall(master, access, text)
    }
  }
}

// If the master has a passage on each side, the store's copies may each be matched to the other
// side's. Pairs off the crossings that have the same wording and go opposite ways.
fn partners_of(crossings: [Crossing], texts: Texts) -> List<Size?> {
  var partners = List<Size?>.filled(crossings.size, none), waiting = Map<List<Char>, List<Size>>()
  for at, crossing in crossings {
    edit alike = waiting.get_or_insert(texts.master_part(crossing.master), [])
    if alike.last() is some(other) and crossings[other].intended != crossing.intended {
      (partners[at], partners[other]) = (other, at)
      _ = alike.pop()
    } else {
      alike.push(at)
    }
  }

  partners
}

pub spec fn are_twins(master: [Char], first: Span, second: Span) -> Bool {
  first.size() == second.size() and recurs_at(master, first, second.start)
}

// Whether a crossing's wording also crosses the other way, where more than the paywall has moved.
pub spec fn has_stray_twin(crossing: Crossing, crossings: [Crossing], texts: Texts) -> Bool {
  any twin in crossings {
    twin.intended != crossing.intended
      and are_twins(texts.master, crossing.master, twin.master)
      and not reads_alike(texts, twin.master, twin.store)
  }
}

// Whether two crossings cancel. They don't if each is plainly a paywall that has moved.
fn are_swapped(
  crossing: Crossing,
  other: Crossing,
  texts: Texts,
  access: ProofOnly<[Access]>,
) -> Bool {
  proved require paywall.is_all(access, crossing.master, crossing.intended)
  proved require paywall.is_all(access, other.master, other.intended)
  claim if result { has_twin(crossing, texts.master, access) } by {
    prove every text: Span {
      if crossing.master.contains(text) {
        recurs_at(texts.master, text, text.start - crossing.master.start + other.master.start)
      }
    }
  }

  claim if result and reads_alike(texts, crossing.master, crossing.store) {
    has_stray_twin(crossing, [other], texts)
  }

  crossing.intended != other.intended
    and texts.master_part(crossing.master) == texts.master_part(other.master)
    and not (is_in_place(crossing, texts) and is_in_place(other, texts))
}

// Returns the crossings that don't cancel each other.
fn unswapped(crossings: [Crossing], texts: Texts, access: ProofOnly<[Access]>) -> List<Crossing> {
  proved require every crossing in crossings {
    paywall.is_all(access, crossing.master, crossing.intended)
  }

  claim every crossing in result { crossings.has(crossing) }
  claim every crossing in crossings {
    result.has(crossing) or has_twin(crossing, texts.master, access)
  }

  claim every crossing in crossings {
    if reads_alike(texts, crossing.master, crossing.store) {
      result.has(crossing) or has_stray_twin(crossing, crossings, texts)
    }
  }

  partners = partners_of(crossings, texts)
  var left = List<Crossing>()
  for at, crossing in crossings {
    if partners[at] is some(other) and are_swapped(crossing, crossings[other], texts, access) {
      continue
    }

    left.push(crossing)
  }

  left
}

// Returns the master text that the store doesn't have on its own side.
fn vacancies_of(crossings: [Crossing], pairs: [Link], master_size: Size) -> List<Span> {
  var held = Coverage(master_size, [])
  for pair in pairs { held.add(pair.master) }
  for crossing in crossings {
    for part in crossing.matched { held.remove(part) }
  }

  held.spans_where(count => count == 0)
}

// Whether a part of the master starts with a crossing's wording, on the other side of the paywall.
fn opens_with_twin(part: Span, crossing: Crossing, master: [Char], access: [Access]) -> Bool {
  proved require paywall.is_all(access, crossing.master, crossing.intended)
  claim if result { has_twin(crossing, master, access) } by {
    prove every text: Span {
      if crossing.master.contains(text) {
        recurs_at(master, text, text.start - crossing.master.start + part.start)
      }
    }
  }

  end = part.start + crossing.master.size()
  end <= part.end
    and not access[part.start..end].has(crossing.intended)
    and master[part.start..end] == master[crossing.master.start..crossing.master.end]
}

// Whether none of the crossings that are listed is a paywall that has simply moved.
spec fn are_displaced(
  lists: Map<List<Char>, List<Size>>,
  crossings: [Crossing],
  texts: Texts,
) -> Bool {
  every _, list in lists {
    every at in list {
      crossings.get(at) is some(crossing)
        and not reads_alike(texts, crossing.master, crossing.store)
    }
  }
}

// If the store has just one copy of a passage that the master has on each side, that may be matched
// to the wrong side's. Marks the crossings that have a vacant twin, giving each twin to only one.
fn have_vacant_twins(
  crossings: [Crossing],
  pairs: [Link],
  texts: Texts,
  access: [Access],
) -> List<Bool> {
  proved require every crossing in crossings {
    paywall.is_all(access, crossing.master, crossing.intended)
  }

  claim result.size == crossings.size
  claim every at, crossing in crossings {
    if result[at] { has_twin(crossing, texts.master, access) }
  }

  claim every at, crossing in crossings {
    if result[at] { not reads_alike(texts, crossing.master, crossing.store) }
  }

  var marks = List.filled(crossings.size, false), by_opening = Map<List<Char>, List<Size>>()
  for at, crossing in crossings {
    if crossing.master.size() < min_match or is_in_place(crossing, texts) { continue }
    by_opening.get_or_insert(texts.master_part(crossing.master)[..min_match], []).push(at)
  }

  if by_opening.is_empty() { return marks }
  for vacancy in vacancies_of(crossings, pairs, texts.master.size) {
    invariant are_displaced(by_opening, crossings, texts)

    var rest = copy vacancy
    while rest.size() >= min_match {
      if edit by_opening.get(texts.master_part(rest)[..min_match]) is some(waiting)
          and waiting.find_where(at => opens_with_twin(rest, crossings[at], texts.master, access))
            is some(place) {
        at = waiting.remove(place)
        marks[at] = true
        rest.start += crossings[at].master.size()
      } else {
        rest.start += 1
      }
    }
  }

  marks
}

pub spec fn is_all_excused(
  crossing: Crossing,
  master: [Char],
  breaks: [Break],
  access: [Access],
) -> Bool {
  every piece: Link {
    if crossing.has(piece) and not piece.master.is_empty() {
      is_excused(master, breaks, access, piece.master)
    }
  }
}

// Returns the crossings that chance doesn't explain. `breaks` and `access` are the master's.
pub fn rule_out(
  crossings: [Crossing],
  pairs: [Link],
  texts: Texts,
  breaks: [Break],
  access: [Access],
) -> List<Crossing> {
  proved require every crossing in crossings {
    paywall.is_all(access, crossing.master, crossing.intended)
  }

  claim every crossing in result { crossings.has(crossing) }
  claim every crossing in crossings {
    result.has(crossing) or is_all_excused(crossing, texts.master, breaks, access)
  }

  // A paywall that has simply moved is never put down to chance.
  claim every crossing in crossings {
    if reads_alike(texts, crossing.master, crossing.store) {
      result.has(crossing) or has_stray_twin(crossing, crossings, texts)
    }
  }

  sides = stretches.of(access)
  left = unswapped(crossings, texts, proof_only(access))
  has_vacant_twin = have_vacant_twins(left, pairs, texts, access)
  var real = List<Crossing>()
  for at, crossing in left {
    invariant every done in left[..at] {
      real.has(done) or is_all_excused(done, texts.master, breaks, access)
    }

    invariant every done in left[..at] {
      real.has(done) or not reads_alike(texts, done.master, done.store)
    }

    if has_vacant_twin[at] { continue }
    if not is_chance(crossing, texts, breaks, sides, proof_only(access)) { real.push(crossing) }
  }

  real
}
