// Decides where one anchor stops and the next starts, when the text allows more than one answer.
//
// If a store drops a chapter that opens with the same words as the next one, those words match
// either chapter. The wrong choice would put them on the wrong side of the paywall.
import ./book { Break }
import ./coverage { Coverage }
import ./ends { End }
import ./runs { Run, Texts, min_match }
import ./span { Span }

// The most unmatched text that moving a seam may take up. More than that is a lost passage.
pub const max_hole = min_match

// Two anchors that are next to each other in the store. A move is named by the end that grows: the
// seam moves earlier if that's the right one's front, and later if it's the left one's back.
type Seam { left: Run, right: Run }

// Returns the anchor that has this end at the seam.
fn Seam.anchor(self, end: End) -> Run {
  if end == :front { @right } else { @left }
}

// A seam is known by the index of its right anchor.
fn seam_at(anchors: [Run], at: Size) -> Seam { Seam { left: anchors[at - 1], right: anchors[at] } }

fn set_seam(edit anchors: [Run], at: Size, seam: Seam) {
  anchors[at - 1] = seam.left
  anchors[at] = seam.right
}

// Returns the seam moved by one character, if its anchors touch in one of the texts, and the one
// that grows still matches.
fn Seam.moved(self, growing: End, texts: Texts) -> Seam? {
  if @left.store_end() != @right.store and @left.master_end() != @right.master { return none }
  can_move = match growing {
    :front => @left.size > 1 and texts.agreement_before(@right, 1) == 1
    :back =>
      @right.size > 1 and texts.master.get(@left.master_end()) == texts.store[@left.store_end()]
  }

  if not can_move { return none }
  Seam { left: @left.grown(:back, growing.step), right: @right.grown(:front, -growing.step) }
}

// The master character that a move would match.
fn Seam.gains(self, growing: End) -> Int { growing.outside(@anchor(growing).master_edge(growing)) }

// The master character that a move would let go of.
fn Seam.releases(self, growing: End) -> Int {
  shrinking = growing.opposite()
  shrinking.inside(@anchor(shrinking).master_edge(shrinking))
}

fn Seam.strength(self, breaks: [Break]) -> Int {
  Int(breaks[@left.master_end()]) + Int(breaks[@right.master])
}

// Stores cut at the ends of chapters, paragraphs and sentences.
fn Seam.at_strongest_break(self, texts: Texts, breaks: [Break]) -> Seam {
  var seam = self
  while seam.moved(:back, texts) is some(later) { seam = later }
  var best = seam
  while seam.moved(:front, texts) is some(earlier) {
    seam = earlier
    if seam.strength(breaks) > best.strength(breaks) { best = seam }
  }

  best
}

// A large hole is a lost passage, which gets no words back from a repeat that took its place. Nor
// does one that the store simply dropped here, as moving the seam would only drop other text.
fn Seam.small_hole(self, growing: End, matched: Coverage) -> Span? {
  hole = try matched.hole_beside(@anchor(growing), growing, max_hole)
  is_dropped = hole.start == @left.master_end() and hole.end == @right.master
  if hole.is_empty() or is_dropped { none } else { hole }
}

// Whether the store has all of a hole's text just across this seam.
fn Seam.could_fill(self, hole: Span, growing: End, texts: Texts) -> Bool {
  match growing {
    :front => texts.store[..@right.store].ends_with(texts.master_part(hole))
    :back => texts.store[@left.store_end()..].starts_with(texts.master_part(hole))
  }
}

// Whether the character that a move would let go of is only matched as often as most of the text
// beside it. Its other copy is then part of a real repeat.
fn Seam.releases_repeat(self, growing: End, matched: Coverage) -> Bool {
  (run, at) = (@anchor(growing.opposite()), @releases(growing))
  near = List.filled_by(
    min(run.size, 2 * min_match),
    distance => matched.at(at + growing.step * distance),
  )
  2 * near.count(copies => copies >= near[0]) > near.size
}

// Passages that were moved from mid-sentence can leave one character unmatched, and another matched
// twice. Each seam that moves to take up the first releases a character for the next seam to take,
// until one releases the doubled character. Returns those seams, or none if there's no such series.
// A real repeat gives up nothing for just part of a `hole`, or a dropped line would take its
// neighbor's quotation mark.
fn repair_from(
  first: Size,
  hole: Span,
  growing: End,
  anchors: [Run],
  texts: Texts,
  matched: Coverage,
  by_gain: Map<Int, Size>,
) -> Set<Size>? {
  var series = Set<Size>(), at = first
  while not series.has(at) {
    seam = seam_at(anchors, at)
    _ = try seam.moved(growing, texts)
    series.add(at)
    if matched.at(seam.releases(growing)) > 1 {
      can_release = not seam.releases_repeat(growing, matched)
        or seam_at(anchors, first).could_fill(hole, growing, texts)
      return if can_release { series } else { none }
    }

    at = try by_gain.get(seam.releases(growing))
  }

  none
}

// Returns whether it made any repair.
fn close_holes(edit anchors: [Run], growing: End, texts: Texts, edit matched: Coverage) -> Bool {
  var by_gain = Map<Int, Size>(), has_repaired = false
  for at in 1..anchors.size { by_gain[seam_at(anchors, at).gains(growing)] = at }
  for first in 1..anchors.size {
    while seam_at(anchors, first).small_hole(growing, matched) is some(hole) {
      series = repair_from(first, hole, growing, anchors, texts, matched, by_gain) else break
      for at in series { _ = by_gain.swap_remove(seam_at(anchors, at).gains(growing)) }

      for at in series {
        seam = seam_at(anchors, at)
        moved = seam.moved(growing, texts) else panic("each seam of a repair can move")
        matched.move(seam.releases(growing), seam.gains(growing))
        set_seam(edit anchors, at, moved)
        by_gain[moved.gains(growing)] = at
      }

      has_repaired = true
    }
  }

  has_repaired
}

// `breaks` are the master's. The store's own are never consulted, so moving them changes nothing.
pub fn move_to_breaks(edit anchors: [Run], texts: Texts, breaks: [Break]) {
  for at in 1..anchors.size {
    set_seam(edit anchors, at, seam_at(anchors, at).at_strongest_break(texts, breaks))
  }
}

// Closes the small holes in what's `matched`. One repair can make another possible. Each leaves one
// character fewer unmatched, so this ends.
pub fn repair(edit anchors: [Run], texts: Texts, take matched: Coverage) {
  while close_holes(edit anchors, :front, texts, edit matched)
    or close_holes(edit anchors, :back, texts, edit matched) {}
}

pub fn settle(edit anchors: [Run], texts: Texts, breaks: [Break]) {
  move_to_breaks(edit anchors, texts, breaks)
  matched = Coverage(texts.master.size, anchors)
  repair(edit anchors, texts, matched)
}
