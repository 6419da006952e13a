// Decides where one anchor stops and the next starts, when the text allows more than one answer.
//
// If a store drops a chapter that opens with the same words as the next one, those words match
// either chapter. The wrong choice would put them on the wrong side of the paywall.
import ./book { Break }
import ./coverage { Coverage }
import ./runs { Run, Texts, min_match }

// Two anchors that are next to each other in the store.
type Seam { left: Run, right: Run }

// Only anchors that touch in one of the texts can trade characters.
fn Seam.can_move(self) -> Bool {
  @left.store_end() == @right.store or @left.master_end() == @right.master
}

// Returns the seam one character earlier, if the texts agree there too.
fn Seam.earlier(self, texts: Texts) -> Seam? {
  if @left.size == 1 or texts.agreement_before(@right, 1) == 0 { return none }
  Seam { left: Run { ..@left, size: @left.size - 1 }, right: @right.move_start(-1) }
}

// Returns the seam one character later, if the texts agree there too.
fn Seam.later(self, texts: Texts) -> Seam? {
  next = try texts.master.get(@left.master_end())
  if @right.size == 1 or next != texts.store[@left.store_end()] { return none }
  Seam { left: Run { ..@left, size: @left.size + 1 }, right: @right.move_start(1) }
}

fn Seam.strength(self, breaks: [Break]) -> Int {
  Int(breaks[@left.master_end()]) + Int(breaks[@right.master])
}

// Stores cut at the ends of chapters, paragraphs and sentences. A seam starts as late as it can be.
fn Seam.at_strongest_break(self, texts: Texts, breaks: [Break]) -> Seam {
  var best = self, seam = self
  while seam.earlier(texts) is some(earlier) {
    seam = earlier
    if seam.strength(breaks) > best.strength(breaks) { best = seam }
  }

  best
}

// Moves a seam into a small hole, for as long as it gives up only characters that are matched
// twice. A large hole is a lost passage, and doesn't get back a few words from a repeat that took
// its place.
fn Seam.covering_most(self, texts: Texts, edit matched: Coverage) -> Seam {
  var seam = self
  while seam.earlier(texts) is some(earlier)
      and matched.hole_before(seam.right.master, min_match) is not none
      and matched.trade(earlier.left.master_end(), earlier.right.master) {
    seam = earlier
  }

  while seam.later(texts) is some(later)
      and matched.hole_after(seam.left.master_end(), min_match) is not none
      and matched.trade(seam.right.master, seam.left.master_end()) {
    seam = later
  }

  seam
}

fn move_each(edit anchors: [Run], move: fn(Seam) -> Seam) {
  for at in 1..anchors.size {
    seam = Seam { left: anchors[at - 1], right: anchors[at] }
    if not seam.can_move() { continue }
    moved = move(seam)
    anchors[at - 1] = moved.left
    anchors[at] = moved.right
  }
}

// `breaks` are the master's. The store's own are never consulted, so moving them changes nothing.
pub fn settle(edit anchors: [Run], texts: Texts, breaks: [Break]) {
  move_each(edit anchors, seam => seam.at_strongest_break(texts, breaks))
  var matched = Coverage(texts.master.size, anchors)
  move_each(edit anchors, seam => seam.covering_most(texts, edit matched))
}
