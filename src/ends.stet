// One end of a match, or of any other stretch of text. `step` is the direction that leads out of
// it.
pub table End | step: Int {
  front       | -1
  back        | 1
}

pub fn End.opposite(self) -> End {
  if self == :front { :back } else { :front }
}

// Returns the index of the item that's `count` in from this end of a list.
pub fn End.index(self, count: Int, list_size: Size) -> Int {
  if self == :front { count } else { list_size - 1 - count }
}

// Returns the index of the item just outside a stretch, which has this end at `edge`.
pub fn End.outside(self, edge: Int) -> Int {
  if self == :front { edge - 1 } else { edge }
}

pub fn End.inside(self, edge: Int) -> Int { @outside(edge) - @step }

test "the ends of a stretch mirror each other" {
  (front, back) = (End.front, End.back)
  expect front.opposite() == back and back.opposite() == front
  expect front.index(1, 5) == 1 and back.index(1, 5) == 3
  expect [front.outside(2), front.inside(2), back.inside(7), back.outside(7)] == [1, 2, 6, 7]
}
