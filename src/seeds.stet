// An index of the master's seeds. A seed is any few characters in a row, so no word spaces are
// needed.

pub const seed_size = 8

// Seeds are grouped into buckets by their hash. `positions` lists one bucket after another, each in
// rising order, and bucket n is the part from `bounds[n]` to `bounds[n + 1]`.
pub type Index { text: [Char], bounds: List<u32>, positions: List<u32> }

pub fn seed_at(text: [Char], at: Size) -> [Char] { text[at..at + seed_size] }

fn bucket_of(seed: [Char], bucket_count: Size) -> Size {
  var hash: u64 = 0
  for char in seed { hash = (hash +% u64(Int(char))) *% 0x9e37_79b9_7f4a_7c15 }
  Int(hash >> 32) % bucket_count
}

pub fn Index.new(text: [Char]) -> Index {
  seed_count = max(text.size - seed_size + 1, 0)
  bucket_count = seed_count / 2 + 1
  buckets = List.filled_by(seed_count, at => u32(bucket_of(seed_at(text, at), bucket_count)))

  // This is a counting sort. Each bound starts at its bucket's end, and moves back as that fills.
  var bounds = List.filled(bucket_count + 1, u32(0)), positions = List.filled(seed_count, u32(0))
  for bucket in buckets { bounds[bucket] += 1 }
  for bucket in 1..bounds.size { bounds[bucket] += bounds[bucket - 1] }
  for at, bucket in reverse buckets {
    bounds[bucket] -= 1
    positions[bounds[bucket]] = u32(at)
  }

  Index { text, bounds, positions }
}

fn Index.candidates(self, seed: [Char]) -> [u32] {
  bucket = bucket_of(seed, @bounds.size - 1)
  @positions[@bounds[bucket]..@bounds[bucket + 1]]
}

// Returns the seed's first position at or after `from`, or failing that, its first of all.
pub fn Index.find(self, seed: [Char], from: Int) -> Size? {
  candidates = @candidates(seed)
  later = candidates[candidates.partition_point(at => at < from)..]
  for at in later {
    if seed_at(@text, at) == seed { return at }
  }

  for at in candidates {
    if seed_at(@text, at) == seed { return at }
  }

  none
}

// Whether the seed at this position is found nowhere else in the text.
pub fn Index.is_unique(self, at: Size) -> Bool {
  seed = seed_at(@text, at)
  @candidates(seed).all(other => other == at or seed_at(@text, other) != seed)
}
