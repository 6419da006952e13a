import random

test "ruling notices out among digits never changes what fits" (seed: u32) {
  var rng = random.new(seed)
  lines = List.filled_by(3, _ => {
    pieces = List.filled_by(rng.below(4), _ => [`{n}`, `{n}`, "1", "2", "a"][rng.below(5)])
    pieces.join("") + ["1", "a", `2{n}`][rng.below(3)]
  })

  known = parse(lines.join("\n"), Equivalents())
  text: List<Char> = List.filled_by(40, _ => ['1', '1', '2', '3', 'a'][rng.below(5)])
  var ruled_out = Map<Pattern, Size>()
  for at in 0..text.size {
    expect known.sizes_at(text, at, edit ruled_out) == known.sizes_at_start(text[at..])
  }
}
