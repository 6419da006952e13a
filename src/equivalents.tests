fn Equivalents.are_same(self, a: Char, b: Char) -> Bool { @key(a) == @key(b) }

test "reads groups, comments and blank lines" {
  table_text = "// Traditional forms\n后 後\n\n发\t發\u{3000}髮 // two of them\r\n# ＃\n"
  equivalents = parse(table_text)
  expect equivalents.are_same('後', '后') and equivalents.are_same('髮', '發')
  expect equivalents.are_same('#', '＃')
  expect not equivalents.are_same('后', '发')
}

test "an entry of several characters is refused" {
  expect parse("后 後\n软件 軟體") fails BadEntry { line: 2, entry: "软件" }
}

type Small = Int where 0 <= it < 6

fn char_of(number: Int) -> Char { "甲乙丙丁戊己".char_list()[number] }

test "characters are the same only if lines connect them" (pairs: List<(Small, Small)>) {
  var groups = List.filled_by(6, number => number)
  for (a, b) in pairs {
    (from, to) = (groups[a], groups[b])
    groups = groups.map(group => if group == from { to } else { group })
  }

  equivalents = parse(pairs.map(((a, b)) => "{char_of(a)} {char_of(b)}\n").join(""))
  for a in 0..6 {
    for b in 0..6 {
      expect equivalents.are_same(char_of(a), char_of(b)) == (groups[a] == groups[b])
    }
  }
}
