import ./span { Span }

test "a character's best copy gives its status, whichever comes first" {
  same = Link { master: Span(1, 3), store: Span(0, 2), wording: :same }
  altered = Link { master: Span(2, 4), store: Span(2, 3), wording: :altered }
  expected: List<Status> = [:missing, :present, :present, :altered, :missing]
  expect statuses(5, [same, altered]) == expected and statuses(5, [altered, same]) == expected
  expect totals(expected) == Totals { present: 2, altered: 1, missing: 2 }
}
