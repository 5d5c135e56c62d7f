test "removals come first, and a property that stays the same is left out" {
  current = Map<Text, Int>.of_pairs([("x", 1), ("y", 2), ("margin", 3)])
  wanted = Map<Text, Int>.of_pairs([("margin-top", 4), ("y", 5), ("x", 1)])
  expect diff(current, wanted) == [
    Change { name: "margin", value: none },
    Change { name: "margin-top", value: 4 },
    Change { name: "y", value: 5 },
  ]
}

test "an optional value that's none isn't mistaken for a missing property" {
  blank = Map<Text, Int?>.of_pairs([("x", none)])
  expect diff(Map(), blank) is [Change { value: some(none), .. }]
  expect diff(blank, Map()) is [Change { value: none, .. }]
  expect diff(blank, blank).is_empty()
}
