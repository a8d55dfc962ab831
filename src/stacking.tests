const shelf = Spot { rack: 0, bottom: 4, top: 5 }

test "items go as low as they can, and step over what's fixed" {
  expect stack(10, [shelf], [Item { height: 2 }, Item { height: 2 }, Item { height: 1 }])
    == [1, 6, 8]
}

test "a floor lifts an item, but leaves room for those above it" {
  expect stack(10, [], [Item { height: 2, floor: 5 }, Item { height: 1 }]) == [5, 7]
  expect stack(10, [], [Item { height: 2, floor: 10 }, Item { height: 1 }]) == [8, 10]
  expect stack(6, [shelf], [Item { height: 2, floor: 6 }]) == [2]
}

test "what can't fit sticks out of the top" {
  expect stack(6, [shelf], [Item { height: 4 }]) == [6]
}
