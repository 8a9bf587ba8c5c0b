test "eight dishes make 28 different pairs" {
  expect Dish.all.size == dish_count and channels.size == channel_count
  expect Set.of(pairs.map(pair => pair.name())).size == 28
  expect pairs[..4].map(pair => pair.name()) == ["A–B", "A–C", "B–C", "A–D"]
}

test "a pair is the same whichever dish is named first" {
  expect Pair.between(:f, :b) == Pair { first: :b, second: :f }
  expect Pair.between(:b, :f) == Pair { first: :b, second: :f }
  expect Pair.between(:b, :b) is none
}

test "the first dish to be excluded takes seven pairs, and the second takes six" {
  var selection = Selection()
  selection.exclude(:c)
  gone = pairs.filter(pair => not selection.has_pair(pair)).map(pair => pair.name())
  expect gone == ["A–C", "B–C", "C–D", "C–E", "C–F", "C–G", "C–H"]
  selection.exclude(:h)
  selection.exclude(:h)
  expect selection.pairs().size == 15
  selection.include(:c)
  expect selection.pairs().size == 21
}

test "dropping a channel leaves every pair" {
  var selection = Selection()
  selection.set_channel(2, false)
  expect selection.channels() == [0, 1, 3, 4, 5, 6, 7]
  expect selection.pairs() == pairs
}
