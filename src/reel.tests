import ./grammar

fn river_of(rules: Str) -> River { River(grammar.parse("wobble 0\n{rules}"), 1, 1023) }

test "a deep tree spreads in every frame, and is whole in the last" {
  expect cuts(river_of("a -> a 70% left 20, a 70% right 20")) == [0, 2, 4, 7, 9, 10]
}

test "a shallow tree is whole early, and stays so" {
  expect cuts(river_of("a -> b 70%\nb -> sinks")) == [0, 1, 2, 2, 2, 2]
}

test "journeys that have sunk still count as ways" {
  river = river_of("a -> a 70%, b 20% left 90\nb -> sinks")
  expect [0, 1, 2, 3, 4].map(cut => ways_after(river, cut)) == [0, 1, 2, 3, 4]
}
