import ./samples { AnyGrammar, SmallLimit, steady }

fn steady_river(rules: Str) -> River { River(grammar.parse(steady(rules)), 1, 1000) }

fn indexes(hops: [Hop]) -> List<Size> { List.filled_by(hops.size, at => at) }

fn landings(river: River) -> Int { river.hops.count(hop => hop.end.y >= river.width) }

test "the branch that goes farthest is the one that crosses" {
  river = steady_river("a -> b 60% left 60, b 50%\nb -> c 50% right 90, c 50%\nc -> sinks")
  expect river.crossing() == [0, 2, 6]
  expect river.width == 1_750_001
  expect river.ways() == [4, 2, 2, 1, 1, 1, 1]
  expect river.sinkings() == [false, false, false, true, true, true, false]
}

test "of branches that tie, only one lands" {
  rules = each("a -> a 70% left 20, a 70% right 20", "a -> a 50%, a 50%")
  expect landings(steady_river(rules)) == 1
}

test "a throw that never skips crosses by itself" {
  river = steady_river("a -> sinks")
  expect river.crossing() == [0] and landings(river) == 1
}

test "the stone stops on the bank, and the other branches go on" {
  river = steady_river(
    "a -> back 50%, side 50% left 90\nback -> side 50% left 180\nside -> end 50%\nend -> sinks"
  )
  expect river.crossing() == [0, 1]
  expect river.hops.map(hop => hop.parent) == [none, 0, 0, 2]
}

test "exactly one journey ends on the bank" (any: AnyGrammar, seed: Int, limit: SmallLimit) {
  river = River(any.grammar(), seed, limit)
  expect landings(river) == 1
  expect river.hops.all(hop => hop.end.y > 0 and hop.parent != river.winner)
  expect river.ways()[0] == indexes(river.hops).count(at => river.hops.all(hop => hop.parent != at))
  expect river.ways_that_sank() == river.ways()[0] - 1
}

// The journey that ends with `hops[at]`. Each hop is known by its place along the bank and its
// luck.
fn journey(hops: [Hop], at: Size) -> List<(Int, u64)> {
  before = if hops[at].parent is some(parent) { journey(hops, parent) } else { List() }
  before + [(hops[at].end.x, hops[at].stone.luck)]
}

test "the bank only cuts the journeys that reach it" (
  any: AnyGrammar,
  seed: Int,
  limit: SmallLimit,
) {
  grown = tree.grow(any.grammar(), seed, limit)
  river = around(grown)
  landing = journey(grown, river.winner).last() else panic("a journey has a hop")
  expected = indexes(grown)
    .map(at => journey(grown, at))
    .filter(touches => not touches[..touches.size - 1].has(landing))
  expect indexes(river.hops).map(at => journey(river.hops, at)) == expected
}
