// The lemmas about a tree's size, which show that `grow` gives up only on trees that don't fit.
part of tree

// The number of hops in the trees that start with these.
spec fn forest_size(grammar: Grammar, hops: [Hop], least_energy: Int) -> Int {
  hops.sum(hop => tree_size(grammar, hop, least_energy))
}

proof fn joining_keeps_size(grammar: Grammar, hop: Hop, parent: Size, least_energy: Int) {
  claim tree_size(grammar, Hop { ..hop, parent }, least_energy)
    == tree_size(grammar, hop, least_energy)
}

// This is what makes a binary search right.
proof fn lower_overflows_too(grammar: Grammar, first: Hop, least_energy: Int, limit: Int) {
  require tree_size(grammar, first, least_energy) > limit
  claim overflows_below(grammar, first, least_energy + 1, limit)

  prove every lower in faintest_energy..=least_energy {
    tree_size(grammar, first, lower) > limit
  } by {
    tree_shrinks(grammar, first, lower, least_energy)
  }
}

proof fn tree_shrinks(grammar: Grammar, hop: Hop, low: Int, high: Int) {
  require low <= high
  decreases (hop.energy, 1, 0)
  claim tree_size(grammar, hop, high) <= tree_size(grammar, hop, low)

  branches_shrink(grammar, hop, outcome_count(grammar, hop, high), low, high)
}

proof fn branches_shrink(grammar: Grammar, hop: Hop, count: Int, low: Int, high: Int) {
  require low <= high
  decreases (hop.energy, 0, count)
  claim branches_size(grammar, hop, count, high) <= branches_size(grammar, hop, count, low)

  if count > 0 and hop.energy > 0 {
    branches_shrink(grammar, hop, count - 1, low, high)
    if outcome_of(grammar, hop, count - 1) returns some(child) {
      tree_shrinks(grammar, child, low, high)
    }
  }
}
