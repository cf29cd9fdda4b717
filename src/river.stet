// Sizes the river around a tree, so that exactly one branch lands.
import ./grammar { Grammar }
import ./tree { Hop, HopLimit, Point, is_offshore, is_tree }

// The far bank is `width` from the thrower's, and `hops[winner]` is the hop that lands on it.
pub type River { pub readonly hops: List<Hop>, pub readonly width: Int, pub readonly winner: Size }
  claim is_tree(@hops) and is_offshore(@hops)
  // Exactly one hop reaches the far bank, and no hop follows it.
  claim @winner < @hops.size
  claim every at, hop in @hops { (hop.end.y >= @width) == (at == @winner) }
  claim every hop in @hops { hop.parent != @winner }

pub fn River.new(grammar: Grammar, seed: Int, limit: HopLimit) -> River uses nothing {
  claim terminates
  claim result.hops.size <= limit
  claim result.hops.size <= 1_000_000  // Much more than this wouldn't fit in memory.
  claim is_sized_around(result, tree.grow(grammar, seed, limit))

  around(tree.grow(grammar, seed, limit))
}

// The bank is just beyond the farthest touch, the first hop to get there lands, and the river has
// all that was grown but for what would have followed that.
spec fn is_sized_around(river: River, grown: [Hop]) -> Bool {
  landing = grown.get(river.winner) else return false
  river.width == landing.end.y + 1
    and grown.all(hop => hop.end.y < river.width)
    and grown[..river.winner].all(hop => hop.end.y < landing.end.y)
    and is_stopped_at(river.hops.with_item_at(river.winner, landing), grown, river.winner)
    and identical(river.hops[river.winner], Hop {
      ..landing,
      end: Point { x: landing.end.x, y: river.width },
    })
}

// `kept` has each of the hops that don't come after `last`, once and in order, and no others.
spec fn is_stopped_at(kept: [Hop], hops: [Hop], last: Int) -> Bool {
  are_copies(kept, hops, range_list(0, hops.size).filter(at => not comes_after(hops, at, last)))
}

// Whether the journey to `hops[at]` goes through `hops[earlier]` on the way.
spec fn comes_after(hops: [Hop], at: Int, earlier: Int) -> Bool {
  decreases at

  hop = hops.get(at) else return false
  hop.parent is some(parent)
    and parent < at
    and (parent == earlier or comes_after(hops, parent, earlier))
}

// The copies are of the hops at `sources`, and each one's parent is the copy of its own.
spec fn are_copies(copies: [Hop], hops: [Hop], sources: [Int]) -> Bool {
  copies.size == sources.size and every place, hop in copies {
    hops.get(sources[place]) is some(source)
      and identical(Hop { ..hop, parent: source.parent }, source)
      and if hop.parent is some(parent) {
        parent < place and source.parent == sources[parent]
      } else {
        source.parent is none
      }
  }
}

fn around(hops: [Hop]) -> River {
  proved require is_tree(hops) and is_offshore(hops)
  claim result.hops.size <= hops.size and is_sized_around(result, hops)

  winner = hops.find_max_by(hop => hop.end.y) else panic("there's always a throw")

  // Branches may tie, as those of a symmetrical grammar do. So the bank lies one step beyond them
  // all, a millionth of the throw, and only the winner is carried that step.
  width = hops[winner].end.y + 1
  var kept = stopped_at(hops, winner)
  kept[winner].end.y = width
  River { hops: kept, width, winner }
}

// Leaves out all that would have followed `hops[last]`, since a stone on the bank skips no more.
fn stopped_at(hops: [Hop], last: Size) -> List<Hop> {
  proved require is_tree(hops) and last < hops.size
  claim is_tree(result) and last < result.size <= hops.size
  claim identical(result[last], hops[last]) and is_stopped_at(result, hops, last)
  claim every hop in result {
    hop.parent != last and any grown in hops { grown.end == hop.end }
  }

  // For each hop so far, `places` has the index that its children name, or none if they're left
  // out.
  var kept = List<Hop>(), places = List<Size?>()
  spec var sources: [Int] = []  // Where each of `kept` is in `hops`.
  for at, hop in hops {
    invariant if at <= last {
      kept.size == at and every i in 0..at { places[i] is not none }
    }

    invariant if at > last { last < kept.size and identical(kept[last], hops[last]) }
    invariant places.size == at
    invariant sources == range_list(0, at).filter(i => not comes_after(hops, i, last))
    invariant are_copies(kept, hops, sources)
    invariant every i in 0..at {
      (places[i] is none) == (i == last or comes_after(hops, i, last))
    }

    invariant every i in 0..at {
      if places[i] is some(place) { place < sources.size and sources[place] == i }
    }

    invariant every i in 0..at {
      if places[i] is some(place) {
        place < kept.size
          and place != last
          and kept[place].energy == hops[i].energy
          and kept[place].number == hops[i].number
      }
    }

    parent = if hop.parent is some(before) { places[before] } else { none }
    is_kept = hop.parent is none or parent is not none
    places.push(if is_kept and at != last { kept.size } else { none })
    prove is_kept == not comes_after(hops, at, last)
    if is_kept {
      kept.push(Hop { ..hop, parent })
      spec sources = sources + [at]
    }
  }

  kept
}

// The indexes of the hops that crossed, from the throw to the landing.
pub fn River.crossing(self) -> List<Size> {
  claim terminates
  claim result.first() == 0 and result.last() == @winner
  claim every step in 1..result.size { @hops[result[step]].parent == result[step - 1] }

  var at = @winner, path: List<Size> = [@winner]
  while @hops[at].parent is some(parent) {
    invariant path.first() == @winner
      and path.last() == at
      and every step in path { step < @hops.size }
    invariant every step in 1..path.size { @hops[path[step - 1]].parent == path[step] }

    path.push(parent)
    at = parent
  }

  path.reversed()
}

// For each hop, how many of the stone's possible journeys include it.
pub fn River.ways(self) -> List<Int> {
  var ways = List.filled(@hops.size, 0)
  for at, hop in reverse @hops {
    if ways[at] == 0 { ways[at] = 1 }  // Nothing followed this hop, so a journey ends with it.
    if hop.parent is some(parent) { ways[parent] += ways[at] }
  }

  ways
}

// For each hop, how many hops leave from its touch.
pub fn River.follower_counts(self) -> List<Int> {
  var counts = List.filled(@hops.size, 0)
  for hop in @hops {
    if hop.parent is some(parent) { counts[parent] += 1 }
  }

  counts
}

// For each hop, whether the stone sinks at its touch: nothing follows it, and it isn't the landing.
pub fn River.sinkings(self) -> List<Bool> {
  var sinks = List.filled(@hops.size, true)
  for hop in @hops {
    if hop.parent is some(parent) { sinks[parent] = false }
  }

  sinks[@winner] = false
  sinks
}

// How many of the stone's possible journeys end in the water.
pub fn River.ways_that_sank(self) -> Int { @sinkings().count(sinks => sinks) }
