// Sizes the river around a tree, so that exactly one branch lands.
import ./grammar { Grammar }
import ./tree { Hop, HopLimit, is_offshore, is_tree }

// The far bank is `width` from the thrower's, and `hops[winner]` is the hop that lands on it.
pub type River { pub readonly hops: List<Hop>, pub readonly width: Int, pub readonly winner: Size }
  claim is_tree(@hops) and is_offshore(@hops)
  // Exactly one hop reaches the far bank, and no hop follows it.
  claim @winner < @hops.size
  claim every at, hop in @hops { (hop.end.y >= @width) == (at == @winner) }
  claim every hop in @hops { hop.parent != @winner }

pub fn River.new(grammar: Grammar, seed: Int, limit: HopLimit) -> River {
  claim terminates
  claim result.hops.size <= limit

  around(tree.grow(grammar, seed, limit))
}

fn around(hops: [Hop]) -> River {
  proved require is_tree(hops) and is_offshore(hops)
  claim result.hops.size <= hops.size

  winner = hops.find_max_by(hop => hop.end.y) else panic("there's always a throw")

  // Branches may tie, as those of a symmetrical grammar do. So the bank lies one step beyond them
  // all, a millionth of the throw, and only the winner is carried that step.
  width = hops[winner].end.y + 1
  var kept = stopped_at(hops, winner)
  kept[winner].end.y = width
  River { hops: kept, width, winner }
}

// Leaves out all that would have followed `hops[last]`, since a stone on the bank skips no more.
fn stopped_at(hops: [Hop], last: Size) -> List<Hop> {
  proved require is_tree(hops) and last < hops.size
  claim is_tree(result) and last < result.size <= hops.size
  claim result[last].end == hops[last].end
  claim every hop in result {
    hop.parent != last and any grown in hops { grown.end == hop.end }
  }

  // For each hop so far, `places` has the index that its children name, or none if they're left
  // out.
  var kept = List<Hop>(), places = List<Size?>()
  for at, hop in hops {
    invariant if at <= last {
      kept.size == at and every i in 0..at { places[i] is not none }
    }

    invariant if at > last { last < kept.size and kept[last].end == hops[last].end }
    invariant if at > 0 { is_tree(kept) }
    invariant every i in 0..at {
      if places[i] is some(place) {
        place < kept.size
          and place != last
          and kept[place].energy == hops[i].energy
          and kept[place].number == hops[i].number
      }
    }

    parent = if hop.parent is some(before) { places[before] } else { none }
    is_kept = hop.parent is none or parent is not none
    places.push(if is_kept and at != last { kept.size } else { none })
    if is_kept { kept.push(Hop { ..hop, parent }) }
  }

  kept
}

// The indexes of the hops that crossed, from the throw to the landing.
pub fn River.crossing(self) -> List<Size> {
  claim terminates
  claim result.first() == 0 and result.last() == @winner
  claim every step in 1..result.size { @hops[result[step]].parent == result[step - 1] }

  var at = @winner, path: List<Size> = [@winner]
  while @hops[at].parent is some(parent) {
    invariant path.first() == @winner
      and path.last() == at
      and every step in path { step < @hops.size }
    invariant every step in 1..path.size { @hops[path[step - 1]].parent == path[step] }

    path.push(parent)
    at = parent
  }

  path.reversed()
}

// For each hop, how many of the stone's possible journeys include it.
pub fn River.ways(self) -> List<Int> {
  var ways = List.filled(@hops.size, 0)
  for at, hop in reverse @hops {
    if ways[at] == 0 { ways[at] = 1 }  // Nothing followed this hop, so a journey ends with it.
    if hop.parent is some(parent) { ways[parent] += ways[at] }
  }

  ways
}
