// Decides how far the tree has spread in each small frame.
import ./river { River }

// The first frame is before the throw, and the last has the whole tree. Each of those between aims
// to show this percentage of the tree's length.
const shares = [2, 10, 30, 62]

// For each small frame, how many hops along every branch it shows.
pub fn cuts(river: River) -> List<Int> {
  // No frame shows less than the one before, and the last shows every hop.
  claim result.size == shares.size + 2 and result[0] == 0
  claim every frame in 1..result.size { result[frame - 1] <= result[frame] }
  claim every hop in river.hops { hop.number <= result[result.size - 1] }

  lengths = lengths_so_far(river)
  depth = lengths.size - 1
  var cuts: List<Int> = [0]
  for index, share in shares {
    wanted = lengths.count(length => length * 100 < lengths[depth] * share)

    // If the tree is deep enough, every frame shows something new.
    latest = depth - (shares.size - index)
    cuts.push(min(max(min(wanted, latest), cuts[index] + 1), depth))
  }

  cuts + [depth]
}

// Item n is the total length of the first n hops of every branch.
fn lengths_so_far(river: River) -> List<Int> {
  var lengths: List<Int> = [0]
  for hop in river.hops {
    lengths.grow_to(hop.number + 1, 0)
    lengths[hop.number] += hop.energy
  }

  for number in 1..lengths.size { lengths[number] += lengths[number - 1] }
  lengths
}

// How many journeys can be told apart after `cut` hops.
pub fn ways_after(river: River, cut: Int) -> Int {
  parents = Set.of(river.hops.filter_map(hop => if hop.number <= cut { hop.parent } else { none }))
  river.hops.count(hop => hop.number <= cut) - parents.size
}
