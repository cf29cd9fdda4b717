// Decides how far the tree has spread in each small frame.
import ./river { River }

// Each frame aims to show this percentage of the tree's length. The first is before the throw.
const shares = [0, 2, 10, 30, 62, 100]

// For each small frame, how many hops along every branch it shows.
pub fn cuts(river: River) -> List<Int> {
  lengths = lengths_so_far(river)
  depth = lengths.size - 1
  var cuts: List<Int> = [0]
  for frame in 1..shares.size {
    wanted = lengths.count(length => length * 100 < lengths[depth] * shares[frame])

    // If the tree is deep enough, every frame shows something new.
    latest = depth - (shares.size - 1 - frame)
    cuts.push(min(max(min(wanted, latest), cuts[frame - 1] + 1), depth))
  }

  cuts
}

// Item n is the total length of the first n hops of every branch.
fn lengths_so_far(river: River) -> List<Int> {
  var lengths: List<Int> = [0]
  for hop in river.hops {
    lengths.grow_to(hop.number + 1, 0)
    lengths[hop.number] += hop.energy
  }

  for number in 1..lengths.size { lengths[number] += lengths[number - 1] }
  lengths
}

// How many journeys can be told apart after `cut` hops.
pub fn ways_after(river: River, cut: Int) -> Int {
  parents = Set.of(river.hops.filter_map(hop => if hop.number <= cut { hop.parent } else { none }))
  river.hops.count(hop => hop.number <= cut) - parents.size
}
