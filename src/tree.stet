// Grows every skip that a grammar allows, on water that has no far bank yet.
//
// The stone leaves the shore at (0, 0), and y is the distance out from it. A hop is as long as its
// energy. Headings are in degrees from straight out, positive toward the right of the picture.
import random
import ./grammar { Grammar, Outcome }

pub const throw_energy = 1_000_000

// A hop this weak would be too short to see, so it sinks however much room the tree has.
const faintest_energy = 10_000

// A stone that comes back this near to the thrower's bank sinks there.
pub const shallows = 150_000

pub type Energy = Int where 0 <= it <= throw_energy
pub type HopLimit = Int where it >= 1
pub data Point { x: Int, y: Int }

// One flight of the stone, from where its parent touched the water to `end`.
pub data Hop {
  parent: Size?,
  number: Int,  // This is 1 for the throw, 2 for its children, and so on.
  energy: Energy,
  end: Point,
  start_heading: F64,
  end_heading: F64,
  stone: Stone,
}

// What a hop hands on to its children, besides its energy and heading.
pub data Stone {
  rule: Size,
  spin: Int,
  is_mirrored: Bool,
  // This seeds the children's wobble, so a hop's place doesn't depend on what else has grown.
  luck: u64,
}

// The first hop is the throw, and each of the others follows an earlier hop.
pub spec fn is_tree(hops: [Hop]) -> Bool {
  hops.size >= 1 and hops[0].parent is none and hops[0].number == 1 and every at in 1..hops.size {
    hops[at].parent is some(parent) and parent < at and follows(hops[at], hops[parent])
  }
}

spec fn follows(hop: Hop, parent: Hop) -> Bool {
  hop.energy < parent.energy and hop.number == parent.number + 1
}

// No hop comes down on the thrower's bank, or behind it.
pub spec fn is_offshore(hops: [Hop]) -> Bool {
  every hop in hops { hop.end.y > 0 }
}

// Returns the fullest tree that has at most `limit` hops.
pub fn grow(grammar: Grammar, seed: Int, limit: HopLimit) -> List<Hop> {
  claim terminates
  claim is_tree(result) and is_offshore(result) and result.size <= limit

  // This is a binary search for the least energy that a stone needs to skip on. The tree for `high`
  // always fits, and at first that's the throw alone.
  var low = faintest_energy, high = throw_energy + 1, fullest: List<Hop> = [throw(grammar, seed)]
  while low < high {
    middle = (low + high) / 2
    if grow_above(grammar, seed, middle, limit) is some(hops) {
      fullest = hops
      high = middle
    } else {
      low = middle + 1
    }
  }

  fullest
}

// Returns the tree in which every hop with `least_energy` or more skips on, or none if it would
// have more than `limit` hops.
fn grow_above(grammar: Grammar, seed: Int, least_energy: Int, limit: HopLimit) -> List<Hop>? {
  proved require least_energy > 0
  claim terminates
  claim if result is some(grown) {
    is_tree(grown) and is_offshore(grown) and grown.size <= limit
  }

  var hops: List<Hop> = [throw(grammar, seed)], at = 0
  while at < hops.size {
    decreases limit - at

    parent = hops[at]
    if parent.energy >= least_energy and parent.end.y > shallows {
      for index, outcome in grammar.rules[parent.stone.rule].outcomes {
        if hops.size >= limit { return none }
        hops.push(skip(parent, at, outcome, index, grammar.wobble))
      }
    }

    at += 1
  }

  hops
}

fn throw(grammar: Grammar, seed: Int) -> Hop {
  var rng = random.new(seed)

  // The thrower aims off by half of the spin's curl, and so the first touch is straight ahead.
  curl = F64(grammar.spin)
  Hop {
    parent: none,
    number: 1,
    energy: throw_energy,
    end: Point { x: 0, y: throw_energy },
    start_heading: -curl / 2,
    end_heading: curl / 2,
    stone: Stone { rule: 0, spin: grammar.spin, is_mirrored: false, luck: rng.next() },
  }
}

// `index` is the outcome's place in its rule.
fn skip(parent: Hop, parent_at: Size, outcome: Outcome, index: Size, wobble: Int) -> Hop {
  claim result.parent == parent_at and result.end.y > 0
  claim if parent.energy > 0 { follows(result, parent) }

  var rng = random.stream(parent.stone.luck, index)
  energy = energy_after(parent.energy, outcome.keeps, rng.below(wobble + 1))
  side = if parent.stone.is_mirrored { -1 } else { 1 }
  spin = outcome.spin.map(degrees => side * degrees) else parent.stone.spin
  swerve = F64(side * outcome.veer) + F64(wobble) * (2 * rng.float() - 1)
  start_heading = within_half_turn(parent.end_heading + swerve)
  curl = F64(spin) + turn_for_home(start_heading) * F64(outcome.drift) / 100
  Hop {
    parent: parent_at,
    number: parent.number + 1,
    energy,
    end: touchdown(parent.end, start_heading + curl / 2, energy),
    start_heading,
    end_heading: start_heading + curl,
    stone: Stone {
      rule: outcome.rule,
      spin,
      is_mirrored: parent.stone.is_mirrored != outcome.mirrors,
      luck: rng.next(),
    },
  }
}

// Both `keeps` and `lost_to_wobble` are percentages.
fn energy_after(energy: Energy, keeps: grammar.Share, lost_to_wobble: grammar.Percent) -> Energy {
  energy * keeps / 100 * (100 - lost_to_wobble) / 100
}

fn within_half_turn(heading: F64) -> F64 { (heading + 180).floor_mod(360) - 180 }

// The shorter turn that would point the stone straight back at the thrower's bank.
fn turn_for_home(heading: F64) -> F64 { 180.0.copysign(heading) - heading }

// Where a hop comes down. One that would carry back past the shallows falls short, at their edge.
fn touchdown(start: Point, heading: F64, length: Energy) -> Point {
  across = whole(F64(length) * heading.to_radians().sin())
  out = whole(F64(length) * heading.to_radians().cos())
  if start.y + out >= shallows { return Point { x: start.x + across, y: start.y + out } }
  Point { x: start.x + across * (shallows - start.y) / out, y: shallows }
}

fn whole(distance: F64) -> Int { distance.to_int() else panic("every heading is finite") }
