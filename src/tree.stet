// Grows every skip that a grammar allows, on water that has no far bank yet.
//
// The stone leaves the shore at (0, 0), and y is the distance out from it. A hop is as long as its
// energy. Headings are in degrees from straight out, positive toward the right of the picture.
part proofs/tree

import random
import ./grammar { Grammar, Outcome }

pub const throw_energy = 1_000_000

// A hop this weak would be too short to see, so it sinks however much room the tree has.
const faintest_energy = 10_000

// A stone that comes back this near to the thrower's bank sinks there.
pub const shallows = 150_000

pub type Energy = Int where 0 <= it <= throw_energy
pub type HopLimit = Int where 1 <= it <= 1_000_000
pub data Point { x: Int, y: Int }

// One flight of the stone, from where its parent touched the water to `end`.
pub data Hop {
  parent: Size?,
  number: Int,  // This is 1 for the throw, 2 for its children, and so on.
  energy: Energy,
  end: Point,
  start_heading: F64,
  end_heading: F64,
  stone: Stone,
}

// What a hop hands on to its children, besides its energy and heading.
pub data Stone {
  rule: Size,
  spin: Int,
  is_mirrored: Bool,
  // This seeds the children's wobble, so a hop's place doesn't depend on what else has grown.
  luck: u64,
}

// The first hop is the throw, and each of the others follows an earlier hop.
pub spec fn is_tree(hops: [Hop]) -> Bool {
  hops.size >= 1 and hops[0].parent is none and hops[0].number == 1 and every at in 1..hops.size {
    hops[at].parent is some(parent) and parent < at and follows(hops[at], hops[parent])
  }
}

spec fn follows(hop: Hop, parent: Hop) -> Bool {
  hop.energy < parent.energy and hop.number == parent.number + 1
}

// No hop comes down on the thrower's bank, or behind it.
pub spec fn is_offshore(hops: [Hop]) -> Bool {
  every hop in hops { hop.end.y > 0 }
}

// How many things a hop becomes, if a stone needs `least_energy` to skip on.
spec fn outcome_count(grammar: Grammar, hop: Hop, least_energy: Int) -> Int {
  rule = grammar.rules.get(hop.stone.rule) else return 0
  if hop.energy < least_energy or hop.end.y <= shallows { 0 } else { rule.outcomes.size }
}

// The hop that the outcome at `index` of the parent's rule makes, before it's joined to a tree.
// Only claims call this.
fn outcome_of(grammar: Grammar, parent: Hop, index: Int) -> Hop? {
  rule = try grammar.rules.get(parent.stone.rule)
  skip(parent, try rule.outcomes.get(index), index, grammar.wobble)
}

// The children of `hops[at]` are the first `count` outcomes of its rule, each once and in order.
spec fn has_outcomes(grammar: Grammar, hops: [Hop], at: Int, count: Int) -> Bool {
  parent = hops.get(at) else return false
  children = hops.filter(hop => hop.parent == at)
  children.size == count
    and every index, child in children { is_outcome(grammar, child, parent, index) }
}

spec fn is_outcome(grammar: Grammar, child: Hop, parent: Hop, index: Int) -> Bool {
  if outcome_of(grammar, parent, index) returns some(made) {
    return identical(Hop { ..child, parent: none }, made)
  }

  false
}

// Each of the first `count` hops has become all of its outcomes and nothing else, or has sunk.
spec fn have_branched(grammar: Grammar, hops: [Hop], count: Int, least_energy: Int) -> Bool {
  count <= hops.size and every at in 0..count {
    has_outcomes(grammar, hops, at, outcome_count(grammar, hops[at], least_energy))
  }
}

// The number of hops in the tree that starts with `hop`, if there were no limit.
spec fn tree_size(grammar: Grammar, hop: Hop, least_energy: Int) -> Int {
  decreases (hop.energy, 1, 0)
  claim result >= 1

  1 + branches_size(grammar, hop, outcome_count(grammar, hop, least_energy), least_energy)
}

// The number of hops in the trees of a hop's first `count` outcomes.
spec fn branches_size(grammar: Grammar, hop: Hop, count: Int, least_energy: Int) -> Int {
  decreases (hop.energy, 0, count)
  claim result >= 0

  if count <= 0 or hop.energy == 0 { return 0 }
  earlier = branches_size(grammar, hop, count - 1, least_energy)
  if outcome_of(grammar, hop, count - 1) returns some(child) {
    return earlier + tree_size(grammar, child, least_energy)
  }

  earlier
}

// With any sinking energy from 1% of the throw's up to `least_energy`, the tree would have more
// than `limit` hops.
spec fn overflows_below(grammar: Grammar, first: Hop, least_energy: Int, limit: Int) -> Bool {
  every lower in throw_energy / 100..least_energy { tree_size(grammar, first, lower) > limit }
}

// Returns the fullest tree that has at most `limit` hops.
pub fn grow(grammar: Grammar, seed: Int, limit: HopLimit) -> List<Hop> {
  claim terminates
  claim is_tree(result) and is_offshore(result) and result.size <= limit

  // The throw follows the first rule, and goes straight out with all of its energy.
  claim result[0].stone.rule == 0 and result[0].energy == throw_energy
  claim result[0].end == Point { x: 0, y: throw_energy }

  // No possibility is left out, and no stone sinks sooner than the limit demands.
  claim any least_energy in throw_energy / 100..=throw_energy + 1 {
    have_branched(grammar, result, result.size, least_energy)
      and overflows_below(grammar, result[0], least_energy, limit)
  }

  // This is a binary search for the least energy that a stone needs to skip on. The tree for `high`
  // always fits, and at first that's the throw alone.
  first = throw(grammar, seed)
  var low = faintest_energy, high = throw_energy + 1, fullest: List<Hop> = [first]
  while low < high {
    invariant faintest_energy <= low <= high <= throw_energy + 1
    invariant identical(fullest[0], first) and have_branched(grammar, fullest, fullest.size, high)
    invariant overflows_below(grammar, first, low, limit)

    middle = (low + high) / 2
    if grow_above(grammar, first, middle, limit) is some(hops) {
      fullest = hops
      high = middle
    } else {
      proof lower_overflows_too(grammar, first, middle, limit)
      low = middle + 1
    }
  }

  fullest
}

// Returns the tree in which every hop with `least_energy` or more skips on, or none if it would
// have more than `limit` hops.
fn grow_above(grammar: Grammar, first: Hop, least_energy: Int, limit: HopLimit) -> List<Hop>? {
  proved require least_energy > 0 and is_tree([first]) and is_offshore([first])
  claim terminates
  claim if result is some(grown) {
    is_tree(grown) and is_offshore(grown) and grown.size <= limit
  }

  claim if result is some(grown) {
    identical(grown[0], first) and have_branched(grammar, grown, grown.size, least_energy)
  }

  claim if result is none { tree_size(grammar, first, least_energy) > limit }

  spec whole_size = tree_size(grammar, first, least_energy)
  var hops: List<Hop> = [first], at = 0
  while at < hops.size {
    decreases limit - at
    invariant identical(hops[0], first) and have_branched(grammar, hops, at, least_energy)
    invariant every hop in hops {
      if hop.parent is some(before) { before < at }
    }

    // The hops that aren't done yet hold all the rest of the tree.
    invariant whole_size == at + forest_size(grammar, hops[at..], least_energy)

    parent = hops[at]
    if parent.energy >= least_energy and parent.end.y > shallows {
      for index, outcome in grammar.rules[parent.stone.rule].outcomes {
        invariant at < hops.size and identical(hops[at], parent)
        invariant identical(hops[0], first) and have_branched(grammar, hops, at, least_energy)
        invariant has_outcomes(grammar, hops, at, index)
        invariant whole_size + branches_size(grammar, parent, index, least_energy)
          == at + forest_size(grammar, hops[at..], least_energy)

        child = skip(parent, outcome, index, grammar.wobble)
        prove branches_size(grammar, parent, index, least_energy)
          < branches_size(grammar, parent, index + 1, least_energy)
        prove branches_size(grammar, parent, index + 1, least_energy)
          < tree_size(grammar, parent, least_energy)
        if hops.size >= limit { return none }

        proof joining_keeps_size(grammar, child, at, least_energy)
        hops.push(Hop { ..child, parent: at })
      }
    }

    prove forest_size(grammar, hops[at..], least_energy)
      == tree_size(grammar, parent, least_energy)
        + forest_size(grammar, hops[at + 1..], least_energy)
    at += 1
  }

  hops
}

fn throw(grammar: Grammar, seed: Int) -> Hop {
  var rng = random.new(seed)

  // The thrower aims off by half of the spin's curl, and so the first touch is straight ahead.
  curl = F64(grammar.spin)
  Hop {
    parent: none,
    number: 1,
    energy: throw_energy,
    end: Point { x: 0, y: throw_energy },
    start_heading: -curl / 2,
    end_heading: curl / 2,
    stone: Stone { rule: 0, spin: grammar.spin, is_mirrored: false, luck: rng.next() },
  }
}

// `index` is the outcome's place in its rule. The new hop isn't yet joined to its parent.
fn skip(parent: Hop, outcome: Outcome, index: Size, wobble: grammar.Wobble) -> Hop {
  claim result.parent is none and result.end.y > 0
  claim if parent.energy > 0 { follows(result, parent) }

  // The hop follows its outcome's rule next, and keeps its share of the energy, less the wobble's.
  claim result.stone.rule == outcome.rule
  spec share = parent.energy * outcome.keeps / 100
  claim share * (100 - wobble) / 100 <= result.energy <= share

  var rng = random.stream(parent.stone.luck, index)
  energy = energy_after(parent.energy, outcome.keeps, rng.below(wobble + 1))
  side = if parent.stone.is_mirrored { -1 } else { 1 }
  spin = outcome.spin.map(degrees => side * degrees) else parent.stone.spin
  swerve = F64(side * outcome.veer) + F64(wobble) * (2 * rng.float() - 1)
  start_heading = within_half_turn(parent.end_heading + swerve)
  curl = F64(spin) + turn_for_home(start_heading) * F64(outcome.drift) / 100
  Hop {
    parent: none,
    number: parent.number + 1,
    energy,
    end: touchdown(parent.end, start_heading + curl / 2, energy),
    start_heading,
    end_heading: start_heading + curl,
    stone: Stone {
      rule: outcome.rule,
      spin,
      is_mirrored: parent.stone.is_mirrored != outcome.mirrors,
      luck: rng.next(),
    },
  }
}

// Both `keeps` and `lost_to_wobble` are percentages.
fn energy_after(energy: Energy, keeps: grammar.Share, lost_to_wobble: grammar.Percent) -> Energy {
  energy * keeps / 100 * (100 - lost_to_wobble) / 100
}

fn within_half_turn(heading: F64) -> F64 { (heading + 180).floor_mod(360) - 180 }

// The shorter turn that would point the stone straight back at the thrower's bank.
fn turn_for_home(heading: F64) -> F64 { 180.0.copysign(heading) - heading }

// Where a hop comes down. One that would carry back past the shallows falls short, at their edge.
fn touchdown(start: Point, heading: F64, length: Energy) -> Point {
  across = whole(F64(length) * heading.to_radians().sin())
  out = whole(F64(length) * heading.to_radians().cos())
  if start.y + out >= shallows { return Point { x: start.x + across, y: start.y + out } }
  Point { x: start.x + across * (shallows - start.y) / out, y: shallows }
}

fn whole(distance: F64) -> Int { distance.to_int() else panic("every heading is finite") }
