import ./grammar { Degrees }
import ./samples { AnyGrammar, SmallLimit, steady }

fn steady_tree(rules: Str, limit: HopLimit = 1000) -> List<Hop> {
  grow(grammar.parse(steady(rules)), 1, limit)
}

// Where the hops end, in thousandths of the throw.
fn touches(hops: [Hop]) -> List<(Int, Int)> {
  hops.map(hop => (whole((F64(hop.end.x) / 1000).round()), whole((F64(hop.end.y) / 1000).round())))
}

test "a leap becomes a straight hop and two veers" {
  hops = steady_tree("leap -> hop 80%, hop 50% left 90, hop 40% right 30\nhop -> sinks")
  expect touches(hops) == [(0, 1000), (0, 1800), (-500, 1000), (200, 1346)]
  expect hops.map(hop => hop.number) == [1, 2, 2, 2]
}

test "spin curls a hop, and its children too" {
  hops = steady_tree("a -> b 50% spin right 60\nb -> c 50%\nc -> sinks")
  expect touches(hops) == [(0, 1000), (250, 1433), (500, 1433)]
}

test "the throw's spin curls the hops after it, and not its own touch" {
  hops = grow(grammar.parse("spin left 60\nwobble 0\na -> b 50%\nb -> sinks"), 1, 9)
  expect touches(hops) == [(0, 1000), (-433, 1250)]
}

test "mirror swaps left and right in the rules that follow, and a second one swaps them back" {
  hops = steady_tree(
    "a -> b 50% left 90 mirror\nb -> c 50% left 90 mirror\nc -> d 50% left 90\nd -> sinks"
  )
  expect touches(hops) == [(0, 1000), (-500, 1000), (-500, 1250), (-625, 1250)]
}

test "drift turns a hop back toward the thrower, on either side" {
  hops = steady_tree("a -> b 50% left 90 drift 100%, b 50% right 90 drift 100%\nb -> sinks")
  expect touches(hops) == [(0, 1000), (-354, 646), (354, 646)]
}

test "a stone that turns for home sinks in the shallows" {
  hops = steady_tree("a -> b 99% right 180\nb -> b 50%")
  expect touches(hops) == [(0, 1000), (0, 150)]
}

test "a hop too faint to see sinks" {
  expect steady_tree("a -> a 10%").map(hop => hop.energy) == [1_000_000, 100_000, 10_000, 1000]
}

test "the most generous grammar comes to rest, in the fullest tree that fits" {
  rules = "a -> a 99%, a 99%, a 99%"
  expect [1, 3, 4, 120, 121].map(limit => steady_tree(rules, limit).size) == [1, 1, 4, 40, 121]
}

test "a hop is weaker and shorter than its parent" (any: AnyGrammar, seed: Int, limit: SmallLimit) {
  hops = grow(any.grammar(), seed, limit)
  expect hops.size <= limit
  for hop in hops[1..] {
    parent = hops[hop.parent else panic("only the throw has no parent")]
    length = F64(hop.end.x - parent.end.x).hypot(F64(hop.end.y - parent.end.y))
    expect hop.energy < parent.energy and length <= F64(hop.energy + 1)
  }
}

test "a touch becomes all of its outcomes, unless it's weaker than every one that skips on" (
  any: AnyGrammar,
  seed: Int,
  limit: SmallLimit,
) {
  rules = any.grammar().rules
  hops = grow(any.grammar(), seed, limit)
  for at, hop in hops {
    children = hops.filter(child => child.parent == at).map(child => child.stone.rule)
    if children == rules[hop.stone.rule].outcomes.map(outcome => outcome.rule) { continue }
    expect children.is_empty()
    expect hop.end.y == shallows
      or hops.filter_map(child => child.parent).all(parent => hops[parent].energy > hop.energy)
  }
}

test "allowing more hops moves none" (any: AnyGrammar, seed: Int, limit: SmallLimit) {
  larger = Set.of(grow(any.grammar(), seed, 2 * limit).map(hop => hop.end))
  expect grow(any.grammar(), seed, limit).all(hop => larger.has(hop.end))
}

test "a hop strays from its veer by no more than the wobble" (
  any: AnyGrammar,
  outcome: Outcome,
  seed: Int,
) {
  first = throw(any.grammar(), seed)
  turn = skip(first, outcome, 0, any.wobble).start_heading - first.end_heading
  expect (turn - F64(outcome.veer)).to_radians().cos() >= F64(any.wobble).to_radians().cos() - 1e-9
}

// Follows one journey by README.md's table of words, keeping its own note of spin and mirroring.
test "each word of an outcome does what the README says" (spin: Degrees, journey: List<Outcome>) {
  var parent = throw(Grammar { title: none, spin, wobble: 0, rules: [] }, 1)
  var curl = spin, right = 1
  for outcome in journey {
    if parent.end.y <= shallows { break }
    hop = skip(parent, outcome, 0, 0)
    if outcome.spin is some(degrees) { curl = right * degrees }
    leaving = (parent.end_heading + F64(right * outcome.veer)).to_radians()
    expect (hop.start_heading.to_radians() - leaving).cos().is_near(1, 1e-12)

    // A stone that's heading straight out may turn for home either way.
    drift = hop.end_heading - hop.start_heading - F64(curl)
    way_home = (-leaving.cos()).acos().to_degrees()
    expect drift.abs().is_near(way_home * F64(outcome.drift) / 100, 1e-4)
    expect drift * leaving.sin() > -1e-6

    // An arc's chord points midway between its ends, and a hop that falls short stays on it.
    chord = ((hop.start_heading + hop.end_heading) / 2).to_radians()
    to_shallows = F64(parent.end.y - shallows) / -chord.cos()
    length = if to_shallows > 0 { min(F64(hop.energy), to_shallows) } else { F64(hop.energy) }
    (across, out) = (F64(hop.end.x - parent.end.x), F64(hop.end.y - parent.end.y))
    expect out.is_near(length * chord.cos(), 2)
    expect (across * chord.cos() - out * chord.sin()).abs() < 3
    expect across.hypot(out) <= F64(hop.energy + 1)

    if outcome.mirrors { right = -right }
    parent = hop
  }
}

test "the wobble strays to both sides, and takes from none to all of its share" {
  rules = grammar.parse("spin left 0\nwobble 10\na -> b 50%, b 50%\nb -> sinks")
  pairs = List.filled_by(200, seed => copy grow(rules, seed, 3)[1..])
  expect pairs.all(pair => pair[0].start_heading != pair[1].start_heading)

  hops = pairs.map(pair => pair[0])
  expect hops.any(hop => hop.start_heading < -9) and hops.any(hop => hop.start_heading > 9)
  expect Set.of(hops.map(hop => Int(hop.energy)))
    == Set.of(List.filled_by(11, lost => 500_000 - 5000 * lost))
}

test "the seed decides the wobble" {
  rules = grammar.parse("a -> a 70% left 20, a 70% right 20")
  expect grow(rules, 1, 50) == grow(rules, 1, 50)
  expect touches(grow(rules, 1, 50)) != touches(grow(rules, 2, 50))
}
