import ./samples { AnyGrammar, SmallLimit, fork, fork_sheet, halves, halves_sheet, steady }
import ./tree { Hop }

fn sheet_of(source: Str, limit: tree.HopLimit = 3000) -> Text {
  rules = grammar.parse(source)
  sheet(River(rules, 1, limit), rules)
}

test "a fork's card interrupts the beats, and the bright hops name their rules" {
  rules = """
    leap -> long 80%, veer 51% left 40, plop 30% right 60
    long -> plop 90%, plop 25% right 30
    veer -> plop 50% left 10
    plop -> sinks
    """
  expect sheet_of(steady(rules)) == """
    0.0 title
    4.0 one stone
    6.0 beat 1: 1 flying, 0 sinking
    8.0 card: every way
    11.0 beat 2: 3 flying, 1 sinking
    12.6 beat 3: 2 flying, 2 sinking
    13.2 stillness
    15.2 card: one way
    18.2 bright 1: leap
    20.2 bright 2: long
    21.8 bright 3: plop
    23.3 end

    """
}

test "a stone that never forks has no card among its beats" {
  expect sheet_of(halves) == halves_sheet
}

test "a throw that lands leaves no beats" {
  rules = "home -> home 80% left 30 drift 100%, home 80% right 30 drift 100%"
  expect sheet_of(steady(rules)) == """
    0.0 title
    4.0 one stone
    6.0 stillness
    8.0 card: one way
    11.0 bright 1: home
    13.0 end

    """
}

test "a hop sinks where the limit stops the tree, whatever its rule says" {
  expect sheet_of(steady(fork), 7) == fork_sheet
}

test "a fork counts the hop that lands, and a hop that falls short takes its whole time" {
  rules = """
    throw -> glide 99%
    glide -> back 99% left 180, out 1%
    back -> back 99%
    out -> sinks
    """
  expect sheet_of(steady(rules)) == """
    0.0 title
    4.0 one stone
    6.0 beat 1: 1 flying, 0 sinking
    8.0 beat 2: 1 flying, 0 sinking
    10.0 card: every way
    13.0 beat 3: 1 flying, 0 sinking
    15.0 beat 4: 1 flying, 1 sinking
    17.0 stillness
    19.0 card: one way
    22.0 bright 1: throw
    24.0 bright 2: glide
    26.0 bright 3: out
    26.1 end

    """
}

test "of two hops that tie, the first to grow lands" {
  rules = """
    a -> west 50% left 30, east 50% right 30
    east -> sinks
    west -> sinks
    """
  expect sheet_of(steady(rules)) == """
    0.0 title
    4.0 one stone
    6.0 beat 1: 1 flying, 0 sinking
    8.0 card: every way
    11.0 beat 2: 1 flying, 1 sinking
    12.0 stillness
    14.0 card: one way
    17.0 bright 1: a
    19.0 bright 2: west
    20.0 end

    """
}

test "mirror turns a later veer the other way, and that decides which hop lands" {
  rules = """
    a -> b 80% left 40 mirror
    b -> wide 50% right 40, out 50% left 40
    wide -> sinks
    out -> sinks
    """
  expect sheet_of(steady(rules)) == """
    0.0 title
    4.0 one stone
    6.0 beat 1: 1 flying, 0 sinking
    8.0 beat 2: 1 flying, 0 sinking
    9.6 card: every way
    12.6 beat 3: 1 flying, 1 sinking
    13.4 stillness
    15.4 card: one way
    18.4 bright 1: a
    20.4 bright 2: b
    22.0 bright 3: out
    22.8 end

    """
}

test "a stone skips on with 1% of the throw's energy, and no less" {
  rules = "a -> a 10%"
  expect sheet_of(steady(rules)) == """
    0.0 title
    4.0 one stone
    6.0 beat 1: 1 flying, 0 sinking
    8.0 beat 2: 1 flying, 0 sinking
    8.2 beat 3: 1 flying, 0 sinking
    8.3 stillness
    10.3 card: one way
    13.3 bright 1: a
    15.3 bright 2: a
    15.5 bright 3: a
    15.6 bright 4: a
    15.7 end

    """
}

test "hops that the landing removes still count toward the limit" {
  rules = """
    a -> far 90%, twig 40% left 60
    far -> back 50% left 180
    back -> sinks
    twig -> leaf 50%
    leaf -> sinks
    """
  expect sheet_of(steady(rules), 4) == """
    0.0 title
    4.0 one stone
    6.0 beat 1: 1 flying, 0 sinking
    8.0 card: every way
    11.0 beat 2: 1 flying, 1 sinking
    11.8 stillness
    13.8 card: one way
    16.8 bright 1: a
    18.8 bright 2: far
    20.6 end

    """
}

test "numbers have no commas" {
  rules = "a -> a 70% left 20, a 70% right 20\nwobble 0"
  expect sheet_of(rules, 2047).contains(" beat 11: 1023 flying, 1023 sinking\n")
}

// The shots' lengths in tenths and their names, worked out slowly from the rules for each shot.
fn slow_shots(river: River, rules: Grammar) -> List<(Int, Text)> {
  var shots: List<(Int, Text)> = [(40, "title"), (20, "one stone")], has_forked = false
  indexes = List.filled_by(river.hops.size, at => at)
  for number in 1..=river.hops.size {
    flying = indexes.filter(at => at != river.winner and river.hops[at].number == number)
    length = flying.map(at => slow_flight_time(river.hops[at])).max() else continue
    followers = flying.map(at => river.hops.count(hop => hop.parent == at))
    shots.push(
      (length, "beat {number}: {flying.size} flying, {followers.count(n => n == 0)} sinking")
    )
    if not has_forked and followers.any(n => n >= 2) {
      shots.push((30, "card: every way"))
      has_forked = true
    }
  }

  shots.append([(20, "stillness"), (30, "card: one way")])
  for step, at in river.crossing() {
    hop = river.hops[at]
    shots.push((slow_flight_time(hop), "bright {step + 1}: {rules.rules[hop.stone.rule].name}"))
  }

  shots + [(0, "end")]
}

fn slow_flight_time(hop: Hop) -> Int {
  var tenths = 0
  while tenths * 50_000 < hop.energy { tenths += 1 }
  tenths
}

test "any film's cue sheet has the shots that a slow count gives" (
  any: AnyGrammar,
  seed: Int,
  limit: SmallLimit,
) {
  river = River(any.grammar(), seed, limit)
  var expected = "", time = 0
  for (length, name) in slow_shots(river, any.grammar()) {
    expected.add("{(F64(time) / 10).to_fixed(1)} {name}\n")
    time += length
  }

  expect sheet(river, any.grammar()) == expected
}
