import ./grammar
import ./river { River }

test "each starter grows a full tree" {
  starter = each(Starter.all)
  river = River(grammar.parse(rules(starter)), 1, 3000)
  expect river.hops.size > 2500 and river.crossing().size > 5
}
