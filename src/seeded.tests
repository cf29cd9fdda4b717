import ./grammar
import ./river { River }

test "any seed writes rules that can be read, and that branch" (seed: Int) {
  river = River(grammar.parse(rules(seed)), seed, 100)
  expect river.ways()[0] > 20
}

test "seeds write different rules, of every habit" {
  written = List.filled_by(40, seed => grammar.parse(rules(seed)))
  expect Set.of(written.map(each => "{each.rules}")).size == 40
  for habit in Habit.all {
    expect written.any(each => habit.names.any(name => (each.title?.text else "").ends_with(name)))
  }
}
