// Checks that films which are pasted into one web page each look as they do alone.
import ./grammar
import ./movie
import ./river { River }
import ./starters
import ./svg

test "a fern that's pasted below an elm is still a fern" {
  [elm, fern] = [starters.rules(:elm), starters.rules(:fern)].map(rules => {
    movie.svg(River(grammar.parse(rules), 1, 30), none, 1, :stopped_at(Int.max_value()))
  }) else panic("there are two films")

  expect svg.view(fern, above: [elm]) == svg.view(fern)
}
