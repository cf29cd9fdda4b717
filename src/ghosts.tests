import ./samples { AnyGrammar, SmallLimit }

test "every sinking blossoms, and nothing else does" (
  any: AnyGrammar,
  seed: Int,
  limit: SmallLimit,
) {
  river = River(any.grammar(), seed, limit)
  camera = Camera(river)
  for at, drawing in draw(river, camera) {
    sinks = at != river.winner and river.hops.all(hop => hop.parent != at)
    blossom = "#blossom\" transform=\"translate({camera.spot(river.hops[at].end)})"
    expect drawing.text().count(blossom) == if sinks { 1 } else { 0 }
  }
}
