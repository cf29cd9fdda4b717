import ./samples { AnyGrammar, SmallLimit }

test "every touch is in the frame, between the banks" (
  any: AnyGrammar,
  seed: Int,
  limit: SmallLimit,
) {
  river = River(any.grammar(), seed, limit)
  camera = Camera(river)
  for at, hop in river.hops {
    spot = camera.spot(hop.end)
    expect 79.9 < spot.x < 1320.1 and spot.y > near_shore
    expect if at == river.winner { spot.y.is_near(far_shore, 1e-9) } else { spot.y < far_shore }
  }
}
