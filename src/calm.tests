import ./grammar { parse }

test "only the shares are raised" {
  start = "title Half -> 50%\nspin left 7\nwobble 9\nveer -> sinks\nleap ->"
  written = parse("{start} leap 80% spin right 3 mirror, veer 62% left 35 drift 40%")
  expect raise_shares(written, 0) == written
  expect raise_shares(written, 5)
    == parse("{start} leap 85% spin right 3 mirror, veer 67% left 35 drift 40%")
}

test "a share can be raised to 99%, and no higher" {
  points = each(1..=20)
  expect raise_shares(parse("a -> a {99 - points}%"), points) == parse("a -> a 99%")
  expect raise_shares(parse("a -> a {100 - points}%"), points) fails Mistake {
    line: 1,
    problem: :too_calm,
    ..,
  }
}

test "the first share that's too high is reported, even if no hop would use it" {
  written = parse("a -> a 50%\n\n# unused\nb -> a 89%, b 92%, c 95%\nc -> c 99%")
  expect raise_shares(written, 10) fails Mistake { line: 4, problem: :too_calm, word: "92%" }
}
