fn curve_of(points: [(Int, Int); 4]) -> Curve {
  spots = points.map(((x, y)) => Spot { x: F64(x), y: F64(y) })
  Curve { start: spots[0], after_start: spots[1], before_end: spots[2], end: spots[3] }
}

expect curve_of([(0, 1), (2, 3), (4, 5), (6, 7)]).text() == "M0,1C2,3 4,5 6,7"

test "a curve is cut by its length, however its control points are spaced" {
  line = curve_of([(0, 0), (0, 0), (0, 10), (0, 400)])
  share = each(0.0, 0.1, 0.5, 0.95, 1.0)
  expect line.first_part(share).end.y.is_near(400 * share, 0.1)
}

test "half of an arch ends at its top" {
  arch = curve_of([(0, 0), (0, 400), (400, 400), (400, 0)])
  expect arch.length().is_near(800, 0.2)
  expect arch.first_part(0.5).text() == "M0,0C0,200 100,300 200,300"
}

test "a curve with no length stays where it is" {
  dot = curve_of([(5, 5), (5, 5), (5, 5), (5, 5)])
  expect dot.first_part(each(0.0, 0.5, 1.0)) == dot
}
