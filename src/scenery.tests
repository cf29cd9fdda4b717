type Column = Int where -1400 <= it <= 2800

test "the far bank reaches the landing, and nowhere comes nearer" (landing_x: Column, x: Column) {
  landing = Spot { x: F64(landing_x), y: camera.far_shore }
  expect far_shore_at(landing.x, landing) == landing.y
  expect landing.y <= far_shore_at(F64(x), landing) < frame_height
}
