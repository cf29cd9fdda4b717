// Where things go in a frame. One camera films every frame, so nothing moves between them.
import ./curve { Curve }
import ./river { River }
import ./spot { Spot }
import ./tree { Point, shallows }

pub const frame_width = 1400.0
pub const frame_height = 1050.0

// The thrower's bank is at the top of the frame, and the far bank is at the bottom.
pub const near_shore = 215.0
pub const far_shore = 945.0

const side_margin = 80.0

// The water is seen at a slant, so a distance along the bank looks longer than one across it.
const slant = 1.25

pub type Camera { pub readonly thrower: Spot, x_scale: F64, y_scale: F64 }

// The river fills the frame from bank to bank. A tree that's too broad for that is squeezed.
pub fn Camera.new(river: River) -> Camera {
  var left = 0, right = 0
  for hop in river.hops {
    left = min(left, hop.end.x)
    right = max(right, hop.end.x)
  }

  y_scale = (far_shore - near_shore) / F64(river.width)
  room = frame_width - 2 * side_margin
  breadth = F64(right - left)
  x_scale = if breadth * y_scale * slant > room { room / breadth } else { y_scale * slant }
  thrower = Spot { x: frame_width / 2 - x_scale * F64(left + right) / 2, y: near_shore }
  Camera { thrower, x_scale, y_scale }
}

pub fn Camera.spot(self, point: Point) -> Spot {
  @thrower.moved(@x_scale * F64(point.x), @y_scale * F64(point.y))
}

// How far down the frame the nearest touch can be.
pub fn Camera.shallows_edge(self) -> F64 { @spot(Point { x: 0, y: shallows }).y }

// A hop as it's seen in a frame: a curve, with the direction of each end as a unit vector. A reach
// is the distance from an end to its control point.
pub data Flight {
  start: Spot,
  end: Spot,
  leaving: Spot,
  arriving: Spot,
  start_reach: F64,
  end_reach: F64,
}

pub fn Camera.flight(self, river: River, at: Size) -> Flight {
  hop = river.hops[at]
  start = if hop.parent is some(parent) { @spot(river.hops[parent].end) } else { @thrower }
  end = @spot(hop.end)
  (leaving, arriving) = (@direction(hop.start_heading), @direction(hop.end_heading))

  // A curve lies among its control points, so it stays over open water if they do.
  reach = start.distance(end) / 3
  start_reach = min(reach, @open_water(start, leaving.x, leaving.y))
  end_reach = min(reach, @open_water(end, -arriving.x, -arriving.y))
  Flight { start, end, leaving, arriving, start_reach, end_reach }
}

// How far one can go from `spot` in a direction, before the shallows, the far bank or a side.
fn Camera.open_water(self, spot: Spot, right: F64, down: F64) -> F64 {
  min(
    steps_within(side_margin / 2, frame_width - side_margin / 2, spot.x, right),
    steps_within(@shallows_edge(), far_shore, spot.y, down),
  )
}

fn steps_within(low: F64, high: F64, from: F64, step: F64) -> F64 {
  if step == 0 { return F64.infinity() }
  limit = if step < 0 { low } else { high }

  // Rounding may put the landing a hair beyond the far shore.
  max((limit - from) / step, 0)
}

fn Camera.direction(self, heading: F64) -> Spot {
  right = @x_scale * heading.to_radians().sin()
  down = @y_scale * heading.to_radians().cos()
  Spot { x: right / right.hypot(down), y: down / right.hypot(down) }
}

pub fn Flight.length(self) -> F64 { @start.distance(@end) }

// The curve, with each end moved sideways by the given distance.
pub fn Flight.curve(self, start_offset: F64 = 0, end_offset: F64 = 0) -> Curve {
  start = @start.moved(@leaving.y * start_offset, -@leaving.x * start_offset)
  end = @end.moved(@arriving.y * end_offset, -@arriving.x * end_offset)
  after_start = start.moved(@leaving.x * @start_reach, @leaving.y * @start_reach)
  before_end = end.moved(-@arriving.x * @end_reach, -@arriving.y * @end_reach)
  Curve { start, after_start, before_end, end }
}
