// Where things go in a frame. One camera films every frame, so nothing moves between them.
import ./river { River }
import ./tree { Point }

pub const frame_width = 1400.0
pub const frame_height = 1050.0

// The thrower's bank is at the top of the frame, and the far bank is at the bottom.
pub const near_shore = 215.0
pub const far_shore = 945.0

const side_margin = 80.0

// The water is seen at a slant, so a distance along the bank looks longer than one across it.
const slant = 1.25

// A place in a frame, measured from its top left corner. It's shown as SVG's path data needs it.
pub data Spot { x: F64, y: F64 }

pub Spot is Shown {
  fn text(self) -> Text { "{tenths(@x)},{tenths(@y)}" }
}

pub fn tenths(number: F64) -> F64 { number.round_to(1) }

pub fn Spot.moved(self, right: F64, down: F64) -> Spot { Spot { x: @x + right, y: @y + down } }

pub fn Spot.distance(self, other: Spot) -> F64 { (other.x - @x).hypot(other.y - @y) }

pub type Camera { pub readonly thrower: Spot, x_scale: F64, y_scale: F64 }

// The river fills the frame from bank to bank. A tree that's too broad for that is squeezed.
pub fn Camera.new(river: River) -> Camera {
  var left = 0, right = 0
  for hop in river.hops {
    left = min(left, hop.end.x)
    right = max(right, hop.end.x)
  }

  y_scale = (far_shore - near_shore) / F64(river.width)
  room = frame_width - 2 * side_margin
  breadth = F64(right - left)
  x_scale = if breadth * y_scale * slant > room { room / breadth } else { y_scale * slant }
  thrower = Spot { x: frame_width / 2 - x_scale * F64(left + right) / 2, y: near_shore }
  Camera { thrower, x_scale, y_scale }
}

pub fn Camera.spot(self, point: Point) -> Spot {
  @thrower.moved(@x_scale * F64(point.x), @y_scale * F64(point.y))
}

// A hop as it's seen in a frame: a curve, with the direction of each end as a unit vector.
pub data Flight { start: Spot, end: Spot, leaving: Spot, arriving: Spot }

pub fn Camera.flight(self, river: River, at: Size) -> Flight {
  hop = river.hops[at]
  Flight {
    start: if hop.parent is some(parent) { @spot(river.hops[parent].end) } else { @thrower },
    end: @spot(hop.end),
    leaving: @direction(hop.start_heading),
    arriving: @direction(hop.end_heading),
  }
}

fn Camera.direction(self, heading: F64) -> Spot {
  right = @x_scale * heading.to_radians().sin()
  down = @y_scale * heading.to_radians().cos()
  Spot { x: right / right.hypot(down), y: down / right.hypot(down) }
}

pub fn Flight.length(self) -> F64 { @start.distance(@end) }

// Path data for the curve, with each end moved sideways by the given distance.
pub fn Flight.curve(self, start_offset: F64 = 0, end_offset: F64 = 0) -> Text {
  reach = @length() / 3
  start = @start.moved(@leaving.y * start_offset, -@leaving.x * start_offset)
  end = @end.moved(@arriving.y * end_offset, -@arriving.x * end_offset)
  after_start = start.moved(@leaving.x * reach, @leaving.y * reach)
  before_end = end.moved(-@arriving.x * reach, -@arriving.y * reach)
  "M{start}C{after_start} {before_end} {end}"
}
