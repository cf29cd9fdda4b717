// Places in a frame, and how finely they're written.

// A length as the picture gives it, to one decimal.
pub fn rounded(length: F64) -> F64 { length.round_to(1) }

// A place in a frame, measured from its top left corner. It's shown as SVG's path data needs it.
pub data Spot { x: F64, y: F64 }

pub Spot is Shown {
  fn text(self) -> Text { "{rounded(@x)},{rounded(@y)}" }
}

pub fn Spot.moved(self, right: F64, down: F64) -> Spot { Spot { x: @x + right, y: @y + down } }

pub fn Spot.distance(self, other: Spot) -> F64 { (other.x - @x).hypot(other.y - @y) }
