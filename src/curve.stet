// The curve that a hop is drawn along, and how it's measured and cut short.
import ./spot { Spot }

// A cubic Bézier curve. It's shown as SVG's path data needs it.
pub data Curve { start: Spot, after_start: Spot, before_end: Spot, end: Spot }

pub Curve is Shown {
  fn text(self) -> Text { "M{@start}C{@after_start} {@before_end} {@end}" }
}

// The path data for a pen that's already at the start.
pub fn Curve.onward(self) -> Text { @text().trim_prefix("M{@start}") }

// A curve is measured as this many straight pieces.
const pieces = 64

pub fn Curve.length(self) -> F64 { @piece_lengths().sum() }

// The curve's beginning, with `share` of its length.
pub fn Curve.first_part(self, share: F64) -> Curve {
  if share >= 1 { return self }

  lengths = @piece_lengths()
  var left = share * lengths.sum()
  for piece, length in lengths {
    if left < length { return @up_to((F64(piece) + left / length) / F64(pieces)) }
    left -= length
  }

  self
}

fn Curve.piece_lengths(self) -> List<F64> {
  ends = List.filled_by(pieces + 1, piece => @up_to(F64(piece) / F64(pieces)).end)
  List.filled_by(pieces, piece => ends[piece].distance(ends[piece + 1]))
}

// De Casteljau's cut. Equal steps of `parameter`, from 0 to 1, needn't be equally long.
fn Curve.up_to(self, parameter: F64) -> Curve {
  first = between(@start, @after_start, parameter)
  second = between(@after_start, @before_end, parameter)
  third = between(@before_end, @end, parameter)
  before_end = between(first, second, parameter)
  end = between(before_end, between(second, third, parameter), parameter)
  Curve { start: @start, after_start: first, before_end, end }
}

fn between(from: Spot, to: Spot, share: F64) -> Spot {
  from.moved(share * (to.x - from.x), share * (to.y - from.y))
}
