// Puts drawings in time. Times are in tenths of a second, as in the schedule.
import markup
import ./camera { Spot }
import ./crossing
import ./curve { Curve }
import ./ghosts { Thread }
import ./schedule { Span }

pub data Projector { stopped_at: Int }

// Shows `drawing` for just that span.
pub fn Projector.during(self, span: Span, drawing: Html) -> Html {
  if span.start <= @stopped_at < span.end { drawing } else { "" }
}

// Shows `drawing` from `start` onward.
pub fn Projector.from(self, start: Int, drawing: Html) -> Html {
  if start <= @stopped_at { drawing } else { "" }
}

// How much of a span that has begun is over at `time`, from 0 to 1.
fn progress(span: Span, time: Int) -> F64 {
  if time >= span.end { 1 } else { F64(time - span.start) / F64(span.end - span.start) }
}

// Draws each thread from its start to its end, at an even pace.
pub fn Projector.traced(self, span: Span, threads: [Thread]) -> Html {
  if @stopped_at < span.start { return "" }
  share = progress(span, @stopped_at)
  Html.join(
    threads.map(thread => Thread { ..thread, curve: thread.curve.first_part(share) }.drawing())
  )
}

// One hop of the bright line.
pub data Leg { span: Span, curve: Curve }

// The path that the bright line follows, which grows by each leg in turn.
pub fn Projector.route(self, legs: [Leg]) -> Html {
  begun = legs.filter(leg => leg.span.start <= @stopped_at)
  crossing.line(begun.map(leg => leg.curve.first_part(progress(leg.span, @stopped_at))))
}

pub table Motion | transform: Literal {
  opening        | "scale"
  winding_up     | "skewX"
}

// A ring opens fast and then slowly. The figure leans back slowly, and then whips forward.
fn Motion.amount(self, done: F64) -> F64 {
  amount = match self {
    :opening => 1 - (1 - done).powi(2)
    :winding_up => 110 * done.powi(2) * (1 - done) - 8 * (1 - done)
  }

  amount.round_to(2)
}

// Moves `drawing` about `pivot` during the span. It's in its own shape at any other time.
pub fn Projector.moved(self, span: Span, motion: Motion, pivot: Spot, drawing: Html) -> Html {
  if not span.start <= @stopped_at < span.end { return drawing }
  amount = motion.amount(progress(span, @stopped_at))
  back = Spot { x: -pivot.x, y: -pivot.y }
  """
    <g transform="translate({pivot.text()}) {motion.transform}({amount}) translate({back.text()})">{drawing}</g>
    """
}
