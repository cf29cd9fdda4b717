// Puts drawings in time: as animations if the film is playing, or else as they are at one moment.
// Times are in tenths of a second, as in the schedule.
//
// Without its animations, a playing drawing is as it is at the end. So that's what a viewer shows
// if it can't animate, and no animation has to outlast the film.
import markup
import ./crossing
import ./curve { Curve }
import ./ghosts { Thread }
import ./schedule { Span, Time }
import ./spot { Spot }

pub type Projector = playing | stopped_at(Int)

// Shows `drawing` for just that span.
pub fn Projector.during(self, span: Span, drawing: Html) -> Html {
  match self {
    :playing => "<g display=\"none\">{displaying("inline", span)}{drawing}</g>\n"
    :stopped_at(time) => if span.start <= time < span.end { drawing } else { "" }
  }
}

// Shows `drawing` from `start` onward.
pub fn Projector.from(self, start: Int, drawing: Html) -> Html {
  match self {
    :playing => "<g>{displaying("none", Span { start: 0, end: start })}{drawing}</g>\n"
    :stopped_at(time) => if start <= time { drawing } else { "" }
  }
}

// Shows the drawings in turn, each for `hold`, over and over until `end`. Then the first one stays.
// A still always has the first.
pub fn Projector.flickering(self, hold: Int, end: Int, drawings: [Html]) -> Html {
  if self is :stopped_at(_) { return drawings[0] }

  var all: Html = ""
  for at, drawing in drawings {
    turns = List.filled_by(drawings.size, turn => if turn == at { "inline" } else { "none" })
    flicker = animation(
      "animate attributeName=\"display\" values=\"{turns.join(";")}\" repeatDur=\"{seconds(end)}\"",
      Span { start: 0, end: hold * drawings.size },
    )
    all.add(
      if at == 0 {
        "<g>{flicker}{drawing}</g>\n"
      } else {
        "<g display=\"none\">{flicker}{drawing}</g>\n"
      }
    )
  }

  all
}

// Draws each thread from its start to its end, at an even pace.
pub fn Projector.traced(self, span: Span, threads: [Thread]) -> Html {
  var lines: Html = ""
  match self {
    :playing => {
      lines.add(tracing(0, 1, span))
      for thread in threads { lines.add(thread.drawing(path_length: 1)) }
    }
    :stopped_at(time) => for thread in threads {
      lines.add(Thread { ..thread, curve: thread.curve.first_part(progress(span, time)) }.drawing())
    }
  }

  @from(span.start, lines)
}

// One hop of the bright line.
pub data Leg { span: Span, curve: Curve }

// The path that the bright line follows, which grows by each leg in turn.
pub fn Projector.route(self, legs: [Leg]) -> Html {
  if self is :stopped_at(time) {
    begun = legs.filter(leg => leg.span.start <= time)
    return crossing.line(begun.map(leg => leg.curve.first_part(progress(leg.span, time))))
  }

  whole = legs.sum(leg => leg.curve.length())
  var tracings: Html = "", drawn = 0.0
  for leg in legs {
    tracings.add(tracing(drawn / whole, (drawn + leg.curve.length()) / whole, leg.span))
    drawn += leg.curve.length()
  }

  crossing.line(legs.map(leg => leg.curve), tracings)
}

pub table Motion | transform: Literal {
  opening        | "scale"
  winding_up     | "skewX"
}

// A ring opens fast and then slowly. The figure leans back slowly, and then whips forward.
fn Motion.amount(self, done: F64) -> F64 {
  amount = match self {
    :opening => 1 - (1 - done).powi(2)
    :winding_up => 110 * done.powi(2) * (1 - done) - 8 * (1 - done)
  }

  amount.round_to(2)
}

// Moves `drawing` about its origin during the span. It's in its own shape at any other time.
pub fn Projector.moved(self, span: Span, motion: Motion, drawing: Html) -> Html {
  match self {
    :playing => {
      // There's an amount for each time that a still can have.
      amounts = List.filled_by(span.end - span.start + 1, tenth => {
        "{motion.amount(progress(span, span.start + tenth))}"
      })

      moving = animation(
        "animateTransform attributeName=\"transform\" type=\"{motion.transform}\" values=\"{amounts.join(";")}\"",
        span,
      )
      "<g>{moving}{drawing}</g>"
    }
    :stopped_at(time) => {
      if not span.start <= time < span.end { return drawing }
      "<g transform=\"{motion.transform}({motion.amount(progress(span, time))})\">{drawing}</g>"
    }
  }
}

// The same, but about `pivot`.
pub fn Projector.moved_about(self, pivot: Spot, span: Span, motion: Motion, drawing: Html) -> Html {
  back = Spot { x: -pivot.x, y: -pivot.y }
  moved = @moved(span, motion, "<g transform=\"translate({back.text()})\">{drawing}</g>")
  "<g transform=\"translate({pivot.text()})\">{moved}</g>"
}

// How much of a span is over at `time`, from 0 to 1.
fn progress(span: Span, time: Int) -> F64 {
  if time >= span.end { return 1 }
  if time <= span.start { 0 } else { F64(time - span.start) / F64(span.end - span.start) }
}

fn displaying(display: Literal, span: Span) -> Html {
  animation("set attributeName=\"display\" to=\"{display}\"", span)
}

// Lengthens a single dash, from one share of a path's length to another. The path's pathLength has
// to be 1.
fn tracing(from: F64, to: F64, span: Span) -> Html {
  dashes = "{from.round_to(5)} 2;{to.round_to(5)} 2"
  animation("animate attributeName=\"stroke-dasharray\" values=\"{dashes}\"", span)
}

// Html refuses even a number in an animation's attributes, so this opts out of its check. `tag`
// must only ever have numbers and this module's own words, and nothing from the rules.
fn animation(tag: Str, span: Span) -> Html {
  markup.any_html(
    "<{tag} begin=\"{seconds(span.start)}\" dur=\"{seconds(span.end - span.start)}\"/>"
  )
}

fn seconds(tenths: Int) -> Text { "{Time { tenths }}s" }
