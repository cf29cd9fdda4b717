import ./samples { AnyGrammar, SmallLimit }

fn between(text: Str, before: Str, after: Str) -> Str {
  rest = text.cut_text(before).1 else panic("the drawing has no {before}")
  rest.cut_text(after).0
}

test "the bright line runs unbroken from the figure to the stone on the far bank" (
  any: AnyGrammar,
  seed: Int,
  limit: SmallLimit,
) {
  river = River(any.grammar(), seed, limit)
  lens = Camera(river)
  drawing = draw(river, lens)
  curves = between(drawing.text(), "id=\"crossing\" d=\"M", "\"").split('M').list()
  expect curves.size == river.hops[river.winner].number

  var reached = lens.thrower.text()
  for curve in curves {
    expect curve.starts_with("{reached}C")
    reached = curve.cut_last(' ').1 else panic("a curve has three points")
  }

  expect reached.ends_with(",945")
  expect between(drawing.text(), "id=\"stone\" transform=\"translate(", ")") == reached
}
