import ./grammar
import ./samples { AnyGrammar, SmallLimit }
import ./scenes { StripFrame, scene_frames }
import ./svg as viewer { unstamped }

// The text between each `before` and the next `after`.
fn each_between(text: Str, before: Str, after: Str) -> List<Str> {
  text.split_text(before).list()[1..].map(rest => rest.cut_text(after).0)
}

// The frames that show the river.
fn scenes_in(picture: Str) -> List<Str> {
  each_between(picture, "<g class=\"frame\"", "url(#grain)")
    .filter(frame => frame.contains("#backdrop"))
}

test "each frame has all the growth of the one before, unmoved, and only the last has the crossing" {
  picture =
    unstamped(svg(River(grammar.parse("a -> a 70% left 20, a 70% right 20"), 1, 200), none, 1))
  frames = scenes_in(picture)
  expect frames.map(frame => each_between(frame, "<use href=\"#growth-", "\"/>").join(""))
    == ["", "1", "12", "123", "1234", "12345", "12345"]
  expect frames.find_where(frame => frame.contains("#crossing")) == scene_frames.find(:large)

  // Nothing inside a frame is moved until after its growth and foreground.
  for frame in frames {
    expect each_between(frame, "#backdrop", "#foreground")
      .all(inside => not inside.contains("transform"))
  }
}

test "every ghost is drawn once, and never before its parent" (
  any: AnyGrammar,
  seed: Int,
  limit: SmallLimit,
) {
  river = River(any.grammar(), seed, limit)
  picture = unstamped(svg(river, none, seed))
  layers =
    each_between(picture, "<g id=\"growth-", "</g>").map(layer => layer.cut_text("\">").1 else "")

  // The river lists its hops with parents first.
  expect layers.join("") == Html.join(ghosts.draw(river, Camera(river))).text()
  expect not picture.contains("NaN") and not picture.contains("inf")
}

test "the cards open the film, interrupt it, and count the ways that sank" {
  picture =
    unstamped(svg(River(grammar.parse("a -> b 70%, b 60%, b 50%\nb -> sinks"), 1, 200), "Oak", 1))
  frames = each_between(picture, "<g class=\"frame\"", "url(#grain)")
  expect frames.size == 10 and frames.count(frame => frame.contains("#border")) == 3
  expect frames[Int(StripFrame.title)].contains("or, Oak")
  expect frames[Int(StripFrame.every_way)].contains("At each touch")
  expect frames[Int(StripFrame.one_way)].contains("2 ways, it sank.")
}
