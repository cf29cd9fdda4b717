// Checks the film's rules against what a viewer sees in the finished SVG. These tests don't ask the
// camera or the drawing code where anything is.
import ./camera { Spot }
import ./film
import ./grammar
import ./river { River }
import ./samples { AnyGrammar, SmallLimit }
import ./svg { Mark, Window }

// The film's numbers are written in tenths, so a place may be this far from the exact one.
const rounding = 0.1

// A frame that shows the river. Its marks are measured from its own corner, as if it were 1,400 by
// 1,050.
data Scene { marks: List<Mark> }

// The six small scenes, and then the large one.
fn watch(river: River, seed: Int) -> List<Scene> {
  page = svg.view(film.svg(river, none, seed))
  [1, 2, 3, 5, 6, 7, 9].map(frame => Scene(page.windows[frame]))
}

fn Scene.new(window: Window) -> Scene {
  corner = window.top_left
  zoom = 1400 / (window.bottom_right.x - corner.x)
  Scene {
    marks: window.marks.map(mark => Mark {
      ..mark,
      points: mark.points.map(at => Spot {
        x: (at.x - corner.x) * zoom,
        y: (at.y - corner.y) * zoom,
      }),
    }),
  }
}

fn Scene.part(self, id: Str) -> List<Mark> { @marks.filter(mark => mark.ids.contains("/{id}")) }

// The spot between the figure's feet. Its legs are the first dark line in the scene.
fn Scene.feet(self) -> Spot {
  legs = @marks.first_where(mark => mark.stroke.color == "#111315") else panic("there's no figure")
  middle(legs.points.filter(point => point.y > 190))
}

fn middle(points: [Spot]) -> Spot {
  count = F64(points.size)
  Spot { x: points.sum(point => point.x) / count, y: points.sum(point => point.y) / count }
}

fn are_in_same_places(before: [Mark], after: [Mark]) -> Bool {
  (first, second) = (before.flat_map(mark => mark.points), after.flat_map(mark => mark.points))
  if first.size != second.size { return false }
  for at, point in first {
    if point.distance(second[at]) > 1e-6 { return false }
  }

  true
}

test "ten frames lie in reading order on the page, apart from each other, and the last is large" {
  page = svg.view(film.svg(River(grammar.parse("a -> a 70%"), 1, 9), none, 1))
  expect page.windows.size == 10
  for frame, window in page.windows {
    (start, end) = (window.top_left, window.bottom_right)
    expect 0 < start.x and end.x < page.width and 0 < start.y and end.y < page.height
    expect (end.x - start.x).is_near(if frame == 9 { 1436 } else { 468 }, rounding)
    expect (end.y - start.y).is_near(0.75 * (end.x - start.x), rounding)
    for earlier in page.windows[..frame] {
      is_beside = start.y == earlier.top_left.y and start.x > earlier.bottom_right.x
      expect is_beside or start.y > earlier.bottom_right.y
    }
  }
}

test "neither the growth nor the land shifts from one frame to the next" (
  any: AnyGrammar,
  seed: Int,
  limit: SmallLimit,
) {
  scenes = watch(River(any.grammar(), seed, limit), seed)
  for at, after in scenes[1..] {
    before = scenes[at]
    grown = before.part("growth")
    expect are_in_same_places(grown, after.part("growth").first_items(grown.size))
    for id in ["backdrop", "foreground"] {
      expect not before.part(id).is_empty() and are_in_same_places(before.part(id), after.part(id))
    }
  }
}

test "in every frame, the figure stands where the throw begins" (
  any: AnyGrammar,
  seed: Int,
  limit: SmallLimit,
) {
  scenes = watch(River(any.grammar(), seed, limit), seed)
  start = scenes[6].part("crossing")[0].points[0]
  for scene in scenes {
    // The figure's stride puts its feet a little to one side.
    expect scene.feet().x.is_near(start.x, 10) and start.y - 15 < scene.feet().y < start.y
  }
}
