// Finds the parts of a finished picture, such as its scenes and its ghosts, for the tests that
// check them. It doesn't ask the camera or the drawing code where anything is.
import ./river { River }
import ./spot { Spot }
import ./strip
import ./svg { Mark, Window }

// A frame that shows the river. Its marks are measured from its own corner, as if it were 1,400 by
// 1,050.
pub data Scene { marks: List<Mark>, caption: Text }

// The strip's frames, in reading order.
pub table StripFrame | is_card: Bool {
  title              | true
  one_stone          | false
  first_growth       | false
  second_growth      | false
  every_way          | true
  third_growth       | false
  fourth_growth      | false
  whole_tree         | false
  one_way            | true
  large              | false
}

// The frames that show the river, in reading order.
pub const scene_frames = StripFrame.all.filter(frame => not frame.is_card)

// There's a scene for each of `scene_frames`.
pub data Strip { scenes: List<Scene> }

pub fn watch(river: River, seed: Int) -> Strip {
  page = svg.view(strip.svg(river, none, seed))
  Strip { scenes: scene_frames.map(frame => Scene(page.windows[Int(frame)], page.marks)) }
}

pub fn Strip.scene(self, frame: StripFrame) -> read Scene {
  @scenes[scene_frames.find(frame) else panic("{frame} is a card")]
}

// Every scene but the large one.
pub fn Strip.small_scenes(self) -> [Scene] { @scenes[..@scenes.size - 1] }

// The small scenes that come after the throw.
pub fn Strip.growing_scenes(self) -> [Scene] { @small_scenes()[1..] }

fn Scene.new(window: Window, outside: [Mark]) -> Scene {
  corner = window.top_left
  zoom = 1400 / (window.bottom_right.x - corner.x)
  below = Spot { x: (corner.x + window.bottom_right.x) / 2, y: window.bottom_right.y }
  caption =
    outside.first_where(mark => mark.shape == "text" and mark.points[0].distance(below) < 25)
  Scene {
    caption: caption?.words else "",
    marks: window.marks.map(mark => Mark {
      ..mark,
      points: mark.points.map(at => Spot {
        x: (at.x - corner.x) * zoom,
        y: (at.y - corner.y) * zoom,
      }),
    }),
  }
}

pub fn Scene.part(self, id: Str) -> List<Mark> { @marks.filter(mark => mark.ids.contains("/{id}")) }

// The drawing of one hop, which is its threads and then the rings where it came down.
pub data Ghost { threads: List<Mark> = [], rings: List<Mark> = [] }

pub fn Scene.ghosts(self) -> List<Ghost> {
  var ghosts = List<Ghost>(), was_thread = false
  for mark in @part("growth") {
    is_thread = mark.shape == "path"
    if is_thread and not was_thread { ghosts.push(Ghost {}) }
    edit ghost = ghosts[ghosts.size - 1]
    if is_thread { ghost.threads.push(mark) } else { ghost.rings.push(mark) }
    was_thread = is_thread
  }

  ghosts
}

// The indexes of the hops that are ghosts, no more than `depth` along their branches.
pub fn ghostly_hops(river: River, depth: Int) -> List<Int> {
  List
    .filled_by(river.hops.size, at => at)
    .filter(at => at != river.winner and river.hops[at].number <= depth)
}

// The font size of the user's title, in a picture or in its first card alone.
pub fn title_size(drawing: Str) -> F64 {
  (before, some(_)) =
    drawing.cut_text("\" font-style=\"italic\">or, ") else panic("there's no title")
  before.cut_last('"').1?.to_float() else panic("the title has no size")
}

pub fn middle(points: [Spot]) -> Spot {
  count = F64(points.size)
  Spot { x: points.sum(point => point.x) / count, y: points.sum(point => point.y) / count }
}

// Spots all along a curve of four points.
pub fn along(curve: [Spot], steps: Size = 16) -> List<Spot> {
  List.filled_by(steps + 1, step => {
    (gone, left) = (F64(step) / F64(steps), 1 - F64(step) / F64(steps))
    pulls = [left.powi(3), 3 * left.powi(2) * gone, 3 * left * gone.powi(2), gone.powi(3)]
    var spot = Spot { x: 0, y: 0 }
    for at, pull in pulls { spot = spot.moved(pull * curve[at].x, pull * curve[at].y) }
    spot
  })
}
