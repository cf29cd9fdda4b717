// Checks the film's rules against what a viewer sees in the finished SVG. These tests don't ask the
// camera or the drawing code where anything is.
import ./grammar { Degrees, Grammar, Outcome, Rule }
import ./river { River }
import ./samples { AnyFilm, SmallLimit, steady }
import ./scenes { Ghost, Scene, StripFrame, along, ghostly_hops, middle, watch }
import ./spot { Spot }
import ./strip
import ./svg { Mark, Paint }
import ./tree { Point }

// The film's numbers are written in tenths, so a place may be this far from the exact one.
const rounding = 0.1

// The spot between the figure's feet. Its legs are the first dark line in the scene.
fn Scene.feet(self) -> Spot {
  legs = @marks.first_where(mark => mark.stroke.color == "#111315") else panic("there's no figure")
  middle(legs.points.filter(point => point.y > 190))
}

fn are_in_same_places(before: [Mark], after: [Mark]) -> Bool {
  (first, second) = (before.flat_map(mark => mark.points), after.flat_map(mark => mark.points))
  if first.size != second.size { return false }
  for at, point in first {
    if point.distance(second[at]) > 1e-6 { return false }
  }

  true
}

test "ten frames lie in reading order on the page, apart from each other, and the last is large" {
  page = svg.view(strip.svg(River(grammar.parse("a -> a 70%"), 1, 9), none, 1))
  expect page.windows.size == 10
  for frame, window in page.windows {
    (start, end) = (window.top_left, window.bottom_right)
    expect 0 < start.x and end.x < page.width and 0 < start.y and end.y < page.height
    expect (end.x - start.x).is_near(
      if frame == Int(StripFrame.large) { 1436 } else { 468 },
      rounding,
    )
    expect (end.y - start.y).is_near(0.75 * (end.x - start.x), rounding)
    for earlier in page.windows[..frame] {
      is_beside = start.y == earlier.top_left.y and start.x > earlier.bottom_right.x
      expect is_beside or start.y > earlier.bottom_right.y
    }
  }
}

test "neither the growth nor the land shifts from one frame to the next" (any: AnyFilm) {
  scenes = watch(any.river(), any.seed).scenes
  for at, after in scenes[1..] {
    before = scenes[at]
    grown = before.part("growth")
    expect are_in_same_places(grown, after.part("growth").first_items(grown.size))
    for id in ["backdrop", "foreground"] {
      expect not before.part(id).is_empty() and are_in_same_places(before.part(id), after.part(id))
    }
  }
}

test "in every frame, the figure stands where the throw begins" (any: AnyFilm) {
  strip = watch(any.river(), any.seed)
  start = strip.scene(:large).part("crossing")[0].points[0]
  for scene in strip.scenes {
    // The figure's stride puts its feet a little to one side.
    expect scene.feet().x.is_near(start.x, 10) and start.y - 15 < scene.feet().y < start.y
  }
}

// The layout of a frame. These numbers are written out again on purpose, and not imported from
// camera.stet, so that a slip there can't change what's expected here.
const frame_width = 1400.0
const near_shore = 215.0
const far_shore = 945.0
const side_margin = 80.0
const slant = 1.25

// Where the river's points belong in a frame. The river reaches from shore to shore, and the tree
// is centered between the margins.
data Chart { start: Spot, x_scale: F64, y_scale: F64 }

fn Chart.new(river: River) -> Chart {
  places = river.hops.map(hop => F64(hop.end.x))
  (left, right) = (places.min() else 0, places.max() else 0)
  y_scale = (far_shore - near_shore) / F64(river.width)
  x_scale = min(slant * y_scale, (frame_width - 2 * side_margin) / (right - left))
  start = Spot { x: (frame_width - x_scale * (left + right)) / 2, y: near_shore }
  Chart { start, x_scale, y_scale }
}

fn Chart.spot(self, point: Point) -> Spot {
  @start.moved(@x_scale * F64(point.x), @y_scale * F64(point.y))
}

fn Chart.takeoff(self, river: River, at: Size) -> Spot {
  if river.hops[at].parent is some(parent) { @spot(river.hops[parent].end) } else { @start }
}

fn Chart.ahead(self, from: Spot, heading: F64, distance: F64) -> Spot {
  angle = (@x_scale * heading.to_radians().sin()).atan2(@y_scale * heading.to_radians().cos())
  from.moved(distance * angle.sin(), distance * angle.cos())
}

// Whether the way from `from` to `to` is along `heading`, and at least `distance` long.
fn Chart.leads(self, from: Spot, to: Spot, heading: F64, distance: F64) -> Bool {
  @ahead(from, heading, max(from.distance(to), distance)).distance(to) < 3 * rounding
}

// How far a curve has to keep to its heading from a touch. That's a quarter of the hop's length, or
// as much of that as is over open water.
fn Chart.lead(self, touch: Spot, heading: F64, length: F64) -> F64 {
  shallows = @spot(Point { x: 0, y: 150_000 }).y
  for sixteenths in reverse 1..=4 {
    distance = length * F64(sixteenths) / 16
    spot = @ahead(touch, heading, distance)
    is_in_frame = side_margin / 2 <= spot.x <= frame_width - side_margin / 2
    if is_in_frame and min(shallows, touch.y) <= spot.y <= far_shore { return distance }
  }

  0
}

// Expects a curve's four points to follow the hop, from no more than `spread` to one side.
fn expect_flight(curve: [Spot], river: River, at: Size, spread: F64) {
  chart = Chart(river)
  hop = river.hops[at]
  (start, end) = (chart.takeoff(river, at), chart.spot(hop.end))
  expect curve.size == 4
  expect curve[0].distance(start) < spread + rounding and curve[3].distance(end) < spread + rounding

  (onward, back, length) = (hop.start_heading, hop.end_heading + 180, start.distance(end))
  expect chart.leads(curve[0], curve[1], onward, chart.lead(start, onward, length))
  expect chart.leads(curve[3], curve[2], back, chart.lead(end, back, length))
}

// Whether a journey of at most `depth` hops can go no farther than this one.
fn is_tip(river: River, at: Size, depth: Int) -> Bool {
  number = river.hops[at].number
  number == depth or (number < depth and river.hops.all(hop => hop.parent != at))
}

test "each ghost is drawn where its hop went, and blossoms if it sank" (any: AnyFilm) {
  river = any.river()
  hops = ghostly_hops(river, river.hops.size)
  ghosts = watch(river, any.seed).scene(:large).ghosts()
  expect ghosts.size == hops.size
  for index, ghost in ghosts {
    at = hops[index]

    // The threads of a bundle lie side by side, about as far to the left as to the right.
    spread = if ghost.threads.size == 1 { 0.0 } else { F64(ghost.threads.size + 1) }
    for thread in ghost.threads { expect_flight(thread.points, river, at, spread) }
    expect_flight(ghost.core(), river, at, min(spread, 2.25))

    expect ghost.rings.size == if is_tip(river, at, river.hops.size) { 3 } else { 1 }
    for ring in ghost.rings {
      expect middle(ring.points).distance(Chart(river).spot(river.hops[at].end)) < rounding
    }
  }
}

test "each frame shows the hops and the ways that its caption counts" (any: AnyFilm) {
  river = any.river()
  strip = watch(river, any.seed)
  expect strip.scene(:one_stone).caption == "one stone"
    and strip.scene(:one_stone).ghosts().is_empty()
  for scene in strip.growing_scenes() {
    depth = scene.caption.words().get(1)?.to_int() else panic("the caption counts no hops")
    ways = List.filled_by(river.hops.size, at => is_tip(river, at, depth)).count(is_way => is_way)
    expect scene.caption
      == "after {depth.with_noun("hop", "hops")}, {ways.with_noun("way", "ways")}"
    expect scene.ghosts().size == ghostly_hops(river, depth).size
  }

  expect strip.scene(:whole_tree).ghosts().size == river.hops.size - 1
  expect strip.scene(:large).caption == "across in {river.crossing().size.with_noun("hop", "hops")}"
}

// How much a paint lightens black, from 0 to 1.
fn glow(paint: Paint) -> F64 {
  digits = paint.color.strip_prefix("#") else return 0
  width = digits.size / 3
  green = digits[width..2 * width].parse_digits(16) else panic("{paint.color} isn't a color")
  paint.alpha * F64(green) / F64(16.pow(width) - 1)
}

test "every ghost can be seen, in every frame that has it" (any: AnyFilm) {
  for scene in watch(any.river(), any.seed).scenes {
    for ghost in scene.ghosts() {
      // A line's width is in the page's pixels.
      expect ghost.threads.all(thread => glow(thread.stroke) > 0.3 and thread.line_width > 0.25)
      expect ghost.rings.all(ring => glow(ring.stroke) > 0.08 and ring.line_width > 0.025)
      expect (ghost.threads + ghost.rings).all(mark => mark.fill.alpha == 0)
    }
  }
}

test "only the last frame has the throw that crossed, which outshines every ghost" (any: AnyFilm) {
  river = any.river()
  strip = watch(river, any.seed)
  expect strip.small_scenes().all(scene => scene.part("crossing").is_empty())

  [halo, edge, gleam, line] =
    strip.scene(:large).part("crossing") else panic("the crossing has four layers")
  expect [halo, edge, gleam].all(layer => layer.points == line.points)
  expect glow(halo.stroke) > 0.4 and glow(gleam.stroke) > 0.4
  expect line.points.size == 4 * river.crossing().size
  for step, at in river.crossing() {
    expect_flight(line.points[4 * step..4 * step + 4], river, at, 0)
  }

  expect glow(line.stroke) == 1 and line.line_width > 3
  for mark in strip.scene(:large).part("growth") { expect glow(mark.stroke) < 0.65 }
}

test "the bright line has a dark edge, over all that could crowd it" (any: AnyFilm) {
  scene = watch(any.river(), any.seed).scene(:large)
  line = scene.part("crossing").last() else panic("there's no crossing")
  at = scene.marks.find_last_where(mark => mark.points == line.points and glow(mark.stroke) < 0.1)
    else panic("nothing dark follows the line")
  edge = scene.marks[at]
  expect edge.stroke.alpha > 0.8 and edge.line_width > 3 * line.line_width

  // Only the throw's own marks are painted over it, and of those, not the haze around the stone.
  for mark in scene.marks[at + 1..] {
    expect not mark.ids.contains("growth") and not mark.fill.color.starts_with("url(")
  }
}

// The solid shapes, topmost first. Pebbles, the stone and the bright line's beads are too small to
// count.
fn Scene.ground(self) -> List<Mark> {
  @marks.reversed().filter(mark => {
    mark.fill.alpha > 0.5 and mark.points.any(point => point.distance(mark.points[0]) > 40)
  })
}

// Whether a ray to the right of `spot` crosses the outline an odd number of times.
fn encloses(outline: [Spot], spot: Spot) -> Bool {
  var is_inside = false, from = outline[outline.size - 1]
  for to in outline {
    crosses = (from.y > spot.y) != (to.y > spot.y)
      and spot.x < from.x + (to.x - from.x) * (spot.y - from.y) / (to.y - from.y)
    if crosses { is_inside = not is_inside }
    from = to
  }

  is_inside
}

fn color_at(ground: [Mark], spot: Spot) -> Text {
  ground.first_where(mark => encloses(mark.points, spot))?.fill.color else "none"
}

const water = "url(#water)"
const far_bank = "url(#sand)"
const near_bank = "#1c1f21"

fn expect_one_landing(river: River, seed: Int) {
  chart = Chart(river)
  strip = watch(river, seed)
  ground = strip.scene(:large).ground()
  for at, hop in river.hops {
    // A branch that ties with the winner comes down at the water's very edge.
    touch = chart.spot(hop.end)
    expect color_at(ground, touch.moved(0, -rounding)) == water
    if at == river.winner {
      expect color_at(ground, touch.moved(0, 2 * rounding)) == far_bank
    }
  }

  stone = strip.scene(:large).part("stone").last() else panic("there's no stone")
  expect color_at(ground, middle(stone.points)) == far_bank
  expect middle(stone.points).distance(chart.spot(river.hops[river.winner].end)) < 40
  for scene in strip.scenes {
    expect color_at(scene.ground(), Spot { x: scene.feet().x, y: 210 }) == near_bank

    // No water is painted over the growth.
    first_ghost = scene.marks.find_where(mark => mark.ids.contains("growth")) else continue
    expect scene.marks[first_ghost..].all(mark => mark.fill.color != water)
  }
}

test "one branch is seen to land, and every other touch is on open water" (any: AnyFilm) {
  expect_one_landing(any.river(), any.seed)
}

test "the banks leave every ghost on the water, however wide or narrow the river is" {
  rules = each(
    "a -> sinks",
    steady("a -> a 50%, a 50%"),
    "wobble 0\na -> a 70% left 20, a 70% right 20",
    "a -> b 99% left 90, b 99% right 90\nb -> b 99% spin left 0",
    steady("a -> a 99%, back 99% left 180\nback -> sinks"),
  )
  seed = each(1, 2, 3)
  expect_one_landing(River(grammar.parse(rules), seed, 1000), seed)
}

// The curve down the middle of a ghost's threads.
fn Ghost.core(self) -> List<Spot> {
  List.filled_by(4, point => middle(@threads.map(thread => thread.points[point])))
}

fn expect_flights_over_water(scene: Scene) {
  ground = scene.ground()
  bright = scene.part("crossing")[0].points
  curves = scene.ghosts().map(ghost => ghost.core()) + bright.chunks(4).map(curve => copy curve)
  for curve in curves {
    // Only the throw starts on land, and a bundle's middle is a little uncertain.
    is_throw = curve[0].distance(bright[0]) < 3 and curve[3].distance(bright[3]) < 3
    for spot in along(curve) {
      expect 0 < spot.x < frame_width
      expect (is_throw and 212 < spot.y < 225)
        or color_at(ground, spot.moved(0, -rounding)) == water
    }
  }
}

test "a hop that curls hard stays over the water, and in the frame" {
  rules = each(
    "a -> b 83% left 180, c 30%\nb -> c 99% spin left 180",
    "a -> c 99% spin left 178",
    "a -> c 99% spin left 178, c 99% spin right 178",
    "a -> b 99% left 90, b 99% right 90 mirror\nb -> c 99% spin left 180",
  )
  river = River(grammar.parse(steady("{rules}\nc -> sinks")), 1, 9)
  expect_flights_over_water(watch(river, 1).scene(:large))
}

// A bundle's outer threads and a blossom's rings may pass the shore, but only under the land.
fn expect_nothing_on_land(scene: Scene) {
  first_ghost = scene.marks.find_where(mark => mark.ids.contains("growth")) else return
  cover = Scene { marks: scene.marks[first_ghost..], caption: "" }.ground()
  ground = scene.ground()
  for mark in scene.part("growth") {
    for spot in if mark.shape == "path" { along(mark.points) } else { mark.points } {
      if spot.y < 225 or spot.y > far_shore {
        expect color_at(cover, spot) != "none" or color_at(ground, spot) == water
      }
    }
  }
}

test "a thick trunk that leaves sideways doesn't show above the thrower's bank" {
  rules = grammar.parse("spin left 180\na -> a 70% spin left 0, a 70% spin left 0")
  river = River(rules, 1, 1100)
  expect_nothing_on_land(watch(river, 1).scene(:large))
}

type LongShare = Int where 60 <= it <= 99

// An outcome that goes far, and may curl as hard as the rules allow.
data Swoop { keeps: LongShare, veer: Degrees, spin: Degrees }

test "every flight is over the water, and nothing grows on the land" (
  swoops: [Swoop; 2],
  spin: Degrees,
  seed: Int,
  limit: SmallLimit,
) {
  outcomes =
    swoops.map(hop => Outcome { rule: 0, keeps: hop.keeps, veer: hop.veer, spin: hop.spin })
  rules = Grammar {
    title: none,
    spin,
    wobble: 4,
    rules: [Rule { name: "swoop", line: 1, outcomes }],
  }

  scene = watch(River(rules, seed, limit), seed).scene(:large)
  expect_flights_over_water(scene)
  expect_nothing_on_land(scene)
}
