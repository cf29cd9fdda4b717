// Checks the playing film against the strip and the cue sheet, by what a viewer sees in its SVG.
// These tests don't ask the schedule when anything happens. Times are in tenths of a second.
import ./cues
import ./grammar { Grammar }
import ./playing_film
import ./river { River }
import ./samples { AnyFilm, fork }
import ./scenes { Scene, Strip, StripFrame, along, ghostly_hops, middle, watch }
import ./spot { Spot }
import ./svg { Mark }
import ./tree { HopLimit }

// A line of the cue sheet, without what follows a beat's or a bright hop's number.
data Cue { start: Int, name: Text }

// A film, with its cue sheet and the scenes of its strip.
type Showing { river: River, seed: Int, cues: List<Cue>, strip: Strip, playing: Text }

fn Showing.new(rules: Grammar, seed: Int, limit: HopLimit) -> Showing {
  river = River(rules, seed, limit)
  sheet = cues.sheet(river, rules).trim().lines().map(line => {
    (time, some(rest)) = line.cut(' ') else panic("a cue has no name")
    start = time.replace(".", "").to_int() else panic("a cue has no time")
    Cue { start, name: if rest.starts_with("card") { rest } else { rest.cut(':').0 } }
  })

  Showing {
    river,
    seed,
    cues: sheet,
    strip: watch(river, seed),
    playing: playing_film.svg(river, none, seed, :playing),
  }
}

fn Showing.start_of(self, name: Str) -> Int {
  @cues.first_where(cue => cue.name == name)?.start else panic("there's no cue for {name}")
}

fn Showing.still(self, time: Int) -> Text {
  playing_film.svg(@river, none, @seed, :stopped_at(time))
}

fn Showing.flight_time(self, at: Size) -> Int { (@river.hops[at].energy + 49_999) / 50_000 }

fn scene_of(page: svg.Page) -> Scene {
  [window] = page.windows else panic("there isn't just one frame")
  expect window.top_left == Spot { x: 0, y: 0 } and window.bottom_right == Spot { x: 1400, y: 1050 }
  Scene { marks: window.marks, caption: "" }
}

// A mark of the strip's large frame, with its line as wide as it would be in a frame of 1,400.
fn unzoomed(mark: Mark) -> Mark { Mark { ..mark, line_width: mark.line_width * 1400 / 1436 } }

// Stands for a path of curves by five spots, spread evenly along the first `share` of its length.
fn trail(path: Mark, share: F64) -> Mark {
  spots = path.points.chunks(4).list().flat_map(curve => along(curve, 100))
  var lengths: List<F64> = [0]
  for at in 1..spots.size {
    lengths.push(lengths[at - 1] + spots[at - 1].distance(spots[at]))
  }

  points = List.filled_by(5, quarter => {
    wanted = lengths[spots.size - 1] * share * F64(quarter) / 4
    at = lengths.find_where(length => length > wanted) else return spots[spots.size - 1]
    (from, to) = (spots[at - 1], spots[at])
    part = (wanted - lengths[at - 1]) / (lengths[at] - lengths[at - 1])
    from.moved(part * (to.x - from.x), part * (to.y - from.y))
  })

  Mark { ..path, points }
}

fn shrunk(ring: Mark, scale: F64) -> Mark {
  center = middle(ring.points)
  Mark {
    ..ring,
    points: ring.points.map(
      at => center.moved(scale * (at.x - center.x), scale * (at.y - center.y))
    ),
    line_width: scale * ring.line_width,
  }
}

// A ring's size at each tenth of a second, from its touch until it's open.
const ring_sizes = [0, 0.36, 0.64, 0.84, 0.96]

// Both pictures round their numbers to tenths, and that changes a curve's length a little too.
const rounding = 0.3

fn look_alike(first: Mark, second: Mark) -> Bool {
  if first.shape != second.shape or first.points.size != second.points.size { return false }
  for at, point in first.points {
    if point.distance(second.points[at]) > rounding { return false }
  }

  first.fill == second.fill
    and first.stroke == second.stroke
    and first.words == second.words
    and first.line_width.is_near(second.line_width, 1e-3)
}

// Expects the marks to pair off, in any order.
fn expect_marks(seen: [Mark], expected: [Mark]) {
  var partners = List<Size?>.filled(seen.size, none)
  for at, mark in expected {
    var tried = Set<Size>()
    if not pair_off(at, seen, expected, edit partners, edit tried) {
      panic("this is missing: {mark}")
    }
  }

  expect seen.size == expected.size
}

// Finds `expected[at]` a partner among `seen`. Tiny hops may look like their neighbors, so an
// earlier mark may have to give up its partner for another.
fn pair_off(
  at: Size,
  seen: [Mark],
  expected: [Mark],
  edit partners: List<Size?>,
  edit tried: Set<Size>,
) -> Bool {
  for place, mark in seen {
    if partners[place] is none and look_alike(mark, expected[at]) {
      partners[place] = at
      return true
    }
  }

  for place, mark in seen {
    if tried.has(place) or not look_alike(mark, expected[at]) { continue }
    tried.add(place)
    earlier = partners[place] else panic("no free mark looks alike")
    if pair_off(earlier, seen, expected, edit partners, edit tried) {
      partners[place] = at
      return true
    }
  }

  false
}

fn Showing.expect_ghosts(self, scene: Scene, time: Int) {
  hops = ghostly_hops(@river, @river.hops.size)
  var expected = List<Mark>()
  for index, ghost in @strip.scene(:large).ghosts() {
    flown = time - @start_of("beat {@river.hops[hops[index]].number}")
    length = @flight_time(hops[index])
    if flown < 0 { continue }
    expected.extend(ghost.threads.map(thread => trail(thread, min(F64(flown) / F64(length), 1))))
    if flown < length { continue }
    expected.extend(ghost.rings.map(ring => shrunk(ring, ring_sizes.get(flown - length) else 1)))
  }

  seen = scene.part("growth")
    .map(mark => if mark.shape == "path" { trail(mark, mark.drawn) } else { mark })
  expect_marks(seen, expected.map(mark => unzoomed(mark)))
}

// The length of a path of curves.
fn length_of(points: [Spot]) -> F64 {
  spots = points.chunks(4).list().flat_map(curve => along(curve, 100))
  List.filled_by(spots.size - 1, at => spots[at].distance(spots[at + 1])).sum()
}

fn Showing.expect_bright_line(self, scene: Scene, time: Int) {
  layers = @strip.scene(:large).part("crossing")
  var drawn = 0.0
  for step, at in @river.crossing() {
    flown = F64(time - @start_of("bright {step + 1}")) / F64(@flight_time(at))
    drawn += flown.clamp(0, 1) * length_of(layers[0].points[4 * step..4 * step + 4])
  }

  share = drawn / length_of(layers[0].points)
  expected = layers.map(layer => unzoomed(trail(layer, share)))
  expect_marks(
    scene.part("crossing").map(layer => trail(layer, layer.drawn)),
    if time >= @start_of("bright 1") { expected } else { [] },
  )

  // Each touch on the way has a bead, among its rings.
  beads = scene.marks.count(mark => mark.shape == "circle" and mark.stroke.color == "#fff")
  expect beads == @cues.count(
    cue => cue.name.starts_with("bright") and @start_of("bright 1") < cue.start <= time
  )
  expect scene.part("stone").is_empty() == (time < @start_of("end"))
}

fn figure_in(scene: Scene) -> List<Mark> {
  scene.marks.filter(mark => mark.stroke.color == "#111315")
}

fn Showing.expect_shot(self, scene: Scene, time: Int) {
  name = @cues.last_where(cue => cue.start <= time)?.name else panic("the first cue is late")
  first_line = scene.marks.first_where(mark => mark.shape == "text")?.words
  match name {
    "title" => expect first_line == "Every Way"
    "card: every way" => expect first_line == "At each touch"
    "card: one way" => {
      sunk = @strip.scene(:large).ghosts().count(ghost => ghost.rings.size == 3)
      words = if sunk == 0 { "There was only" } else { "{sunk.with_noun("way", "ways")}, it sank." }
      expect first_line == words
    }
    else => {
      expect first_line is none and scene.part("border").is_empty()

      // Winding up, the figure leans to the side, so only the heights of its parts are compared.
      same_pose: StripFrame = match name {
        "one stone" => :one_stone
        "beat 1" => :first_growth
        "end" => :large
        else => :second_growth
      }

      [seen, expected] = [figure_in(scene), figure_in(@strip.scene(same_pose))].map(figure => {
        figure.flat_map(mark => mark.points).map(point => (point.y * 1000).round())
      }) else panic("there are two figures")

      expect seen == expected
    }
  }
}

// Expects the same marks in the same order, but for dust.
fn expect_same_picture(first: Scene, second: Scene) {
  marks = [first, second].map(scene => {
    without_dust(scene.marks)
      .map(mark => if is_flight(mark) { trail(mark, mark.drawn) } else { mark })
  })

  expect marks[0].size == marks[1].size
  for at, mark in marks[0] { expect look_alike(mark, marks[1][at]) }
}

fn is_flight(mark: Mark) -> Bool {
  mark.shape == "path" and (mark.ids.contains("/growth") or mark.ids.contains("/crossing"))
}

fn Showing.expect_moment(self, time: Int) {
  (still, playing) = (scene_of(svg.view(@still(time))), scene_of(svg.view(@playing, time)))
  for scene in [still, playing] {
    @expect_shot(scene, time)
    @expect_ghosts(scene, time)
    @expect_bright_line(scene, time)
  }

  expect_same_picture(still, playing)
}

test "at any moment, the playing film and the still have as much of the strip as the cue sheet says" (
  any: AnyFilm,
  moment: u16,
) {
  showing = Showing(any.grammar(), any.seed, any.limit)
  showing.expect_moment(Int(moment) % (showing.start_of("end") + 10))
}

test "each tenth of a second is right, in a film that forks, one that doesn't, and one with no beats" {
  rules = each(
    "a -> b 80%, c 51% left 40, c 30% right 60\nb -> c 90%, c 25% right 30\nc -> sinks",
    "spin left 70\na -> b 50% spin right 150\nb -> c 9%\nc -> sinks",
    "a -> sinks",
  )
  showing = Showing(grammar.parse(rules), 1, 9)
  for time in 0..showing.start_of("end") + 6 { showing.expect_moment(time) }
}

// Dust and scratches are faint white lines.
fn is_dust(mark: Mark) -> Bool { mark.stroke.color == "#fff" and mark.stroke.alpha < 0.3 }

fn without_dust(marks: [Mark]) -> List<Mark> { marks.filter(mark => not is_dust(mark)) }

// Only the ghosts may be painted in another order.
fn Showing.expect_large_frame(self, picture: Str) {
  var seen = without_dust(scene_of(svg.view(picture)).marks)
  seen.remove(
    seen.find_where(mark => mark.fill.color == "url(#grain-tile)") else panic("there's no grain")
  )
  expected = without_dust(@strip.scene(:large).marks).map(mark => unzoomed(mark))
  expect_marks(seen, expected)
  for at, mark in expected {
    expect if mark.ids.contains("/growth") {
      seen[at].ids.contains("/growth")
    } else {
      look_alike(seen[at], mark)
    }
  }
}

test "the last picture is the strip's large frame, and it stays" (any: AnyFilm, later: u32) {
  showing = Showing(any.grammar(), any.seed, any.limit)
  end = showing.start_of("end")
  last = showing.still(end)
  expect [end + 1, end + Int(later), Int.max_value()].all(time => showing.still(time) == last)
  showing.expect_large_frame(last)
}

test "hops that are too small to tell apart are all in the last picture" {
  rules = grammar.parse("""
    spin right 109
    wobble 0
    a -> c 10% right 10 drift 58%, a 2% right 119, c 3% left 134 drift 37% mirror
    b -> sinks
    c -> b 2% right 5 drift 56%, a 1% right 98 drift 2% mirror, c 73% drift 100%, c 3% right 78 drift 2% mirror
    """)
  showing = Showing(rules, 0, 43)
  showing.expect_large_frame(showing.still(showing.start_of("end")))
}

test "a viewer that can't animate shows the last picture, which is where the film stops" (
  any: AnyFilm,
  later: u32,
) {
  showing = Showing(any.grammar(), any.seed, any.limit)
  end = showing.start_of("end")
  unmoving = svg.view(showing.playing)
  expect_same_picture(scene_of(unmoving), scene_of(svg.view(showing.still(end))))
  expect [end, end + 1, end + Int(later)].all(time => svg.view(showing.playing, time) == unmoving)
}

test "a still has no animation" (any: AnyFilm, time: u8) {
  still = playing_film.svg(any.river(), none, 1, :stopped_at(time))
  expect not still.contains("<animate") and not still.contains("<set")
}

test "the dust changes five times a second until the end, and there's always about as much" {
  showing = Showing(grammar.parse("a -> b 50%\nb -> sinks"), 1, 9)
  var before = List<Mark>()
  for time in 0..showing.start_of("end") {
    dust = scene_of(svg.view(showing.playing, time)).marks.filter(mark => is_dust(mark))
    expect 15 <= dust.size <= 17 and (dust != before) == (time % 2 == 0)
    before = dust
  }
}

test "a card is painted over the whole scene" {
  showing = Showing(grammar.parse(fork), 1, 9)
  card = each("title", "card: every way", "card: one way")
  marks = scene_of(svg.view(showing.still(showing.start_of(card)))).marks
  at = marks.find_where(mark => mark.ids.contains("/border")) else panic("there's no card")
  ground = marks[at - 1]
  expect ground.fill.alpha == 1 and ground.points[0] == Spot { x: 0, y: 0 }
  expect ground.points[2] == Spot { x: 1400, y: 1050 }
  after = Scene { marks: marks[at..], caption: "" }
  expect after.part("growth") + after.part("foreground") + figure_in(after) == []
}
