// Draws the throws that might have been, as threads of light and rings on the water.
import markup
import random
import ./camera { Camera, Flight }
import ./curve { Curve }
import ./river { River }
import ./spot { Spot, rounded }

const trunk_width = 44.0
const thread_gap = 1.5
const patch_width = 14.0

// The shape of each kind of ring. Rings are flattened, since the water is seen at a slant.
pub const ring_shapes: Html = """
  <g id="blossom">
  <ellipse rx="10" ry="5" stroke-width=".25"/>
  <ellipse rx="6.4" ry="3.2" stroke-width=".45"/>
  <ellipse rx="3" ry="1.5" stroke-width=".7"/>
  </g>
  <ellipse id="touch" rx="10" ry="3" stroke-width=".3" stroke-opacity=".35"/>
  """

pub type RingKind = blossom | touch

// A thread with no width, or a ring with no brightness, has that of the scene's light.
pub data Thread { curve: Curve, width: F64? = none }
pub data Ring { kind: RingKind, at: Spot, size: F64, brightness: F64? = none }
pub data Ghost { threads: List<Thread>, ring: Ring }

// A `path_length` sets the units that an animation measures the thread in.
pub fn Thread.drawing(self, path_length: Int? = none) -> Html {
  "<path d=\"{@curve}\" stroke-width=\"{@width}\" pathLength=\"{path_length}\"/>"
}

// The address of the shape that each kind of ring refers to.
pub data RingAddresses { blossom: Url = "#blossom", touch: Url = "#touch" }

pub fn Ring.drawing(self, addresses: RingAddresses) -> Html {
  address = match @kind {
    :blossom => addresses.blossom
    :touch => addresses.touch
  }

  """
    <use href="{address}" transform="translate({@at.text()}) scale({@size.round_to(2)})" stroke-opacity="{@brightness}"/>
    """
}

// Returns a drawing for each of the river's hops. That of the hop that lands is empty.
pub fn draw(river: River, camera: Camera) -> List<Html> {
  var drawings = List<Html>.filled(river.hops.size, "")
  addresses = RingAddresses {}
  for_each(river, camera, (at, ghost) => {
    for thread in ghost.threads { drawings[at].add(thread.drawing()) }
    drawings[at].add(ghost.ring.drawing(addresses))
  })

  drawings
}

// Calls `visit` with each hop's index and its ghost. The hop that lands is no ghost, and is left
// out.
pub fn for_each(river: River, camera: Camera, visit: fn(Size, Ghost)) {
  limbs = limbs_of(river, camera)
  sinks = river.sinkings()
  crowds = Crowds(river, camera, sinks)
  for at, hop in river.hops {
    if at == river.winner { continue }

    flight = camera.flight(river, at)
    var rng = random.new(hop.stone.luck)
    bundle = threads(flight, limbs[at], edit rng)
    ring = if sinks[at] {
      blossom(flight.end, crowds.near(flight.end), edit rng)
    } else {
      Ring { kind: :touch, at: flight.end, size: 0.3 + limbs[at].start_width / 9 }
    }

    visit(at, Ghost { threads: bundle, ring })
  }
}

// A hop tapers to the width of its widest follower, or to a point if it has none.
data Limb { start_width: F64, end_width: F64 = 0 }

// Sizes each hop. As in a real tree, a limb's cross-section is the sum of those of its branches.
fn limbs_of(river: River, camera: Camera) -> List<Limb> {
  ways = river.ways()
  all_ways = F64(ways[0])  // Every journey begins with the throw.
  thickest = min(camera.flight(river, 0).length() / 5, min(trunk_width, 2 * all_ways.sqrt()))
  var limbs = ways.map(count => Limb { start_width: thickest * (F64(count) / all_ways).sqrt() })
  for at, hop in river.hops {
    if hop.parent is some(parent) {
      limbs[parent].end_width = max(limbs[parent].end_width, limbs[at].start_width)
    }
  }

  limbs
}

// A hop that many journeys share is a bundle of threads, which reads as bark.
fn threads(flight: Flight, limb: Limb, edit rng: random.Rng) -> List<Thread> {
  count = (limb.start_width / thread_gap).to_int_clamped(1, 100)
  if count == 1 { return [Thread { curve: flight.curve() }] }

  var bundle = List<Thread>()
  for thread in 0..count {
    across = (F64(thread) + 0.5) / F64(count) - 0.5
    stray = (rng.float() - 0.5) * 3 / F64(count + 4)
    curve = flight.curve((across + stray) * limb.start_width, (across - stray) * limb.end_width)
    bundle.push(Thread { curve, width: rounded(0.8 + 1.4 * rng.float()) })
  }

  bundle
}

// How many journeys end in each patch of water.
type Crowds { by_patch: Map<(Int, Int), Int> }

// The landing has no blossom, but it crowds those beside it as one would.
fn Crowds.new(river: River, camera: Camera, sinks: [Bool]) -> Crowds {
  var by_patch = Map<(Int, Int), Int>()
  for at, hop in river.hops {
    if sinks[at] or at == river.winner { by_patch.increment(patch(camera.spot(hop.end))) }
  }

  Crowds { by_patch }
}

// The number of journeys that end in a spot's patch, or in one next to it.
fn Crowds.near(self, spot: Spot) -> Int {
  (column, row) = patch(spot)
  var count = 0
  for x in column - 1..=column + 1 {
    for y in row - 1..=row + 1 { count += @by_patch.get((x, y)) else 0 }
  }

  count
}

// The column and row of the square that a spot is in.
fn patch(spot: Spot) -> (Int, Int) {
  ((spot.x / patch_width).to_int_clamped(), (spot.y / patch_width).to_int_clamped())
}

// A blossom opens wide if it has room. In a crowd it's small and faint, or they'd make a white
// blot.
fn blossom(at: Spot, crowd: Int, edit rng: random.Rng) -> Ring {
  size = (0.6 + 0.9 * rng.float().powi(2)) * 2.3 / F64(crowd).pow(0.24)
  brightness = min(0.75, 2.4 / F64(crowd).pow(0.6)).round_to(3)
  Ring { kind: :blossom, at, size, brightness }
}
