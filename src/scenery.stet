// Draws what's really there: the sky, the water, two bare banks and the figure.
import markup
import random
import ./camera { far_shore, frame_height, frame_width, near_shore }
import ./spot { Spot, rounded }

// The paints that the other drawings here refer to.
pub const paints: Html = """
  <linearGradient id="sky" x2="0" y2="1">
  <stop stop-color="#737b81"/><stop offset=".8" stop-color="#d9dddd"/>
  </linearGradient>
  <linearGradient id="water" x2="0" y2="1">
  <stop stop-color="#565e64"/><stop offset=".16" stop-color="#30363b"/>
  <stop offset=".6" stop-color="#1b1f23"/><stop offset="1" stop-color="#15181b"/>
  </linearGradient>
  <linearGradient id="sand" x2="0" y2="1">
  <stop stop-color="#72777a"/><stop offset="1" stop-color="#36393c"/>
  </linearGradient>
  <radialGradient id="haze">
  <stop stop-color="#fff" stop-opacity=".75"/><stop offset=".35" stop-color="#fff" stop-opacity=".28"/>
  <stop offset="1" stop-color="#fff" stop-opacity="0"/>
  </radialGradient>
  """

// The sky and the hills, for a figure who stands at `thrower`.
pub fn horizon(thrower: Spot, edit rng: random.Rng) -> Html {
  """
    <rect width="{frame_width}" height="{near_shore}" fill="url(#sky)"/>
    {moon_and_clouds(thrower, edit rng)}
    <path d="{ridge(166, 20, edit rng)}" fill="#a3a9ac"/>
    <path d="{ridge(186, 10, edit rng)}" fill="#798084"/>
    """
}

pub fn water(edit rng: random.Rng) -> Html {
  """
    <rect y="{near_shore}" width="{frame_width}" height="{frame_height - near_shore}" fill="url(#water)"/>
    {ripples(edit rng)}
    """
}

fn moon_and_clouds(thrower: Spot, edit rng: random.Rng) -> Html {
  side = if thrower.x > frame_width / 2 { -1.0 } else { 1.0 }
  x = rounded(frame_width / 2 + side * (230 + 130 * rng.float()))
  var sky: Html = """
    <circle cx="{x}" cy="84" r="130" fill="url(#haze)"/><circle cx="{x}" cy="84" r="24" fill="#f6f7f5"/>
    """
  for _ in 0..12 {
    at = Spot { x: frame_width * rng.float(), y: 30 + 110 * rng.float() }
    sky.add("""
      <ellipse transform="translate({at.text()})" rx="{rng.between(120, 300)}" ry="{rng.between(5, 14)}" fill="url(#haze)" opacity=".55"/>
      """)
  }

  sky
}

// The outline of land that rolls about `level`, and meets the water's edge.
fn ridge(level: F64, swell: F64, edit rng: random.Rng) -> Text {
  phase = 100 * rng.float()
  var outline = "M0,{near_shore}"
  for step in 0..=70 {
    x = frame_width * F64(step) / 70
    outline.add("L{Spot { x, y: level + swell * roll(phase + x / 170) }}")
  }

  outline + "V{near_shore}Z"
}

// A gentle, uneven wave that stays between -1 and 1.
fn roll(along: F64) -> F64 {
  0.6 * along.sin() + 0.3 * (2.3 * along + 1).sin() + 0.1 * (5.9 * along).sin()
}

// Glints that are small and close together in the distance, and longer nearby.
fn ripples(edit rng: random.Rng) -> Html {
  var glints: Html = ""
  for _ in 0..260 {
    nearness = rng.float().powi(2)
    at = Spot {
      x: (frame_width + 100) * rng.float() - 100,
      y: near_shore + 3 + nearness * (frame_height - near_shore),
    }

    half = rounded((10 + 55 * nearness) * (0.5 + rng.float()))
    brightness = ((0.17 - 0.13 * nearness) * (0.3 + rng.float())).round_to(2)
    glints.add(
      "<path d=\"M{at}q{half},-2.4 {2 * half},0q{-half},.6 {-2 * half},0\" opacity=\"{brightness}\"/>"
    )
  }

  "<g fill=\"#dfe6ea\">{glints}</g>"
}

// The shadows of small waves, which lie over the tree and break it up as they would a reflection.
pub fn wavelets(edit rng: random.Rng) -> Html {
  var shadows = ""
  for _ in 0..420 {
    nearness = rng.float()
    at = Spot { x: frame_width * rng.float(), y: near_shore + nearness * (far_shore - near_shore) }
    half = rng.between(18, 70)
    shadows.add("M{at}q{half},{rounded(-2 - 3 * nearness)} {2 * half},0z")
  }

  "<path d=\"{shadows}\" fill=\"#1e2226\" fill-opacity=\".42\"/>"
}

// `shallows` is how far down the frame the nearest touch can be. A wide river is drawn small, and
// then the bank juts out less, so that it covers no touch.
pub fn near_bank(shallows: F64, edit rng: random.Rng) -> Html {
  jut = min(1, (shallows - near_shore) / 12)
  """
    <g fill="#1c1f21">
    <path d="{ridge(near_shore - 14, 3, edit rng)}"/><path d="{ridge(near_shore + 5 * jut, 4 * jut, edit rng)}"/>
    <rect y="{near_shore - 3}" width="{frame_width}" height="{rounded(3 + jut)}"/>
    </g>
    """
}

// How far down the frame the far bank begins at `x`. It reaches out to the landing, and falls
// back on both sides, so it can't be under any other touch.
fn far_shore_at(x: F64, landing: Spot) -> F64 {
  away = (x - landing.x).hypot(40) - 40
  landing.y + away / (away + 110) * (62 + 13 * roll(x / 90))
}

pub fn far_bank(landing: Spot, edit rng: random.Rng) -> Html {
  var shore = ""
  for step in -140..=140 {
    x = landing.x + frame_width * F64(step) / 140
    shore.add("{if shore.is_empty() { "M" } else { "L" }}{Spot { x, y: far_shore_at(x, landing) }}")
  }

  var pebbles: Html = ""
  for _ in 0..150 {
    x = frame_width * rng.float()
    at = Spot { x, y: far_shore_at(x, landing) + 8 + 85 * rng.float() }
    size = rounded(1 + 4 * rng.float().powi(3))
    shade = if rng.chance(0.6) { "#24272a" } else { "#858a8d" }
    pebbles.add("""
      <ellipse transform="translate({at.text()})" rx="{rounded(1.7 * size)}" ry="{size}" fill="{shade}"/>
      """)
  }

  """
    <path d="{shore}V{frame_height}H{rounded(landing.x - frame_width)}Z" fill="url(#sand)"/>
    <path d="{shore}" fill="none" stroke="#c9cfd2" stroke-opacity=".45" stroke-width="1.4"/>
    <g opacity=".6">{pebbles}</g>
    """
}

pub type Pose = winding_up | following_through | watching | waving

// The figure is a silhouette in a coat and a hat, whose feet are at the origin.
table Pose.drawing(self) -> Html {
  :winding_up        => """
    <path d="M-4-38L-17-22L-22-1h-5M5-38L17-24L17-1h6" stroke-width="7"/>
    <path d="M5-73Q-4-78-13-71L-13-32L13-35Z" stroke-width="3"/>
    <path d="M-11-69L-28-61L-43-69M4-70L17-61L29-62" stroke-width="5.5"/>
    <g transform="translate(-4-85) rotate(-8)"><use href="#head"/></g>
    <ellipse cx="-48" cy="-73" rx="6.5" ry="3" fill="#fff" stroke-width="1"/>
    """
  :following_through => """
    <path d="M-3-38L-14-21L-30-6l-2 5M7-38L17-23L14-1h6" stroke-width="7"/>
    <path d="M21-66Q15-74 4-73L-13-36L13-31Z" stroke-width="3"/>
    <path d="M18-65L33-58L50-61M5-70L-10-70L-23-62" stroke-width="5.5"/>
    <g transform="translate(18-81) rotate(16)"><use href="#head"/></g>
    """
  :watching          => """
    <path d="M-5-38L-7-1h-4M5-38L7-1h4" stroke-width="7"/>
    <path d="M9-79Q0-84-9-79L-13-33L14-34Z" stroke-width="3"/>
    <path d="M-9-77L-18-61L-11-49M9-78L24-82L10-94" stroke-width="5.5"/>
    <g transform="translate(0-91)"><use href="#head"/></g>
    """
  :waving            => """
    <path d="M-5-38L-9-1h-4M5-38L9-1h4" stroke-width="7"/>
    <path d="M9-79Q0-84-9-79L-13-33L14-34Z" stroke-width="3"/>
    <path d="M-9-77L-16-61L-17-46M9-78L22-92L28-110" stroke-width="5.5"/>
    <circle cy="-91" r="6.5"/>
    <g transform="translate(37-113) rotate(24)"><use href="#hat"/></g>
    """
}

// The parts that the figure's poses share.
pub const figure_parts: Html = """
  <path id="hat" d="M-12 0H12M-6 0V-6Q0-9 6-6V0Z" stroke-width="2.4"/>
  <g id="head"><circle r="6.5"/><use href="#hat" y="-4"/></g>
  """

// Where the figure stands, a little way back from the water.
pub fn feet(thrower: Spot) -> Spot { thrower.moved(0, -10) }

pub fn figure(thrower: Spot, pose: Pose) -> Html {
  """
    <g transform="translate({feet(thrower).text()})" fill="#111315" stroke="#111315" stroke-linecap="round" stroke-linejoin="round">{pose.drawing()}</g>
    """
}
