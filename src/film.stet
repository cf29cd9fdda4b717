// Puts the film together, frame by frame.
//
// Each hop is drawn once, as part of the growth that's new in one frame. Later frames refer to that
// same drawing, and so they can't show it anywhere else.
import markup
import random
import ./camera { Camera }
import ./cards
import ./crossing
import ./ghosts
import ./reel
import ./river { River }
import ./scenery { Pose }
import ./stock { Frame }

const title = "Every Way the Stone Went"

pub fn svg(river: River, subtitle: Text?, seed: Int) -> Text uses nothing {
  camera = Camera(river)
  cuts = reel.cuts(river)
  var rng = random.new(seed)

  // Only the water is behind the tree, so nothing of the tree can show on land or in the sky.
  horizon = scenery.horizon(camera.thrower, edit rng)
  shared: Html = """
    {ghosts.marks}{scenery.paints}{scenery.figure_parts}{cards.border()}
    <g id="backdrop">{scenery.water(edit rng)}</g>
    <g id="foreground">
    {horizon}
    {scenery.wavelets(edit rng)}
    {scenery.near_bank(camera.shallows_edge(), edit rng)}
    {scenery.far_bank(camera.spot(river.hops[river.winner].end), edit rng)}
    </g>
    {growth(river, camera, cuts)}
    """

  var small: List<Frame> = [Frame { picture: cards.opening(subtitle, seed) }]
  for frame, cut in cuts {
    if frame == cuts.size / 2 { small.push(Frame { picture: cards.branching() }) }
    small.push(Frame {
      picture: scene(camera, frame, pose_in(frame), spreading),
      caption: caption(river, cut),
    })
  }

  small.push(Frame { picture: cards.before_crossing(river.ways()[0] - 1) })

  large = Frame {
    picture: scene(camera, cuts.size - 1, :waving, faded),
    highlight: crossing.draw(river, camera),
    caption: "across in {river.hops[river.winner].number.with_noun("hop", "hops")}",
  }

  stock.print(title, shared, small, large, edit rng).xml()
}

// For each small frame after the first, the hops that are new in it.
fn growth(river: River, camera: Camera, cuts: [Int]) -> List<Html> {
  drawings = ghosts.draw(river, camera)
  var layers = List<Html>()
  for frame in 1..cuts.size {
    var layer: Html = ""
    for at, hop in river.hops {
      if cuts[frame - 1] < hop.number <= cuts[frame] { layer.add(drawings[at]) }
    }

    layers.push("<g id=\"growth-{frame}\">{layer}</g>\n")
  }

  layers
}

// How the ghosts are lit. A small frame needs thicker lines.
data Light { line_width: F64, brightness: F64 }

const spreading = Light { line_width: 1.5, brightness: 1 }
const faded = Light { line_width: 0.75, brightness: 0.9 }

// The river, with all the growth up to that of `frame`.
fn scene(camera: Camera, frame: Int, pose: Pose, light: Light) -> Html {
  var layers = List<Html>()
  for layer in 1..=frame { layers.push("<use href=\"#growth-{layer}\"/>") }
  """
    <use href="#backdrop"/>
    <g fill="none" stroke="#dfe6ea" stroke-opacity=".45" stroke-linecap="round" stroke-width="{light.line_width}" opacity="{light.brightness}">{layers}</g>
    <use href="#foreground"/>
    {scenery.figure(camera.thrower, pose)}
    """
}

table pose_in(frame: Int) -> Pose {
  0    => :winding_up
  1    => :following_through
  else => :watching
}

fn caption(river: River, cut: Int) -> Text {
  if cut == 0 { return "one stone" }
  "after {cut.with_noun("hop", "hops")}, {reel.ways_after(river, cut).with_noun("way", "ways")}"
}
