// Puts the strip together, frame by frame.
//
// Each hop is drawn once, as part of the growth that's new in one frame. Later frames refer to that
// same drawing, and so they can't show it anywhere else.
import markup
import random
import ./camera { Camera }
import ./cards
import ./crossing
import ./ghosts
import ./reel
import ./river { River }
import ./scenery { Pose }
import ./stage { Light, faded, spreading }
import ./stock { Frame }

pub fn svg(river: River, title: Text?, seed: Int) -> Text uses nothing {
  camera = Camera(river)
  cuts = reel.cuts(river)
  var rng = random.new(seed)
  shared: Html = "{stage.shared(river, camera, edit rng)}\n{growth(river, camera, cuts)}"

  var small: List<Frame> = [Frame { picture: cards.first(title, seed) }]
  for frame, cut in cuts {
    if frame == cuts.size / 2 { small.push(Frame { picture: cards.branching() }) }
    small.push(Frame {
      picture: scene(camera, frame, pose_in(frame), spreading),
      caption: caption(river, cut),
    })
  }

  small.push(Frame { picture: cards.before_crossing(river.ways_that_sank()) })

  large = Frame {
    picture: scene(camera, cuts.size - 1, :waving, faded),
    highlight: crossing.draw(river, camera),
    caption: "across in {river.hops[river.winner].number.with_noun("hop", "hops")}",
  }

  stock.print(shared, small, large, edit rng)
}

// For each small frame after the first, the hops that are new in it.
fn growth(river: River, camera: Camera, cuts: [Int]) -> List<Html> {
  drawings = ghosts.draw(river, camera)
  var layers = List<Html>()
  for frame in 1..cuts.size {
    var layer: Html = ""
    for at, hop in river.hops {
      if cuts[frame - 1] < hop.number <= cuts[frame] { layer.add(drawings[at]) }
    }

    layers.push("<g id=\"growth-{frame}\">{layer}</g>\n")
  }

  layers
}

// The river, with all the growth up to that of `frame`.
fn scene(camera: Camera, frame: Int, pose: Pose, light: Light) -> Html {
  var layers = List<Html>()
  for layer in 1..=frame { layers.push("<use href=\"#growth-{layer}\"/>") }
  stage.scene(Html.join(layers), light, scenery.figure(camera.thrower, pose))
}

table pose_in(frame: Int) -> Pose {
  0    => :winding_up
  1    => :following_through
  else => :watching
}

fn caption(river: River, cut: Int) -> Text {
  if cut == 0 { return "one stone" }
  "after {cut.with_noun("hop", "hops")}, {reel.ways_after(river, cut).with_noun("way", "ways")}"
}
