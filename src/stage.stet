// What the strip and the playing film have in common: the scenery, and the light on the ghosts.
import markup
import random
import ./camera { Camera }
import ./cards
import ./ghosts
import ./river { River }
import ./scenery

// The drawings that scenes and cards refer to. Give it a seed's first random numbers, so that every
// picture from that seed has the same scenery.
pub fn shared(river: River, camera: Camera, edit rng: random.Rng) -> Html {
  // Only the water is behind the tree, so nothing of the tree can show on land or in the sky.
  horizon = scenery.horizon(camera.thrower, edit rng)
  """
    {ghosts.ring_shapes}{scenery.paints}{scenery.figure_parts}{cards.border()}
    <g id="backdrop">{scenery.water(edit rng)}</g>
    <g id="foreground">
    {horizon}
    {scenery.wavelets(edit rng)}
    {scenery.near_bank(camera.shallows_edge(), edit rng)}
    {scenery.far_bank(camera.spot(river.hops[river.winner].end), edit rng)}
    </g>
    """
}

// How the ghosts are lit. A small frame needs thicker lines.
pub data Light { line_width: F64, brightness: F64 }

pub const spreading = Light { line_width: 1.5, brightness: 1 }
pub const faded = Light { line_width: 0.75, brightness: 0.9 }

// The river, with `growth` on its water.
pub fn scene(growth: Html, light: Light, figure: Html) -> Html {
  """
    <use href="#backdrop"/>
    <g fill="none" stroke="#dfe6ea" stroke-opacity=".45" stroke-linecap="round" stroke-width="{light.line_width}" opacity="{light.brightness}">{growth}</g>
    <use href="#foreground"/>
    {figure}
    """
}
