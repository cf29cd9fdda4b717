// Puts the film together as one SVG picture.
import markup
import random
import ./camera { Camera, frame_height, frame_width }
import ./crossing
import ./ghosts
import ./river { River }
import ./scenery

pub fn svg(river: River, seed: Int) -> Text {
  camera = Camera(river)
  landing = camera.spot(river.hops[river.winner].end)
  var rng = random.new(seed)
  picture: Html = """
    <svg xmlns="http://www.w3.org/2000/svg" viewBox="0 0 {frame_width} {frame_height}">
    <defs>{ghosts.marks}{scenery.paints}{scenery.figure_parts}</defs>
    {scenery.backdrop(camera.thrower, edit rng)}
    <g fill="none" stroke="#dfe6ea" stroke-width=".8" stroke-opacity=".4" stroke-linecap="round">
    {ghosts.draw(river, camera)}
    </g>
    {scenery.far_bank(landing, edit rng)}
    {crossing.draw(river, camera)}
    {scenery.figure(camera.thrower, :waving)}
    </svg>

    """
  picture.xml()
}
