// Puts the film together as one SVG picture.
import markup
import ./camera { Camera, frame_height, frame_width }
import ./ghosts
import ./river { River }

pub fn svg(river: River) -> Text {
  picture: Html = """
    <svg xmlns="http://www.w3.org/2000/svg" viewBox="0 0 {frame_width} {frame_height}">
    <defs>{ghosts.marks}</defs>
    <rect width="{frame_width}" height="{frame_height}" fill="#1c2024"/>
    <g fill="none" stroke="#dfe6ea" stroke-width=".8" stroke-opacity=".4" stroke-linecap="round">
    {ghosts.draw(river, Camera(river))}
    </g>
    </svg>

    """
  picture.xml()
}
