// The film stock: lengths of perforated film, laid one under another, and the frames on them.
import markup
import ./camera { frame_height, frame_width }

const page_width = 1500
const frames_per_length = 3
const small_width = 468
const frame_gap = 16

const margin =
  (page_width - frames_per_length * small_width - (frames_per_length - 1) * frame_gap) / 2

// The band along each side of the film, which has the perforations.
const edge = 50
const length_gap = 18

// `picture` is drawn as if its frame were `frame_width` across. `caption` goes on the film's edge.
pub data Frame { picture: Html, caption: Text = "" }

// The whole SVG. `shared` has the drawings that the frames refer to.
pub fn print(title: Str, shared: Html, small: [Frame], large: Frame) -> Html {
  var lengths: Html = "", top = length_gap
  for frames in small.chunks(frames_per_length) {
    lengths.add(length(frames, small_width, edit top))
  }

  lengths.add(length([large], page_width - 2 * margin, edit top))
  """
    <svg xmlns="http://www.w3.org/2000/svg" width="{page_width}" height="{top}" viewBox="0 0 {page_width} {top}" font-family="Baskerville, Georgia, 'Liberation Serif', serif" text-anchor="middle">
    <title>{title}</title>
    <defs>
    <clipPath id="gate"><rect width="{frame_width}" height="{frame_height}" rx="30"/></clipPath>
    <radialGradient id="corners" r=".72">
    <stop offset=".5" stop-opacity="0"/><stop offset=".72" stop-opacity=".26"/>
    <stop offset=".88" stop-opacity=".66"/><stop offset="1" stop-opacity=".95"/>
    </radialGradient>
    <g id="perforations" fill="#8f9394">{perforations()}</g>
    {shared}
    </defs>
    <rect width="{page_width}" height="{top}" fill="#8f9394"/>
    {lengths}
    </svg>

    """
}

fn perforations() -> List<Html> {
  var holes = List<Html>()
  for left in 10..page_width by 40 {
    holes.push("<rect x=\"{left}\" width=\"20\" height=\"14\" rx=\"3.5\"/>")
  }

  holes
}

// Draws one length of film at `top`, and moves that down to where the next one goes.
fn length(frames: [Frame], width: Int, edit top: Int) -> Html {
  scale = F64(width) / frame_width
  height = (frame_height * scale).to_int() else panic("a frame's size is finite")
  var drawing: Html = """
    <rect y="{top}" width="{page_width}" height="{height + 2 * edge}" fill="#08090a"/>
    <use href="#perforations" y="{top + 13}"/>
    <use href="#perforations" y="{top + height + 2 * edge - 23}"/>

    """
  for index, frame in frames {
    left = margin + index * (width + frame_gap)
    drawing.add("""
      <g class="frame" transform="translate({left} {top + edge}) scale({scale.round_to(5)})" clip-path="url(#gate)">
      {frame.picture}
      <rect width="{frame_width}" height="{frame_height}" fill="url(#corners)"/>
      </g>
      <text x="{left + width / 2}" y="{top + edge + height + 18}" font-size="14" font-style="italic" letter-spacing="1" fill="#a9aeb0">{frame.caption}</text>

      """)
  }

  top += height + 2 * edge + length_gap
  drawing
}
