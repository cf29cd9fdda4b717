// The film stock: lengths of perforated film, laid one under another, and the frames on them.
import markup
import random
import xxh
import ./camera { frame_height, frame_width }
import ./spot { Spot, rounded }

const program_name = "Every Way the Stone Went"

const page_width = 1500
const frames_per_length = 3
const small_width = 468
const frame_gap = 16

const margin =
  (page_width - frames_per_length * small_width - (frames_per_length - 1) * frame_gap) / 2

// The band along each side of the film, which has the perforations.
const edge = 50
const length_gap = 18

// The drawings are made as if the frame were `frame_width` across.
pub data Frame {
  picture: Html,
  highlight: Html = "",  // The dark corners don't dim this.
  caption: Text = "",    // This goes on the film's edge.
}

// The whole SVG. `shared` has the drawings that the frames refer to.
pub fn print(shared: Html, small: [Frame], large: Frame, edit rng: random.Rng) -> Text {
  var lengths: Html = "", top = length_gap
  for frames in small.chunks(frames_per_length) {
    lengths.add(length(frames, small_width, edit top, edit rng))
  }

  lengths.add(length([large], page_width - 2 * margin, edit top, edit rng))
  page = Page {
    sizing: "width=\"{page_width}\" height=\"{top}\" viewBox=\"0 0 {page_width} {top}\"",
    definitions: "<g id=\"perforations\" fill=\"#8f9394\">{perforations()}</g>",
    body: "<rect width=\"{page_width}\" height=\"{top}\" fill=\"#8f9394\"/>\n{lengths}",
  }

  page.svg(shared, edit rng)
}

// The whole SVG of a single frame, with no film around it. It has no size, and so it fits any
// window.
pub fn screen(shared: Html, frame: Frame, edit rng: random.Rng) -> Text {
  page = Page {
    sizing: "viewBox=\"0 0 {frame_width} {frame_height}\" style=\"background:#08090a\"",
    // The grain is a small tile, since filtering the whole frame again for each picture is slow.
    definitions: """
      <pattern id="grain-tile" patternUnits="userSpaceOnUse" width="280" height="210"><rect width="280" height="210" filter="url(#grain)"/></pattern>
      """,
    body: """
      <g class="frame" clip-path="url(#gate)">
      {frame.picture}
      <rect width="{frame_width}" height="{frame_height}" fill="url(#grain-tile)"/>
      <rect width="{frame_width}" height="{frame_height}" fill="url(#corners)"/>
      {frame.highlight}
      </g>
      """,
  }

  page.svg(shared, edit rng)
}

// All that differs between the SVG of a strip and that of a single frame. `sizing` has attributes
// for the <svg> tag. Html can't insert those, so they aren't escaped, and must never hold anything
// from the rules.
data Page { sizing: Text, definitions: Html, body: Html }

fn Page.svg(self, shared: Html, edit rng: random.Rng) -> Text {
  start_tag = """
    <svg xmlns="http://www.w3.org/2000/svg" {@sizing} font-family="Baskerville, Georgia, 'Liberation Serif', serif" text-anchor="middle">

    """
  rest: Html = """
    <title>{program_name}</title>
    <defs>
    {optics(edit rng)}
    {@definitions}
    {shared}
    </defs>
    {@body}
    </svg>

    """
  var text = rest.xml()
  drop(rest)  // A large film can't spare the memory for one more copy.
  text.insert(0, start_tag)
  stamped(text)
}

// The SVG's text, with a stamp at the start of each id.
//
// All the pictures in a web page share their ids. The stamp is a hash of the whole picture, and so
// two of them have the same one if they're the same picture, however each was asked for.
fn stamped(take picture: Text) -> Text {
  stamp = "s{xxh.xxh64(picture).hex(16)}_"
  var text = picture

  // Each of these has a quotation mark, which Html would have escaped in a title. Every ring has
  // an href, so those come last, and the other passes have less text to copy.
  for before_id in [" id=\"", "=\"url(#", " href=\"#"] {
    text = text.replace(before_id, before_id + stamp)
  }

  text
}

// What every frame is seen through.
fn optics(edit rng: random.Rng) -> Html {
  """
    <clipPath id="gate"><rect width="{frame_width}" height="{frame_height}" rx="30"/></clipPath>
    <radialGradient id="corners" r=".72">
    <stop offset=".58" stop-opacity="0"/><stop offset=".75" stop-opacity=".24"/>
    <stop offset=".88" stop-opacity=".66"/><stop offset="1" stop-opacity=".95"/>
    </radialGradient>
    <radialGradient id="middle" r=".72"><stop offset=".6"/><stop offset="1" stop-opacity=".15"/></radialGradient>
    <filter id="grain" x="0" y="0" width="1" height="1" color-interpolation-filters="sRGB">
    <feTurbulence type="fractalNoise" baseFrequency=".7" numOctaves="2" seed="{rng.below(1000)}"/>
    <feColorMatrix values="0 0 0 0 .86 0 0 0 0 .89 0 0 0 0 .91 .3 0 0 0 -.09"/>
    <feComposite in2="SourceAlpha" operator="in"/>
    </filter>
    """
}

fn perforations() -> List<Html> {
  var holes = List<Html>()
  for left in 10..page_width by 40 {
    holes.push("<rect x=\"{left}\" width=\"20\" height=\"14\" rx=\"3.5\"/>")
  }

  holes
}

// Draws one length of film at `top`, and moves that down to where the next one goes.
fn length(frames: [Frame], width: Int, edit top: Int, edit rng: random.Rng) -> Html {
  scale = F64(width) / frame_width
  height = (frame_height * scale).to_int() else panic("a frame's size is finite")
  var drawing: Html = """
    <rect y="{top}" width="{page_width}" height="{height + 2 * edge}" fill="#08090a"/>
    <use href="#perforations" y="{top + 13}"/>
    <use href="#perforations" y="{top + height + 2 * edge - 23}"/>

    """
  for index, frame in frames {
    left = margin + index * (width + frame_gap)
    drawing.add("""
      <g class="frame" transform="translate({left} {top + edge}) scale({scale.round_to(5)})" clip-path="url(#gate)">
      {frame.picture}
      {wear(edit rng)}
      <rect width="{frame_width}" height="{frame_height}" fill="url(#corners)"/>
      {frame.highlight}
      </g>
      <rect x="{left}" y="{top + edge}" width="{width}" height="{height}" rx="{rounded(30 * scale)}" fill="url(#middle)" filter="url(#grain)"/>
      <text x="{left + width / 2}" y="{top + edge + height + 18}" font-size="14" font-style="italic" letter-spacing="1" fill="#a9aeb0">{frame.caption}</text>

      """)
  }

  top += height + 2 * edge + length_gap
  drawing
}

// The scratches and dust that make each frame's own print a little different.
pub fn wear(edit rng: random.Rng) -> Html {
  var flaws: Html = ""
  for _ in 0..rng.between(1, 3) {
    top = Spot { x: frame_width * rng.float(), y: frame_height * (rng.float() - 0.6) }
    flaws.add("""
      <path d="M{top}l{rng.between(-5, 5)} {rng.between(600, 1400)}" stroke-opacity=".09"/>
      """)
  }

  for _ in 0..14 {
    speck = Spot { x: frame_width * rng.float(), y: frame_height * rng.float() }
    bend = Spot { x: 3 * rng.normal(), y: 3 * rng.normal() }
    flaws.add("""
      <path d="M{speck}q{bend} {bend.moved(2 * rng.normal(), 2 * rng.normal())}" stroke-opacity=".22"/>
      """)
  }

  "<g fill=\"none\" stroke=\"#fff\" stroke-width=\"1.5\" stroke-linecap=\"round\">{flaws}</g>"
}
