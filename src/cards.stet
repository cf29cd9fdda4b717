// The title cards, and their ornaments.
import markup
import math { tau }
import unicode
import ./camera { frame_height, frame_width }
import ./spot { Spot, rounded }

const line_room = 960.0

// An emoji is wider than square.
const emoji_room = 1.25

// It has the program's name, and under that any title that the rules give.
pub fn first(title: Text?, seed: Int) -> Html {
  byline = if title is some(words) { "or, {words}" } else { "a picture in one throw" }
  card([
    line("Every Way", 400, 150, :upright),
    line("the Stone Went", 560, 132, :upright),
    line(byline, 690, 72, :italic),
    line("No. {seed}", 785, 48, :italic),
  ])
}

pub fn branching() -> Html {
  verse(["At each touch", "of the water, it went", "every way it could."])
}

// `sunk` is the number of journeys that end in the water.
pub fn before_crossing(sunk: Int) -> Html {
  verse(
    if sunk == 0 {
      ["There was only", "ever one way,", "and it was enough."]
    } else {
      ["{sunk.with_noun("way", "ways")}, it sank.", "But one way,", "just one \u{2026}"]
    }
  )
}

fn verse(lines: [Text; 3]) -> Html {
  card([
    line(lines[0], 415, 96, :italic),
    line(lines[1], 555, 96, :italic),
    line(lines[2], 695, 96, :italic),
  ])
}

type Slope = upright | italic

// A centered line of text, which is set smaller if it wouldn't fit inside the border.
fn line(text: Str, baseline: Int, size: F64, slope: Slope) -> Html {
  var breadth = 0.0
  for character in unicode.graphemes(text) { breadth += room_for(character) }
  font_size = rounded(min(size, line_room / breadth))
  style = if slope is :italic { "italic" } else { "normal" }
  """
    <text x="{frame_width / 2}" y="{baseline}" font-size="{font_size}" font-style="{style}">{text}</text>
    """
}

// The most that a character is likely to take up, as a share of its size. The viewer picks the
// font.
fn room_for(character: Str) -> F64 {
  parts = character.char_list()
  if parts.any(part => makes_emoji(part)) { return emoji_room }
  match parts[0] {
    ' ' => 0.25
    'M' | 'W' | '@' | '%' | '&' => 1
    'A'..='Z' | 'm' | 'w' | '+' | '<'..='>' | '~' => 0.75
    '!'..='~' => 0.5
    else => if unicode.is_letter(parts[0]) { 1 } else { emoji_room }
  }
}

// These are the selector that asks for an emoji, the keycap and the skin tones. Any of them may
// follow a narrow character, such as a digit.
fn makes_emoji(part: Char) -> Bool { part is '\u{fe0f}' | '\u{20e3}' | '\u{1f3fb}'..='\u{1f3ff}' }

fn card(lines: [Html]) -> Html {
  """
    <rect width="{frame_width}" height="{frame_height}" fill="#1d2023"/>
    <use href="#border"/>
    <g fill="#eef0ef">{lines}</g>
    """
}

// The border that every card refers to. One quarter is drawn, and mirrored into the others.
pub fn border() -> Html {
  """
    <g id="quarter" fill="none" stroke="#e4e8e8" stroke-width="4" stroke-linecap="round">
    <path d="M0-465H560A80 80 0 0 0 640-385V0" stroke-width="7"/>
    <path d="M0-445H543A100 100 0 0 0 620-368V0" stroke-width="2.5"/>
    <circle cx="632" cy="-457" r="30"/><circle cx="632" cy="-457" r="12" fill="#e4e8e8"/>
    <path d="M0-404A72 24 0 0 1 0-356M0-394A42 14 0 0 1 0-366" stroke-width="3"/>
    <path d="M0-386A16 6 0 0 1 0-374Z" fill="#e4e8e8"/>
    {scroll(Spot { x: 88, y: -380 }, -8, 330, 1)}
    {scroll(Spot { x: 130, y: -385 }, -4, 130, -1)}
    {scroll(Spot { x: 545, y: -370 }, 205, 330, -1)}
    {scroll(Spot { x: 545, y: -370 }, 65, 330, 1)}
    {scroll(Spot { x: 545, y: -370 }, 165, 170, 1)}
    {scroll(Spot { x: 545, y: -370 }, 105, 170, -1)}
    {scroll(Spot { x: 590, y: -24 }, -90, 210, -1)}
    <path d="M590-14l10 14h-20zM545-370Q500-355 482-307Q530-325 545-370" fill="#e4e8e8" stroke-width="2"/>
    </g>
    <g id="border" transform="translate({frame_width / 2} {frame_height / 2})">
    <use href="#quarter"/><use href="#quarter" transform="scale(-1 1)"/>
    <use href="#quarter" transform="scale(1 -1)"/><use href="#quarter" transform="scale(-1)"/>
    </g>
    """
}

// A tendril that curls ever tighter, and ends in a bead. It sets off at `degrees` clockwise from
// the right, and curls clockwise if `side` is 1.
fn scroll(start: Spot, degrees: F64, length: F64, side: F64) -> Html {
  steps = 48
  var at = start, path = "M{start}"
  for step in 0..steps {
    heading = degrees.to_radians() + side * 1.45 * tau * (F64(step) / F64(steps)).powi(3)
    at = at.moved(heading.cos() * length / F64(steps), heading.sin() * length / F64(steps))
    path.add("L{at}")
  }

  "<path d=\"{path}\"/><circle transform=\"translate({at.text()})\" r=\"4.5\" fill=\"#e4e8e8\"/>"
}
