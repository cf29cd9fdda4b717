// Draws the one throw that crossed, bright among its ghosts.
import markup
import ./camera { Camera, Flight, frame_height, frame_width }
import ./curve { Curve }
import ./river { River }
import ./spot { Spot, rounded }

// What's drawn of the throw. The playing film gives each of these its own time.
pub data Parts {
  line: Html,            // This is a path with the id crossing.
  splashes: List<Html>,  // There's one for each hop but the last.
  haze: Html,
  stone: Html,
}

pub fn draw(river: River, camera: Camera) -> Html { parts(river, camera).drawing() }

pub fn parts(river: River, camera: Camera) -> Parts {
  flights = river.crossing().map(at => camera.flight(river, at))
  last = flights[flights.size - 1]
  rest = resting_place(last)
  Parts {
    line: line(flights.map(flight => flight.curve())),
    splashes: flights[..flights.size - 1].map(flight => splash(flight)),
    haze: """
      <circle transform="translate({last.end.moved(rest.x, rest.y).text()})" r="70" fill="url(#haze)"/>
      """,
    stone: stone(last.end, rest),
  }
}

// The path that every layer of the bright line refers to. It has no paint of its own.
//
// `tracings` are animations that lengthen a dash along it. A dash would start again wherever the
// pen was lifted, so with those, the path is all one stroke.
pub fn line(curves: [Curve], tracings: Html? = none) -> Html {
  var path = ""
  for at, curve in curves {
    path.add(if at == 0 or tracings is none { curve.text() } else { curve.onward() })
  }

  match tracings {
    none => "<path id=\"crossing\" d=\"{path}\"/>"
    some(animations) => "<path id=\"crossing\" d=\"{path}\" stroke-linejoin=\"round\" pathLength=\"1\">{animations}</path>"
  }
}

pub fn Parts.drawing(self) -> Html {
  // The haze and the wide glow go under the dark edge, so that they can't wash it out. A narrow
  // gleam goes over it, so that the line still shines.
  """
    <defs>
    {@line}
    {blur("glow", 9)}
    {blur("soft", 2.5)}
    </defs>
    {@haze}
    <g fill="none" stroke="#fff" stroke-linecap="round">
    <use href="#crossing" stroke-width="24" stroke-opacity=".5" filter="url(#glow)"/>
    <use href="#crossing" stroke="#15181b" stroke-width="20" stroke-opacity=".85" filter="url(#soft)"/>
    <use href="#crossing" stroke-width="6" stroke-opacity=".85" filter="url(#soft)"/>
    <use href="#crossing" stroke-width="3.2"/>
    {@splashes}
    </g>
    {@stone}
    """
}

// The filter covers the whole frame, since a straight line's own box has no width.
fn blur(id: Str, spread: F64) -> Html {
  """
    <filter id="{id}" filterUnits="userSpaceOnUse" x="0" y="0" width="{frame_width}" height="{frame_height}"><feGaussianBlur stdDeviation="{spread}"/></filter>
    """
}

fn splash(flight: Flight) -> Html {
  radius = min(5 + flight.length() / 5, 46)
  """
    <g transform="translate({flight.end.text()})">
    <ellipse rx="{rounded(radius)}" ry="{rounded(radius * 0.34)}" stroke-opacity=".55"/>
    <ellipse rx="{rounded(radius * 0.58)}" ry="{rounded(radius * 0.2)}" stroke-width="1.5"/>
    <circle r="{rounded(1.5 + radius / 12)}" fill="#fff"/>
    </g>
    """
}

// The stone slides a little way up the bank. This is measured from where it lands.
fn resting_place(last: Flight) -> Spot { Spot { x: 30 * last.arriving.x, y: 26 } }

fn stone(landing: Spot, rest: Spot) -> Html {
  """
    <g id="stone" transform="translate({landing.text()})">
    <path d="M0,0Q{Spot { x: 0.7 * rest.x, y: 8 }} {rest}" fill="none" stroke="#fff" stroke-width="3" stroke-linecap="round" stroke-dasharray="0 6"/>
    <g transform="translate({rest.text()}) rotate(-6)">
    <ellipse cx="2" cy="4" rx="16" ry="6" fill="#15181b" opacity=".7"/>
    <ellipse rx="15" ry="6" fill="#fff"/>
    </g>
    </g>
    """
}
