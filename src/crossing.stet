// Draws the one throw that crossed, bright among its ghosts.
import markup
import ./camera { Camera, Flight, Spot, frame_height, frame_width, tenths }
import ./river { River }

pub fn draw(river: River, camera: Camera) -> Html {
  flights = river.crossing().map(at => camera.flight(river, at))
  var rings: Html = ""
  for flight in flights[..flights.size - 1] {
    rings.add(splash(flight.end, min(5 + flight.length() / 5, 46)))
  }

  """
    <defs>
    <path id="crossing" d="{flights.map(flight => flight.curve()).join("")}"/>
    <filter id="glow" filterUnits="userSpaceOnUse" x="0" y="0" width="{frame_width}" height="{frame_height}"><feGaussianBlur stdDeviation="7"/></filter>
    </defs>
    <g fill="none" stroke="#fff" stroke-linecap="round">
    <use href="#crossing" stroke-width="11" stroke-opacity=".6" filter="url(#glow)"/>
    <use href="#crossing" stroke-width="3.2"/>
    {rings}
    </g>
    {stone(flights[flights.size - 1])}
    """
}

fn splash(at: Spot, radius: F64) -> Html {
  """
    <g transform="translate({at.text()})">
    <ellipse rx="{tenths(radius)}" ry="{tenths(radius * 0.34)}" stroke-opacity=".55"/>
    <ellipse rx="{tenths(radius * 0.58)}" ry="{tenths(radius * 0.2)}" stroke-width="1.5"/>
    <circle r="{tenths(1.5 + radius / 12)}" fill="#fff"/>
    </g>
    """
}

// The stone slides a little way up the bank from where it lands, and catches the light.
fn stone(last: Flight) -> Html {
  rest = Spot { x: 30 * last.arriving.x, y: 26 }
  """
    <g id="stone" transform="translate({last.end.text()})">
    <path d="M0,0Q{Spot { x: 0.7 * rest.x, y: 8 }} {rest}" fill="none" stroke="#fff" stroke-width="3" stroke-linecap="round" stroke-dasharray="0 6"/>
    <g transform="translate({rest.text()}) rotate(-6)">
    <circle r="70" fill="url(#haze)"/>
    <ellipse cx="2" cy="4" rx="16" ry="6" fill="#15181b" opacity=".7"/>
    <ellipse rx="15" ry="6" fill="#fff"/>
    </g>
    </g>
    """
}
