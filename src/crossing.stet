// Draws the one throw that crossed, bright among its ghosts.
import markup
import ./camera { Camera, Spot, frame_height, frame_width, tenths }
import ./river { River }

pub fn draw(river: River, camera: Camera) -> Html {
  flights = river.crossing().map(at => camera.flight(river, at))
  var rings: Html = ""
  for flight in flights[..flights.size - 1] {
    rings.add(splash(flight.end, min(5 + flight.length() / 5, 46)))
  }

  """
    <defs>
    <path id="crossing" d="{flights.map(flight => flight.curve()).join("")}"/>
    <filter id="glow" filterUnits="userSpaceOnUse" x="0" y="0" width="{frame_width}" height="{frame_height}"><feGaussianBlur stdDeviation="7"/></filter>
    </defs>
    <g fill="none" stroke="#fff" stroke-linecap="round">
    <use href="#crossing" stroke-width="11" stroke-opacity=".6" filter="url(#glow)"/>
    <use href="#crossing" stroke-width="3.2"/>
    {rings}
    </g>
    {stone(flights[flights.size - 1].end)}
    """
}

fn splash(at: Spot, radius: F64) -> Html {
  """
    <g transform="translate({at.text()})">
    <ellipse rx="{tenths(radius)}" ry="{tenths(radius * 0.34)}" stroke-opacity=".55"/>
    <ellipse rx="{tenths(radius * 0.58)}" ry="{tenths(radius * 0.2)}" stroke-width="1.5"/>
    <circle r="{tenths(1.5 + radius / 12)}" fill="#fff"/>
    </g>
    """
}

// The stone slides a little way up the bank from where it lands, and catches the light.
fn stone(landing: Spot) -> Html {
  """
    <g id="stone" transform="translate({landing.text()})">
    <circle cy="16" r="70" fill="url(#haze)"/>
    <path d="M0 0V14" stroke="#fff" stroke-width="3.2" stroke-linecap="round"/>
    <ellipse cx="2" cy="23" rx="15" ry="5.5" fill="#15181b" opacity=".7"/>
    <ellipse cy="19" rx="14" ry="6" fill="#fff"/>
    <path d="M8 13l1.5-19l1.5 19l21 1.5l-21 1.5l-1.5 19l-1.5-19l-21-1.5z" fill="#fff" opacity=".9"/>
    </g>
    """
}
