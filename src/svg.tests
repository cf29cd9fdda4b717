// Reads an SVG picture as a browser would, so that tests can ask where a shape ends up and how it's
// painted, whatever groups and references lie around it.
//
// It panics at anything that it doesn't know, since that might move or hide a shape.
import scan
import ./spot { Spot }

// `alpha` is 0 for no paint. For a gradient, it's that of the clearest part.
pub data Paint { color: Text, alpha: F64 }

// A shape or a text, placed on the page.
pub data Mark {
  ids: Text,           // The unstamped ids around it, outermost first, as in "/growth-1/blossom".
  shape: Text,         // The element's name.
  points: List<Spot>,  // A path's ends and control points, or four points around another shape.
  fill: Paint,
  stroke: Paint,
  line_width: F64,
  words: Text,
  drawn: F64 = 1,  // The share of a path's length that its first dash covers, if it has only one.
}

// The marks that are clipped to one rectangle of the page, in the order that they're painted.
pub data Window { top_left: Spot, bottom_right: Spot, marks: List<Mark> }

// `marks` has those that are in no window.
pub data Page { width: F64, height: F64, windows: List<Window>, marks: List<Mark> }

// `time` is in tenths of a second. With none, this is a viewer that can't animate.
// `above` has the pictures that come before this one in the same web page.
pub fn view(source: Str, time: Int? = none, above: [Str] = []) -> Page {
  var named = Map<Text, Element>()
  root = read_picture(source, edit named, time)

  // An id stands for the first element in the whole web page that has it.
  for other in reverse above { _ = read_picture(other, edit named, time) }

  [left, top, width, height] =
    numbers(root.attributes.get("viewBox") else "") else panic("the page has no view")
  size = (root.number("width", width), root.number("height", height))
  if (left, top) != (0, 0) or size != (width, height) { panic("the page is rescaled") }

  var page = Page { width, height, windows: [], marks: [] }
  page.draw(root, Pen {}, named)
  page
}

// Every id that a picture defines.
pub fn ids(source: Str) -> Set<Text> {
  var named = Map<Text, Element>()
  _ = read_picture(source, edit named, none)
  Set.of(named.keys())
}

// A picture, or one of its ids, without the stamp that begins each id. The first underscore ends a
// stamp, if there is one.
pub fn unstamped(text: Str) -> Text {
  (before, some(_)) = text.cut('_') else return text
  text.replace(before.last_bytes(stamp_letters) + "_", "")
}

// A stamp is an s and 16 hex digits.
const stamp_letters = 17

type Element { name: Text, attributes: Map<Text, Text>, children: List<Element>, words: Text }

const name_letters = ascii_set_where(c => c is 'a'..='z' | 'A'..='Z' | '0'..='9' | '-')

fn read_picture(source: Str, edit named: Map<Text, Element>, time: Int?) -> Element {
  var input = scan.new(source)
  read_element(edit input, edit named, time) catch e { panic("the picture isn't XML: {e}") }
}

// Also adds each element that has an id to `named`.
fn read_element(edit input: scan.Scanner, edit named: Map<Text, Element>, time: Int?) -> Element {
  input.expect_token("<")
  var element = Element {
    name: input.eat_word(name_letters),
    attributes: Map(),
    children: [],
    words: "",
  }

  while input.skip_to_token() is not some('/' | '>') {
    key = input.eat_word(name_letters)
    input.expect_token("=\"")
    element.attributes[key] = input.eat_until('"')
    input.expect_token("\"")
  }

  if not input.eat("/>") {
    input.expect_token(">")
    loop {
      element.words.add(input.eat_until('<').trim())
      if input.eat("</{element.name}>") { break }
      child = read_element(edit input, edit named, time)
      if child.name is not "set" | "animate" | "animateTransform" {
        element.children.push(child)
      } else if time is some(now) and child.animated_value(now) is some(value) {
        element.attributes[child.text("attributeName")] = value
      }
    }
  }

  if element.attributes.get("id") is some(id) { named[id] = element }
  element
}

// What an animation gives its parent's attribute at `time`, or none if it isn't running then.
fn Element.animated_value(self, time: Int) -> Text? {
  for key, _ in @attributes {
    if key is not "attributeName" | "type" | "to" | "values" | "begin" | "dur" | "repeatDur" {
      panic("an animation's {key} is unknown")
    }
  }

  (gone, length) = (time - @tenths("begin"), @tenths("dur"))
  if not 0 <= gone < if @attributes.has("repeatDur") { @tenths("repeatDur") } else { length } {
    return none
  }

  if @name == "set" { return @text("to") }
  values = @text("values").split(';').list()
  if @text("attributeName") == "display" { return values[gone % length * values.size / length] }

  (step, rest) = (gone * (values.size - 1) / length, gone * (values.size - 1) % length)
  (from, to) = (numbers(values[step]), numbers(values[step + 1]))
  amounts =
    List.filled_by(from.size, at => "{from[at] + (to[at] - from[at]) * F64(rest) / F64(length)}")
  if @name == "animate" { amounts.join(" ") } else { "{@text("type")}({amounts.join(" ")})" }
}

fn Element.text(self, key: Str) -> Text { @attributes.get(key) else panic("a {@name} needs {key}") }

fn Element.tenths(self, key: Str) -> Int {
  seconds = @text(key).strip_suffix("s") else panic("{key} isn't in seconds")
  (10 * number(seconds)).round().to_int() else panic("a number is finite")
}

fn number(text: Str) -> F64 {
  value = text.to_float() else panic("{text} isn't a number")
  if not value.is_finite() { panic("{text} isn't finite") }
  value
}

fn Element.number(self, key: Str, absent: F64 = 0) -> F64 {
  if @attributes.get(key) is some(text) { number(text) } else { absent }
}

// What an element inherits from those around it.
data Pen {
  ids: Text = "",
  is_clipped: Bool = false,
  axes: Axes = Axes {},
  fill: Paint = Paint { color: "#000", alpha: 1 },
  stroke: Paint = Paint { color: "none", alpha: 0 },
  fill_opacity: F64 = 1,
  stroke_opacity: F64 = 1,
  opacity: F64 = 1,
  line_width: F64 = 1,
  dashes: List<F64> = [],
}

fn Page.draw(edit self, element: Element, outer: Pen, named: Map<Text, Element>) {
  if element.name is "defs" | "title" or element.attributes.get("display") == "none" { return }

  var pen = outer.inside(element, named)
  if element.attributes.get("clip-path") is some(address) {
    [gate] = referent(address, named).children else panic("a window has one shape")
    if pen.is_clipped or gate.name != "rect" { panic("a window is one plain rectangle") }
    corners = outline(gate).map(corner => pen.inside(gate, named).axes.place(corner))
    @windows.push(Window { top_left: corners[0], bottom_right: corners[2], marks: [] })
    pen.is_clipped = true
  }

  match element.name {
    "svg" | "g" => for child in element.children { @draw(child, pen, named) }
    "use" => {
      pen.axes = pen.axes.transformed("translate", [element.number("x"), element.number("y")])
      @draw(referent(element.attributes.get("href") else "", named), pen, named)
    }
    else => {
      edit marks = if pen.is_clipped { @windows[@windows.size - 1].marks } else { @marks }
      marks.push(pen.mark(element))
    }
  }
}

fn referent(address: Str, named: Map<Text, Element>) -> read Element {
  id = address.trim_prefix("url(").trim_suffix(")").trim_prefix("#")
  named.get(id) else panic("nothing defines {address}")
}

fn Pen.inside(self, element: Element, named: Map<Text, Element>) -> Pen {
  var pen = self
  for key, value in element.attributes {
    match key {
      "id" => pen.ids.add("/{unstamped(value)}")
      "fill" => pen.fill = paint(value, named)
      "stroke" => pen.stroke = paint(value, named)
      "fill-opacity" => pen.fill_opacity = number(value)
      "stroke-opacity" => pen.stroke_opacity = number(value)
      "opacity" => pen.opacity *= number(value)
      "stroke-width" => pen.line_width = number(value)
      "stroke-dasharray" => pen.dashes = numbers(value)
      "display" if value == "inline" => {}
      "pathLength" if value == "1" => {}
      "transform" => for step in value.trim_suffix(")").split(')') {
        (name, amounts) = step.cut('(')
        pen.axes = pen.axes.transformed(name.trim(), numbers(amounts else ""))
      }
      "style" if value.starts_with("background:") and not value.has(';') => {}
      "d" | "x" | "y" | "width" | "height" | "cx" | "cy" | "r" | "rx" | "ry" => {}
      "xmlns" | "viewBox" | "class" | "href" | "clip-path" | "filter" => {}
      "stroke-linecap" | "stroke-linejoin" => {}
      "font-family" | "font-size" | "font-style" | "letter-spacing" | "text-anchor" => {}
      else => panic("the attribute {key} is unknown")
    }
  }

  pen
}

fn paint(color: Str, named: Map<Text, Element>) -> Paint {
  if color == "none" { return Paint { color, alpha: 0 } }
  if color.starts_with("#") { return Paint { color, alpha: 1 } }
  server = referent(color, named)
  var alpha = 1.0
  for stop in server.children { alpha = min(alpha, stop.number("stop-opacity", 1)) }
  Paint { color: "url(#{unstamped(server.text("id"))})", alpha }
}

fn Pen.mark(self, element: Element) -> Mark {
  Mark {
    ids: @ids,
    shape: element.name,
    points: outline(element).map(point => @axes.place(point)),
    fill: Paint { ..@fill, alpha: @fill.alpha * @fill_opacity * @opacity },
    stroke: Paint { ..@stroke, alpha: @stroke.alpha * @stroke_opacity * @opacity },
    line_width: @line_width * @axes.right.x.hypot(@axes.right.y),
    words: element.words,
    drawn: @drawn(element),
  }
}

fn Pen.drawn(self, element: Element) -> F64 {
  if not element.attributes.has("pathLength") { return 1 }
  [dash, gap] = @dashes else return 1
  if gap <= 1 or element.text("d").count("M") > 1 { panic("a path has a second dash") }
  dash
}

// Where an element's origin is on the page, and where one of its units leads in each direction.
data Axes {
  origin: Spot = Spot { x: 0, y: 0 },
  right: Spot = Spot { x: 1, y: 0 },
  down: Spot = Spot { x: 0, y: 1 },
}

fn Axes.step(self, x: F64, y: F64) -> Spot {
  Spot { x: x * @right.x + y * @down.x, y: x * @right.y + y * @down.y }
}

fn Axes.place(self, point: Spot) -> Spot {
  step = @step(point.x, point.y)
  @origin.moved(step.x, step.y)
}

fn Axes.transformed(self, name: Str, amounts: [F64]) -> Axes {
  match (name, amounts) {
    ("translate", [x, y]) => Axes { ..self, origin: @place(Spot { x, y }) }
    ("scale", [both]) => Axes { ..self, right: @step(both, 0), down: @step(0, both) }
    ("scale", [x, y]) => Axes { ..self, right: @step(x, 0), down: @step(0, y) }
    ("skewX", [degrees]) => Axes { ..self, down: @step(degrees.to_radians().tan(), 1) }
    ("rotate", [degrees]) => {
      (sin, cos) = (degrees.to_radians().sin(), degrees.to_radians().cos())
      Axes { ..self, right: @step(cos, sin), down: @step(-sin, cos) }
    }
    else => panic("the transform {name} is unknown")
  }
}

fn outline(element: Element) -> List<Spot> {
  match element.name {
    "path" => path_points(element.attributes.get("d") else "")
    "text" => [Spot { x: element.number("x"), y: element.number("y") }]
    "rect" => {
      at = Spot { x: element.number("x"), y: element.number("y") }
      (width, height) = (element.number("width"), element.number("height"))
      [at, at.moved(width, 0), at.moved(width, height), at.moved(0, height)]
    }
    "circle" | "ellipse" => {
      at = Spot { x: element.number("cx"), y: element.number("cy") }
      radius = element.number("r")
      (rx, ry) = (element.number("rx", radius), element.number("ry", radius))
      [at.moved(-rx, 0), at.moved(0, -ry), at.moved(rx, 0), at.moved(0, ry)]
    }
    else => panic("the element {element.name} is unknown")
  }
}

const number_letters = ascii_set("0123456789.-, ")
const separators = ascii_set(", ")

// A minus sign needs no separator before it.
fn numbers(text: Str) -> List<F64> {
  text.replace("-", " -").split_in(separators).filter(word => word != "").map(word => number(word))
}

fn path_points(path: Str) -> List<Spot> {
  var input = scan.new(path), points = List<Spot>(), at = Spot { x: 0, y: 0 }
  var previous: Char = 'M'
  while input.next() is some(command) {
    // Every curve has four points, even if it carries on from the one before.
    if command == 'C' and previous == 'C' { points.push(at) }
    previous = command

    amounts = numbers(input.eat_while(number_letters))
    from = if command is 'a'..='z' { at } else { Spot { x: 0, y: 0 } }
    match (command.lower_ascii(), amounts) {
      ('m' | 'l' | 'q' | 'c', [_, _, ..]) => for pair in amounts.chunks(2) {
        points.push(from.moved(pair[0], pair[1]))
      }
      ('h', [x]) => points.push(Spot { x: from.x + x, y: at.y })
      ('v', [y]) => points.push(Spot { x: at.x, y: from.y + y })
      ('a', [_, _, _, _, _, x, y]) => points.push(from.moved(x, y))
      ('z', []) => {}
      else => panic("the path command {command} is unknown")
    }

    at = points[points.size - 1]
  }

  points
}

test "a shape is moved and painted by all that's around it" {
  page = view("""
    <svg width="90" height="80" viewBox="0 0 90 80">
    <defs><clipPath id="gate"><rect width="5" height="4"/></clipPath><path id="line" d="M1-2h3l-1,.5"/></defs>
    <g transform="translate(10 20) scale(2)" clip-path="url(#gate)" stroke="#fff" opacity=".5">
    <use href="#line" y="1" fill="none" stroke-opacity=".5"/>
    </g>
    <text x="3" y="4">A caption</text>
    </svg>
    """)
  line = Mark {
    ids: "/line",
    shape: "path",
    points: [Spot { x: 12, y: 18 }, Spot { x: 18, y: 18 }, Spot { x: 16, y: 19 }],
    fill: Paint { color: "none", alpha: 0 },
    stroke: Paint { color: "#fff", alpha: 0.25 },
    line_width: 2,
    words: "",
  }

  expect page.windows == [
    Window { top_left: Spot { x: 10, y: 20 }, bottom_right: Spot { x: 20, y: 28 }, marks: [line] },
  ]
  expect page.marks.map(mark => mark.words) == ["A caption"]
}

test "an animation changes its parent only while it runs" {
  source = """
    <svg viewBox="0 0 9 9">
    <g><set attributeName="display" to="none" begin="0s" dur="1s"/>
    <animate attributeName="stroke-dasharray" values="0 2;1 2" begin="1s" dur="0.4s"/>
    <animateTransform attributeName="transform" type="scale" values="1;5;3" begin="1s" dur="0.4s"/>
    <path d="M1,0h1" pathLength="1"/>
    </g>
    </svg>
    """
  times: [Int?; 6] = [none, 9, 10, 11, 13, 14]
  seen = times.map(time => view(source, time).marks.map(mark => (mark.points[0].x, mark.drawn)))
  expect "{seen}" == "[[(1, 1)], [], [(1, 0)], [(3, 0.25)], [(4, 0.75)], [(1, 1)]]"
}
