// Reads a picture back as someone watching it would: what can be seen in each frame, and where.
// It knows only SVG, and uses none of the code that draws.

pub data Place { x: F64 = 0.0, y: F64 = 0.0 }

pub data Shape {
  tag: Text,
  attributes: Map<Text, Text>,
  text: Text,
  names: List<Text>,     // the ids and classes of the shape, and of every group that it's in
  is_shown: List<Bool>,  // in each frame
  origins: List<Place>,  // at the start of each frame, leaving out any turning or scaling
}

pub fn Shape.attribute(self, name: Str) -> Text { @attributes.get(name) else "" }

pub fn Shape.number(self, name: Str) -> F64 { number(@attributes.get(name) else "0") }

pub fn Shape.is_in(self, name: Str) -> Bool { @names.any(each => each == name) }

// Whether a rectangle has a place inside it or on its edge, at the start of a frame.
pub fn Shape.covers(self, place: Place, frame: Int) -> Bool {
  left = @origins[frame].x + @number("x")
  top = @origins[frame].y + @number("y")
  left <= place.x <= left + @number("width") and top <= place.y <= top + @number("height")
}

// The shapes with this tag, in the group or of the class that has this name.
pub fn find(shapes: [Shape], name: Str, tag: Str) -> List<Shape> {
  shapes.filter(shape => shape.tag == tag and shape.is_in(name))
}

pub fn only(shapes: [Shape]) -> Shape {
  [shape] = shapes else panic("there are {shapes.size} such shapes, and not one")
  shape
}

// What can be read in these shapes during a frame.
pub fn texts(shapes: [Shape], frame: Int) -> List<Text> {
  shapes.filter_map(shape => if shape.is_shown[frame] { shape.text } else { none })
}

// Every element of a picture, each after those that it holds.
pub fn read(svg: Str, frames: Size) -> List<Shape> {
  var shapes = List<Shape>()
  var open: List<Shape> = [
    Shape {
      tag: "",
      attributes: Map(),
      text: "",
      names: [],
      is_shown: List.filled(frames, true),
      origins: List.filled(frames, Place {}),
    },
  ]

  for piece in svg.trim().split('<') {
    (source, some(text)) = piece.cut('>') else continue
    if not source.starts_with("/") { open.push(open[open.size - 1].child(source)) }
    if source.starts_with("/") or source.ends_with("/") {
      shape = open.pop() else panic("a tag closes nothing")
      open[open.size - 1].take_in(shape)
      shapes.push(shape)
    }

    open[open.size - 1].text.add(unescaped(text))
  }

  shapes
}

fn unescaped(source: Str) -> Text {
  var text: Text = source
  for (entity, character) in [
    ("&#39;", "'"),
    ("&quot;", "\""),
    ("&lt;", "<"),
    ("&gt;", ">"),
    ("&amp;", "&"),
  ] {
    text = text.replace(entity, character)
  }

  text
}

fn Shape.child(self, source: Str) -> Shape {
  pieces = source.trim_suffix("/").split('\'').list()
  var attributes = Map<Text, Text>()
  for at in 1..pieces.size by 2 {
    name = pieces[at - 1].words().last() else panic("a value has no name")
    attributes[name.trim_suffix("=")] = pieces[at]
  }

  var names = copy @names, origins = copy @origins
  names.extend(["id", "class"].filter_map(key => attributes.get(key)).map(name => copy name))
  shift = translation(attributes.get("transform") else "")
  for edit origin in origins {
    origin = Place { x: origin.x + shift.x, y: origin.y + shift.y }
  }

  tag = pieces[0].words().first() else panic("an element has no tag")
  Shape { tag, attributes, text: "", names, is_shown: @is_shown, origins }
}

// An animation comes first in its group, so it has been taken in before the rest is read.
fn Shape.take_in(edit self, child: Shape) {
  if child.tag == "tspan" { @text.add(child.text) }

  animated = child.attribute("attributeName")
  track = child.attribute("values")
  values = track.split(';').list()
  if animated == "display" and values.size > 1 {
    expect values.size == @is_shown.size
    for frame, value in values { @is_shown[frame] = @is_shown[frame] and value == "inline" }
  } else if animated == "transform" and child.attribute("type") == "translate" {
    expect values.size == 4 * @origins.size + 1
    still = translation(@attribute("transform"))
    for frame in 0..@origins.size {
      (origin, shift) = (@origins[frame], place(values[4 * frame]))
      @origins[frame] = Place { x: origin.x - still.x + shift.x, y: origin.y - still.y + shift.y }
    }
  }
}

fn translation(transform: Str) -> Place {
  pair = transform.strip_prefix("translate(") else return Place {}
  place(pair.cut(')').0)
}

pub fn place(pair: Str) -> Place {
  (x, some(y)) = pair.cut(' ') else panic("{pair} isn't two numbers")
  Place { x: number(x), y: number(y) }
}

pub fn number(text: Str) -> F64 { text.to_float() else panic("{text} isn't a number") }

test "a shape moves, shows and hides with the groups that it's in" {
  svg = """
    <g id='boat' transform='translate(10 20)'><g transform='translate(1 1)'>
    <animateTransform attributeName='transform' type='translate' values='1 1;;;;3 4;;;;9 9'/>
    <g display='none'><animate attributeName='display' values='none;inline'/>
    <text class='name'><tspan>Ama&#39;s </tspan><tspan>boat</tspan></text></g></g></g>
    """

  names = find(read(svg, 2), "boat", "text")
  expect texts(names, 0) == [] and texts(names, 1) == ["Ama's boat"]
  expect only(names).origins == [Place { x: 11.0, y: 21.0 }, Place { x: 13.0, y: 24.0 }]
}
