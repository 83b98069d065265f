// Reads a picture back as someone watching it would: what can be seen in each frame, and where.
// It knows only SVG, and uses none of the code that draws.

pub data Place { x: F64 = 0.0, y: F64 = 0.0 }

pub fn Place.toward(self, other: Place, part: F64) -> Place {
  Place { x: @x + (other.x - @x) * part, y: @y + (other.y - @y) * part }
}

pub data Area { left: F64, top: F64, right: F64, bottom: F64 }

pub fn Area.holds(self, other: Area) -> Bool {
  @left <= other.left and other.right <= @right and @top <= other.top and other.bottom <= @bottom
}

// The ways in which it's clear of another area. There are none if they overlap.
pub fn Area.ways_clear_of(self, other: Area) -> List<Str> {
  ways = [
    ("left", @right <= other.left),
    ("right", other.right <= @left),
    ("above", @bottom <= other.top),
    ("below", other.bottom <= @top),
  ]

  ways.filter_map(((way, is_clear)) => if is_clear { way } else { none })
}

pub data Shape {
  tag: Text,
  attributes: Map<Text, Text>,
  text: Text,
  names: List<Text>,     // the ids and classes of the shape, and of every group that it's in
  is_shown: List<Bool>,  // in each frame
  origins: List<Place>,  // in each frame, leaving out any turning or scaling
}

pub fn Shape.attribute(self, name: Str) -> Text { @attributes.get(name) else "" }

pub fn Shape.number(self, name: Str) -> F64 { number(@attributes.get(name) else "0") }

pub fn Shape.is_in(self, name: Str) -> Bool { @names.any(each => each == name) }

// Whether a rectangle has a place inside it or on its edge, in a frame.
pub fn Shape.covers(self, place: Place, frame: Int) -> Bool {
  left = @origins[frame].x + @number("x")
  top = @origins[frame].y + @number("y")
  left <= place.x <= left + @number("width") and top <= place.y <= top + @number("height")
}

// Places along a path, from its origin. A curve has eight.
pub fn Shape.outline(self) -> List<Place> {
  var spaced = ""
  for character in @attribute("d").chars {
    is_letter = character is 'a'..='z' | 'A'..='Z'
    spaced.add(
      if is_letter { ";{character} " } else if character == '-' { " -" } else { "{character}" }
    )
  }

  var places = List<Place>(), bend = Place {}
  for step in spaced[1..].split(';') {
    pen = places.last() else Place {}
    (command, numbers) = (step[..1], step[1..].words().map(number))
    from = if command == command.lower_ascii() { pen } else { Place {} }
    pairs = List.filled_by(numbers.size / 2, at => {
      Place { x: from.x + numbers[2 * at], y: from.y + numbers[2 * at + 1] }
    })

    match command.upper_ascii()[..] {
      "M" | "L" => places.extend(pairs)
      "H" => places.push(Place { ..pen, x: from.x + numbers[0] })
      "V" => places.push(Place { ..pen, y: from.y + numbers[0] })
      "Q" | "T" => {
        bend = if pairs.size == 2 { pairs[0] } else { bend.toward(pen, 2.0) }
        for eighth in 1..=8 {
          part = F64(eighth) / 8.0
          places.push(pen.toward(bend, part).toward(bend.toward(pairs[pairs.size - 1], part), part))
        }
      }
      "Z" => {}
      else => panic("{command} isn't known")
    }
  }

  places
}

// The area that a path or a rectangle takes up in a frame, with its stroke.
pub fn Shape.area(self, frame: Int) -> Area {
  places = if @tag == "path" {
    @outline()
  } else {
    corner = Place { x: @number("x"), y: @number("y") }
    [corner, Place { x: corner.x + @number("width"), y: corner.y + @number("height") }]
  }

  (origin, edge) = (@origins[frame], @number("stroke-width") / 2.0)
  xs = places.map(place => origin.x + place.x).sorted_by(x => x)
  ys = places.map(place => origin.y + place.y).sorted_by(y => y)
  Area {
    left: xs[0] - edge,
    top: ys[0] - edge,
    right: xs[xs.size - 1] + edge,
    bottom: ys[ys.size - 1] + edge,
  }
}

// The shapes with this tag, in the group or of the class that has this name.
pub fn find(shapes: [Shape], name: Str, tag: Str) -> List<Shape> {
  shapes.filter(shape => shape.tag == tag and shape.is_in(name))
}

pub fn only(shapes: [Shape]) -> Shape {
  [shape] = shapes else panic("there are {shapes.size} such shapes, and not one")
  shape
}

// What can be read in these shapes during a frame.
pub fn texts(shapes: [Shape], frame: Int) -> List<Text> {
  shapes.filter_map(shape => if shape.is_shown[frame] { shape.text } else { none })
}

// Which of these classes can be seen among some shapes during a frame.
pub fn classes_shown(shapes: [Shape], classes: [Str], frame: Int) -> List<Str> {
  classes.filter(class => shapes.any(shape => shape.is_shown[frame] and shape.is_in(class)))
}

// Every element of a picture, each after those that it holds. They're seen at the start of each
// frame, or else up to four quarters of the way through it.
pub fn read(svg: Str, frames: Size, quarter: Int = 0) -> List<Shape> {
  var shapes = List<Shape>()
  var open: List<Shape> = [
    Shape {
      tag: "",
      attributes: Map(),
      text: "",
      names: [],
      is_shown: List.filled(frames, true),
      origins: List.filled(frames, Place {}),
    },
  ]

  for piece in svg.trim().split('<') {
    (source, some(text)) = piece.cut('>') else continue
    if not source.starts_with("/") { open.push(open[open.size - 1].child(source)) }
    if source.starts_with("/") or source.ends_with("/") {
      shape = open.pop() else panic("a tag closes nothing")
      open[open.size - 1].take_in(shape, quarter)
      shapes.push(shape)
    }

    open[open.size - 1].text.add(unescaped(text))
  }

  shapes
}

fn unescaped(source: Str) -> Text {
  var text: Text = source
  for (entity, character) in [
    ("&#39;", "'"),
    ("&quot;", "\""),
    ("&lt;", "<"),
    ("&gt;", ">"),
    ("&amp;", "&"),
  ] {
    text = text.replace(entity, character)
  }

  text
}

fn Shape.child(self, source: Str) -> Shape {
  pieces = source.trim_suffix("/").split('\'').list()
  var attributes = Map<Text, Text>()
  for at in 1..pieces.size by 2 {
    name = pieces[at - 1].words().last() else panic("a value has no name")
    attributes[name.trim_suffix("=")] = pieces[at]
  }

  var names = copy @names, origins = copy @origins
  names.extend(["id", "class"].filter_map(key => attributes.get(key)).map(name => copy name))
  shift = translation(attributes.get("transform") else "")
  for edit origin in origins {
    origin = Place { x: origin.x + shift.x, y: origin.y + shift.y }
  }

  tag = pieces[0].words().first() else panic("an element has no tag")
  Shape { tag, attributes, text: "", names, is_shown: @is_shown, origins }
}

// An animation comes first in its group, so it has been taken in before the rest is read.
fn Shape.take_in(edit self, child: Shape, quarter: Int) {
  if child.tag == "tspan" { @text.add(child.text) }

  animated = child.attribute("attributeName")
  track = child.attribute("values")
  values = track.split(';').list()
  if animated == "display" and values.size > 1 {
    expect values.size == @is_shown.size
    for frame, value in values { @is_shown[frame] = @is_shown[frame] and value == "inline" }
  } else if animated == "transform" and child.attribute("type") == "translate" {
    expect values.size == 4 * @origins.size + 1
    still = translation(@attribute("transform"))
    for frame in 0..@origins.size {
      (origin, shift) = (@origins[frame], place(values[4 * frame + quarter]))
      @origins[frame] = Place { x: origin.x - still.x + shift.x, y: origin.y - still.y + shift.y }
    }
  }
}

fn translation(transform: Str) -> Place {
  pair = transform.strip_prefix("translate(") else return Place {}
  place(pair.cut(')').0)
}

pub fn place(pair: Str) -> Place {
  (x, some(y)) = pair.cut(' ') else panic("{pair} isn't two numbers")
  Place { x: number(x), y: number(y) }
}

pub fn number(text: Str) -> F64 { text.to_float() else panic("{text} isn't a number") }

test "a shape moves, shows and hides with the groups that it's in" {
  svg = """
    <g id='boat' transform='translate(10 20)'><g transform='translate(1 1)'>
    <animateTransform attributeName='transform' type='translate' values='1 1;;;;3 4;;;;9 9'/>
    <g display='none'><animate attributeName='display' values='none;inline'/>
    <text class='name'><tspan>Ama&#39;s </tspan><tspan>boat</tspan></text></g></g></g>
    """

  names = find(read(svg, 2), "boat", "text")
  expect texts(names, 0) == [] and texts(names, 1) == ["Ama's boat"]
  expect only(names).origins == [Place { x: 11.0, y: 21.0 }, Place { x: 13.0, y: 24.0 }]
  expect only(find(read(svg, 2, quarter: 4), "boat", "text")).origins
    == [Place { x: 13.0, y: 24.0 }, Place { x: 19.0, y: 29.0 }]
}

test "a path takes up the area of its lines, its curves and its stroke" {
  svg = "<path transform='translate(100 0)' d='M0 0H10q10-8 20 0T50 0V1L-5 2Z' stroke-width='2'/>"
  expect only(read(svg, 1)).area(0) == Area { left: 94.0, top: -5.0, right: 151.0, bottom: 5.0 }
}
