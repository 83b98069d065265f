// Looping SVG animation. A track has a value for each frame, or for each sample, evenly spaced, so
// tracks that are made from the same frames keep time with each other.
//
// Html refuses data in an animation's attributes, so this module writes those elements as text.
// That's safe as long as it only takes numbers and literals.
import markup

// Rounds to a tenth of a pixel, which keeps the file small.
pub fn tenths(x: F64) -> F64 { (x * 10.0).round() / 10.0 + 0.0 }

// Widens the element that it's in from nothing, once, when the picture opens.
pub fn unroll(width: Int, seconds: F64) -> Html {
  markup.any_html("<animate attributeName='width' from='0' to='{width}' dur='{tenths(seconds)}s'/>")
}

pub data Point { x: F64, y: F64 }

pub fn Point.text(self) -> Text { "{tenths(@x)} {tenths(@y)}" }

const seconds_per_frame = 1.7

// A smooth track has this many samples in each frame, and one more to end on.
pub const samples_per_frame = 4

fn loop_of(frames: Int) -> Text {
  "dur='{tenths(F64(frames) * seconds_per_frame)}s' repeatCount='indefinite'"
}

fn smooth(samples: [Text]) -> Text {
  require samples.size % samples_per_frame == 1

  "values='{samples.join(";")}' {loop_of(samples.size / samples_per_frame)}"
}

// Each of these starts out in its first position, for viewers that don't animate.
fn transformed(kind: Literal, first: Str, timing: Str, content: Html) -> Html {
  animation =
    markup.any_html("<animateTransform attributeName='transform' type='{kind}' {timing}/>")
  "<g transform='{kind}({first})'>{animation}{content}</g>"
}

pub fn moving(samples: [Point], content: Html) -> Html {
  values = samples.map(point => point.text())
  transformed("translate", values[0], smooth(values), content)
}

pub fn turning(sampled_degrees: [F64], content: Html) -> Html {
  values = sampled_degrees.map(degrees => "{tenths(degrees)}")
  transformed("rotate", values[0], smooth(values), content)
}

// Slides the pattern that it's in along its own x axis, by one tile in each period.
pub fn flowing(tile_width: Int, pixels_per_frame: F64) -> Html {
  period = tenths(F64(tile_width) / pixels_per_frame * seconds_per_frame)
  markup.any_html("""
    <animateTransform attributeName='patternTransform' type='translate' from='0 0'
      to='{tile_width} 0' additive='sum' dur='{period}s' repeatCount='indefinite'/>
    """)
}

fn stepped(frames: [Text]) -> Text {
  "values='{frames.join(";")}' calcMode='discrete' {loop_of(frames.size)}"
}

// Turns the content at once, at the start of each frame.
pub fn tilting(degrees_by_frame: [F64], content: Html) -> Html {
  values = degrees_by_frame.map(degrees => "{tenths(degrees)}")
  transformed("rotate", values[0], stepped(values), content)
}

// Shows the content during the frames that are marked.
pub fn showing(is_shown: [Bool], content: Html) -> Html {
  if not is_shown.has(true) { return "" }

  values: List<Text> = is_shown.map(shown => if shown { "inline" } else { "none" })
  animation = markup.any_html("<animate attributeName='display' {stepped(values)}/>")
  at_first: Literal = if is_shown[0] { "inline" } else { "none" }
  "<g display='{at_first}'>{animation}{content}</g>"
}

pub data Curve { from: Point, toward: Point, to: Point }

// A path that changes shape, and takes its stroke from the group that it's in.
pub fn bending(samples: [Curve]) -> Html {
  values = samples.map(curve => "M{curve.from.text()}Q{curve.toward.text()} {curve.to.text()}")
  animation = markup.any_html("<animate attributeName='d' {smooth(values)}/>")
  "<path d='{values[0]}'>{animation}</path>"
}

// Shows one drawing at a time: in each frame, the drawing of that frame's value.
pub fn switching<T: Equal + Copy>(by_frame: [T], draw: fn(T) -> Html) -> Html {
  var distinct = List<T>()
  for value in by_frame { distinct.push_unique(value) }
  Html.join(distinct.map(value => showing(by_frame.map(each => each == value), draw(value))))
}

// Has the content appear at half its size at one sample, and reach its full size at a later one.
// It stays until the loop begins again. `samples` is the size of a smooth track.
pub fn spreading(appears: Int, full: Int, samples: Int, content: Html) -> Html {
  require 0 < appears < full < samples

  start = (F64(appears) / F64(samples - 1)).to_fixed(5)
  end = (F64(full) / F64(samples - 1)).to_fixed(5)
  length = loop_of(samples / samples_per_frame)
  timing = "values='0;0;.5;1;1' keyTimes='0;{start};{start};{end};1' {length}"
  transformed("scale", "0", timing, content)
}
