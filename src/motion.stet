// Looping SVG animation. A track has a value for each frame, or for each sample, evenly spaced, so
// tracks that are made from the same frames keep time with each other.
//
// Html refuses data in an animation's attributes, so this module writes those elements as text.
// That's safe as long as it only takes numbers and literals.
import markup

// Rounds to a tenth of a pixel, which keeps the file small.
pub fn tenths(x: F64) -> F64 { (x * 10.0).round() / 10.0 + 0.0 }

// Widens the element that it's in from nothing, once, when the picture opens.
pub fn unroll(width: Int, seconds: F64) -> Html {
  markup.any_html("<animate attributeName='width' from='0' to='{width}' dur='{tenths(seconds)}s'/>")
}
