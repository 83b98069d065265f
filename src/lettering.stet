// Sets any words that may come from a guest, and keeps them within their place in the picture. The
// viewer chooses the font, so widths are only estimated, after Georgia, which is the widest of
// those that the poster asks for.
import markup
import unicode

// Words to be set, with their element's `direction` and `xml:space`. There are three kinds.
pub type Words { text: Text, direction: Literal?, spacing: Literal? }

// A name runs left to right in any script, and has no spaces of its own to keep.
pub fn name(text: Str) -> Words { Words { text, direction: none, spacing: none } }

// A part, a gist or a habit runs the way of its first letter, and keeps its spaces.
pub fn own_words(text: Str) -> Words {
  Words { text, direction: direction(text), spacing: spacing(text) }
}

// The program's sentence runs left to right, even if it begins with an Arabic name.
pub fn sentence(text: Str) -> Words { Words { text, direction: none, spacing: spacing(text) } }

pub table Weight | percent: Int {
  bold           | 100
  normal         | 88
}

// Which part of the words stands at a label's `x`.
pub type Alignment = left | center

// A place for one row of words. Those of any kind are squeezed if they might be wider than its
// `room`.
pub data Label {
  class: Literal? = none,
  x: Int? = none,
  y: Int,
  room: Int,
  font_size: Int,
  weight: Weight = :bold,
  alignment: Alignment = :left,
  is_inherited: Bool = false,  // its group sets that size, weight and alignment
  font_style: Literal? = none,
  fill: Str? = none,
}

// An attribute that's none is left out, though in first place it would leave its space behind. Bold
// needs no attribute, since it's the poster's own weight.
pub fn Label.set(self, words: Words) -> Html {
  Fit { length, adjust } = fit(words.text, @font_size, @weight, @room)
  size: Int? = if @is_inherited { none } else { @font_size }
  weight: Literal? = if @is_inherited or @weight is :bold { none } else { "normal" }
  anchor: Literal? = if @is_inherited { none } else { @alignment.anchor_for(words) }
  "<text y='{@y}' x='{@x}' class='{@class}' font-size='{size}' font-style='{@font_style}' font-weight='{weight}' text-anchor='{anchor}' fill='{@fill}' direction='{words.direction}' textLength='{length}' lengthAdjust='{adjust}' xml:space='{words.spacing}'>{words.text}</text>"
}

// Words that run from the right have their end on the left.
fn Alignment.anchor_for(self, words: Words) -> Literal? {
  match self {
    :left => if words.direction is none { none } else { "end" }
    :center => "middle"
  }
}

// A place for several rows in bold, which are `leading` apart and centered on `x` and `y`.
pub data Paragraph { class: Literal, x: Int, y: Int, room: Int, font_size: Int, leading: Int }

// `rows` add up to the words. Each is squeezed by itself, but they all run the way of the whole.
pub fn Paragraph.set(self, words: Words, rows: [Str]) -> Html {
  var spans = List<Html>()
  for at, row in rows {
    y = @y + @leading * (2 * at + 1 - rows.size) / 2
    Fit { length, adjust } = fit(row, @font_size, :bold, @room)
    spans.push(
      "<tspan x='{@x}' y='{y}' textLength='{length}' lengthAdjust='{adjust}'>{row}</tspan>"
    )
  }

  "<text class='{@class}' font-size='{@font_size}' text-anchor='middle' direction='{words.direction}' xml:space='{words.spacing}'>{spans}</text>"
}

// An element's `textLength` and `lengthAdjust`. Both are none if the words fit as they are.
data Fit { length: Int? = none, adjust: Literal? = none }

fn fit(words: Str, font_size: Int, weight: Weight, room: Int) -> Fit {
  if fine_width(words, weight) * font_size <= room * 100 * 100 { return Fit {} }
  Fit { length: room, adjust: "spacingAndGlyphs" }
}

// In hundredths of an em, in bold.
pub fn width(words: Str) -> Int { fine_width(words, :bold) / 100 }

const emoji_width = 130

// In ten-thousandths of an em. An emoji is a picture, so a lighter weight doesn't narrow it. One
// that's made of several, such as a flag, has room for each, as some fonts draw them apart.
fn fine_width(words: Str, weight: Weight) -> Int {
  unicode.graphemes(words).list().sum(character => {
    as_text = unicode.nfd(character).char_list().sum(hundredths_of_an_em) * weight.percent
    if can_be_emoji(character) { max(as_text, emoji_width * 100) } else { as_text }
  })
}

// The first and last code point of each range.
const emoji_ranges: List<Int> = unicode.property_ranges("Emoji") else panic("it's a property")

// Unicode lists the digits, # and * too, but they're plain without an emoji's selector or a keycap.
fn can_be_emoji(character: Str) -> Bool {
  code = Int(character.char_list()[0])
  (code > 127 or character.contains("\u{fe0f}") or character.contains("\u{20e3}"))
    and emoji_ranges.chunks(2).any(range => range[0] <= code <= range[1])
}

fn hundredths_of_an_em(character: Char) -> Int {
  match character {
    ' ' | 'f' | 'i' | 'j' | 'l' | 't' | '.' | ',' | '\'' | '!' | ':' | ';' => 36
    'm' | 'w' | 'M' | 'W' | '@' | '%' => 105
    'a'..='z' | '0'..='9' => 62
    '!'..='~' => 80
    else => match unicode.char_width(character) {
      0 => 0
      2 => 130
      else => if unicode.is_letter(character) and not unicode.is_upper(character) {
        78
      } else {
        105
      }
    }
  }
}

// A text element's `xml:space`, without which a viewer would close up extra spaces.
fn spacing(words: Str) -> Literal? {
  if words.starts_with(" ") or words.contains("  ") { "preserve" } else { none }
}

// A text element's `direction`, which goes by the first letter. It's none for left to right.
fn direction(words: Str) -> Literal? {
  letter = try words.char_list().first_where(unicode.is_letter)

  // Unicode keeps these ranges for the scripts that are written from the right.
  match Int(letter) {
    0x590..=0x8ff | 0xfb1d..=0xfdff | 0xfe70..=0xfeff => "rtl"
    0x10800..=0x10fff | 0x1e800..=0x1efff => "rtl"
    else => none
  }
}
