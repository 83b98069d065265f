// Keeps a guest's words within their place in the picture. The viewer chooses the font, so widths
// are only estimated, after Georgia, which is the widest of those that the poster asks for.
import unicode

pub table Weight | percent: Int {
  bold           | 100
  normal         | 88
}

// A text element's `textLength` and `lengthAdjust`. Both are none if the words fit as they are.
pub data Fit { length: Int? = none, adjust: Literal? = none }

pub fn fit(words: Str, font_size: Int, weight: Weight, room: Int) -> Fit {
  if fine_width(words, weight) * font_size <= room * 100 * 100 { return Fit {} }
  Fit { length: room, adjust: "spacingAndGlyphs" }
}

// In hundredths of an em, in bold.
pub fn width(words: Str) -> Int { fine_width(words, :bold) / 100 }

const emoji_width = 130

// In ten-thousandths of an em. An emoji is a picture, so a lighter weight doesn't narrow it. One
// that's made of several, such as a flag, has room for each, as some fonts draw them apart.
fn fine_width(words: Str, weight: Weight) -> Int {
  unicode.graphemes(words).list().sum(character => {
    as_text = unicode.nfd(character).char_list().sum(hundredths_of_an_em) * weight.percent
    if can_be_emoji(character) { max(as_text, emoji_width * 100) } else { as_text }
  })
}

// The first and last code point of each range.
const emoji_ranges: List<Int> = unicode.property_ranges("Emoji") else panic("it's a property")

// Unicode lists the digits, # and * too, but they're plain without an emoji's selector or a keycap.
fn can_be_emoji(character: Str) -> Bool {
  code = Int(character.char_list()[0])
  (code > 127 or character.contains("\u{fe0f}") or character.contains("\u{20e3}"))
    and emoji_ranges.chunks(2).any(range => range[0] <= code <= range[1])
}

fn hundredths_of_an_em(character: Char) -> Int {
  match character {
    ' ' | 'f' | 'i' | 'j' | 'l' | 't' | '.' | ',' | '\'' | '!' | ':' | ';' => 36
    'm' | 'w' | 'M' | 'W' | '@' | '%' => 105
    'a'..='z' | '0'..='9' => 62
    '!'..='~' => 80
    else => match unicode.char_width(character) {
      0 => 0
      2 => 130
      else => if unicode.is_letter(character) and not unicode.is_upper(character) {
        78
      } else {
        105
      }
    }
  }
}

// A text element's `xml:space`, without which a viewer would close up extra spaces.
pub fn spacing(words: Str) -> Literal? {
  if words.starts_with(" ") or words.contains("  ") { "preserve" } else { none }
}

// A text element's `direction`, which goes by the first letter. It's none for left to right.
pub fn direction(words: Str) -> Literal? {
  letter = try words.char_list().first_where(unicode.is_letter)

  // Unicode keeps these ranges for the scripts that are written from the right.
  match Int(letter) {
    0x590..=0x8ff | 0xfb1d..=0xfdff | 0xfe70..=0xfeff => "rtl"
    0x10800..=0x10fff | 0x1e800..=0x1efff => "rtl"
    else => none
  }
}
