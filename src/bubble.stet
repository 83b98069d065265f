// A speech bubble, which has room for any 34 characters.
import markup
import unicode
import ./canal { Bank }
import ./cloth { ink, red }
import ./lettering { Label, Paragraph }
import ./motion { Point }
import ./view

// The width that a row of words may take.
const room = 276

// `baseline` is that of a single row, and `leading` is the distance from one row to the next.
table Print | font_size: Int | baseline: Int | leading: Int {
  large     | 25             | -90           | 28
  small     | 20             | -92           | 24
}

// How far a bubble reaches from its speaker's feet, with its outline and a little to spare.
pub const top = -144.0
pub const bottom = -54.0

// This one points at the speaker, whose feet are at the origin.
pub fn draw(words: Str) -> Html {
  """
    <path d='M104-140H360q22 0 22 22V-80q0 22-22 22H104q-22 0-22-22V-100L36-108L82-120q2-20 22-20Z'
      fill='#fff' stroke='{ink}' stroke-width='4'/>
    {speech(words)}
    """
}

// This one bears her name and points at her card, and its origin is the view's corner.
pub fn draw_by_card(words: Str, name: Str, bank: Bank) -> Html {
  // `tip` is the end of the outline's tail.
  (tip, outline): (Point, Literal) = match bank {
    :north => (
      Point { x: 110.0, y: -185.0 },
      "M104-168H114L110-185L138-168H360q22 0 22 22V-80q0 22-22 22H104q-22 0-22-22V-146q0-22 22-22Z",
    )
    :south => (
      Point { x: 110.0, y: -41.0 },
      "M104-168H360q22 0 22 22V-80q0 22-22 22H138L110-41L114-58H104q-22 0-22-22V-146q0-22 22-22Z",
    )
  }

  spot = view.spot_by_card(bank)
  place = Point { x: spot.x - tip.x, y: spot.y - tip.y }
  speaker = Label {
    class: "speaker",
    x: 232,
    y: -143,
    room,
    font_size: 20,
    alignment: :center,
    fill: red,
  }

  """
    <g transform='translate({place.text()})'>
    <path d='{outline}' fill='#fff' stroke='{ink}' stroke-width='4'/>
    {speaker.set(lettering.name(name))}
    {speech(words)}</g>
    """
}

fn speech(words: Str) -> Html {
  (print, rows) = typeset(words)
  paragraph = Paragraph {
    class: "speech",
    x: 232,
    y: print.baseline,
    room,
    font_size: print.font_size,
    leading: print.leading,
  }

  paragraph.set(lettering.own_words(words), rows)
}

// A row keeps the space that it was broken at, so the rows add up to the words.
fn typeset(words: Str) -> (Print, List<Str>) {
  claim result.1.join("") == words

  rows = split_in_two(words)
  if rows.all(row => lettering.width(row) <= capacity(:large)) { return (:large, rows) }
  (:small, split_in_three(words))
}

// How much a row holds without being squeezed, in hundredths of an em.
fn capacity(print: Print) -> Int { room * 100 / print.font_size }

// A place between two characters, or at either end. `width` is that of all the words before it.
data Gap { at: Size = 0, width: Int = 0, is_in_word: Bool = false }

fn gaps(words: Str) -> List<Gap> {
  var gaps: List<Gap> = [Gap {}]
  for character in unicode.graphemes(words) {
    last = gaps[gaps.size - 1]
    at = last.at + character.size
    width = last.width + lettering.width(character)
    gaps.push(Gap { at, width, is_in_word: character != " " and at < words.size })
  }

  gaps
}

// Breaks a long question or part at the space that's nearest its middle.
fn split_in_two(words: Str) -> List<Str> {
  if unicode.grapheme_count(words) <= 18 { return [words] }

  spaces = gaps(words).filter(gap => not gap.is_in_word and 0 < gap.at < words.size)
  middle = spaces.min_by(gap => (2 * (gap.at - 1) - words.size).abs()) else return [words]
  [words[..middle.at], words[middle.at..]]
}

// Tries every way. The best squeezes least, then breaks the fewest words, then has the fewest rows,
// and then is the narrowest.
fn split_in_three(words: Str) -> List<Str> {
  places = gaps(words)
  var ways = List<(Gap, Gap)>()
  for at, first in places {
    for second in places[at..] { ways.push((first, second)) }
  }

  whole = places[places.size - 1].width
  (first, second) = ways.min_by(((first, second)) => {
    widths = [first.width, second.width - first.width, whole - second.width]
    widest = max(widths[0], max(widths[1], widths[2]))
    broken_words = Int(first.is_in_word) + Int(second.is_in_word)
    (max(widest, capacity(:small)), broken_words, widths.count(width => width > 0), widest)
  }) else panic("even no words have a gap")

  [words[..first.at], words[first.at..second.at], words[second.at..]].filter(row => row != "")
}
