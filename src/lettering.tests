// Most of these draw a guest's words wherever the picture has them, and read them back.
import ./bout
import ./canal { Canal }
import ./leaderboard
import ./lineup { Lineup }
import ./manners { Pair }
import ./poster
import ./replay
import ./small_talk { Answer }
import ./storyboard
import ./tactics { Rule }
import ./tournament { Standing, Tournament }
import ./viewer { Shape }

test "words are squeezed by their width, and not by their bytes or their accents" {
  expect fit(
    each("Philomena", "Adébísí", "i".repeat(12), "o\u{323}\u{300}".repeat(9)),
    20,
    :bold,
    114,
  ) == Fit {}
  expect fit(each("Oluwafunmike", "WWWWWW", "力".repeat(6)), 20, :bold, 114).length == 114
}

expect ["waits a bit", "waits  a bit", " waits"].map(words => spacing(words))
  == [none, "preserve", "preserve"]

// The picture of a match between two guests, and of the standings. North asks a question, and south
// answers it with `said` for the gist and for every part.
fn shapes_about(north: Str, south: Str, habit: Str, said: Str) -> List<Shape> {
  var lineup = Lineup()
  lineup.enter(north, habit)
  lineup.add_rule(Rule { wish: :ask(:mother) })
  lineup.enter(south, habit)
  lineup.add_answer(:mother, Answer { gist: said, parts: [said, said, said, said] })

  entrants = lineup.entrants()
  played = bout.play(Canal.from_seed(388), Pair { north: entrants[8], south: entrants[9] })
  rows = entrants.map(contestant => Standing { place: 10, contestant, verdicts: [] })
  picture: Html = "{replay.draw(played, entrants)}{leaderboard.draw(rows)}"
  viewer.read(picture.xml(), storyboard.frames(played).size)
}

fn texts_about(north: Str, south: Str, habit: Str, said: Str = "Well.") -> List<Shape> {
  shapes_about(north, south, habit, said).filter(shape => shape.tag == "text")
}

test "the longest names and habits are squeezed into the dock, the card, the row and the caption" {
  (north, south, habit) = ("W".repeat(12), "M".repeat(12), "W".repeat(34))
  texts = texts_about(north, south, habit)
  (words, lengths) = each(
    (north, "114 122"),
    ("10. {south}", "227"),
    (habit, "275 275"),
    ("{north} asks after {south}'s mother.", "1100"),
  )

  shown = texts.filter(shape => shape.text == words)
  expect shown.map(shape => shape.attribute("textLength")).join(" ") == lengths
  expect shown.all(shape => shape.attribute("lengthAdjust") == "spacingAndGlyphs")
}

test "a name and a habit are shown as written, whatever markup they look like" {
  (name, habit) = ("</text>&'\"", "thinks  <twice> &amp; rests")
  texts = texts_about(name, "Adébísí", habit)
  expect texts.count(shape => shape.text == name) == 2
  expect texts.count(shape => shape.text == "10. Adébísí") == 1
  expect texts.count(shape => shape.text == habit and shape.attribute("xml:space") == "preserve")
    == 2
}

test "a gist and four parts are shown as written, whatever markup they look like" {
  said = "She is  </tspan>&amp; 'so'  \"on\""
  shown = texts_about("Ama", "Efua", "pulls", said).filter(shape => shape.text == said)
  expect shown.map(shape => shape.attribute("class"))
    == ["speech", "speech", "speech", "speech", "talk"]
  expect shown.all(shape => shape.attribute("xml:space") == "preserve")
}

test "the widest gist is squeezed into the caption" {
  texts = texts_about("Ama", "Efua", "pulls", "W".repeat(34))
  caption = viewer.only(texts.filter(shape => shape.is_in("talk") and shape.text.starts_with("WW")))
  expect caption.attribute("textLength") == "1100"
}

test "nothing about the eight needs squeezing" (seed: Int) {
  expect not poster.svg(Tournament.play(Canal.from_seed(seed)), seed).contains("textLength")
}

// Each is a character and the way that it runs, if it's a letter. The digit, the comma and the
// vowel mark are Arabic and Hebrew, but they aren't letters.
const characters: List<(Text, Text?)> = [
  ("7", none),
  (" ", none),
  ("«", none),
  ("٣", none),
  ("،", none),
  ("\u{5b0}", none),
  ("🐐", none),
  ("a", "ltr"),
  ("Ж", "ltr"),
  ("力", "ltr"),
  ("अ", "ltr"),
  ("ﬁ", "ltr"),
  ("א", "rtl"),
  ("ط", "rtl"),
  ("ﻻ", "rtl"),
  ("\u{fb2a}", "rtl"),
  ("ދ", "rtl"),
  ("ߒ", "rtl"),
  ("𐴀", "rtl"),
  ("𞤀", "rtl"),
]

type Pick = Int where 0 <= it < 20
type Picks = List<Pick> where it.size <= 32

fn direction_of(text: Shape) -> Text { text.attributes.get("direction") else "ltr" }

fn expect_directions(picks: [Pick]) {
  said = "(" + picks.map(pick => characters[pick].0).join("") + ")"
  direction = picks.filter_map(pick => characters[pick].1).first() else "ltr"
  texts = texts_about("أمل", "רות", habit: said, said: said)

  // There are four parts, a gist and two habits. All else is the program's own, or a name.
  expect texts.count(text => text.text == said) == 7
  for text in texts {
    expect direction_of(text) == if text.text == said { direction[..] } else { "ltr" }
  }
}

test "parts, gists and habits run the way of their first letter, and nothing else turns" (
  picks: Picks,
) {
  expect_directions(picks)
}

test "any letter sets the direction, and no other character does" {
  expect_directions([each(0..20), each(7, 12)])
}

test "a gist runs from the right even if it reads like the program's sentence before it" {
  said = "أمل asks after Efua's mother."
  shown = texts_about("أمل", "Efua", "pulls", said).filter(text => text.is_in("talk"))
  expect [2, 4].map(frame => viewer.texts(shown, frame)) == [[said], [said]]
  expect [2, 4].map(frame => shown.filter(text => text.is_shown[frame]).map(direction_of))
    == [["ltr"], ["rtl"]]
}

// Every character that Unicode lists as an emoji, apart from the plain digits, # and *.
fn listed_emoji() -> List<Text> {
  ranges = unicode.property_ranges("Emoji") else panic("it's a property")
  var listed = List<Text>()
  for range in ranges.chunks(2) {
    for code in max(range[0], 128)..=range[1] {
      character = Char.of(u32(code)) else panic("an emoji is a character")
      if unicode.grapheme_count("{character}{character}") == 2 { listed.push("{character}") }
    }
  }

  listed
}

// Common fonts draw an emoji 1.25 em wide, whatever the weight of the letters around it.
fn expect_room_for(emoji: Str, count: Size) {
  (name, said) = (emoji.repeat(min(count, 12)), emoji.repeat(count))
  shapes = shapes_about(name, "Efua", habit: said, said: said)
  var rows = List<(Shape, F64, F64)>()
  for at, shape in shapes {
    if shape.tag == "tspan" {
      text = shapes[at..].first_where(each => each.tag == "text") else panic("a row is in a text")
      rows.push((shape, text.number("font-size"), 276.0))
    } else if shape.is_in("talk") or shape.is_in("news") {
      rows.push((shape, 36.0, 1100.0))
    } else if not shape.is_in("speech") {
      room = if shape.is_in("standing") {
        if shape.text == said { 275.0 } else { 227.0 }
      } else if shape.is_in("north-card") {
        122.0
      } else {
        114.0
      }

      rows.push((shape, shape.number("font-size"), room))
    }
  }

  for (row, size, room) in rows {
    if row.attributes.has("textLength") {
      expect row.number("textLength") <= room
    } else {
      expect F64(row.text.count(emoji)) * 1.25 * size <= room
    }
  }
}

test "there's room for any number of each kind of emoji, in parts, gists, names and habits" {
  emoji = each(
    "7\u{fe0f}\u{20e3}",
    "#\u{20e3}",
    "*\u{fe0f}",
    "☀\u{fe0f}",
    "☀",
    "©",
    "ℹ",
    "🐐",
    "👍🏽",
    "🇬🇭",
  )
  expect_room_for(emoji, each(1..=34))
}

type Count = Int where 1 <= it <= 34

test "there's room for any emoji" (pick: u16, has_selector: Bool, count: Count) {
  listed = listed_emoji()
  expect_room_for(listed[pick % listed.size] + if has_selector { "\u{fe0f}" } else { "" }, count)
}

test "plain digits aren't given an emoji's width" {
  digits = each("1234567890", "#*#*#*#*#*")
  texts = texts_about(digits[..7], "Efua", digits.repeat(2), digits.repeat(2)[..12])
  expect texts.all(text => not text.attributes.has("textLength"))
  expect viewer.find(texts, "speech", "text").all(text => text.number("font-size") == 25.0)
}
