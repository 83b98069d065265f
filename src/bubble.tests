import ./contestants { the_twelve }
import ./manners { Topic }
import ./small_talk
import ./viewer { find, only }

test "a long part is broken at the space that's nearest its middle" {
  expect typeset("She is well.") == (:large, ["She is well."])
  expect typeset("She asks after your mother.") == (:large, ["She asks after ", "your mother."])
  expect typeset("Nobody dared to vote for the goat.")
    == (:large, ["Nobody dared to ", "vote for the goat."])
}

test "a part is long by its characters, and not by its bytes" {
  expect typeset("Été à Aného, né là") == (:large, ["Été à Aného, né là"])
}

test "wider words are set smaller, and stay whole if they can" {
  expect typeset("WHAT A MAMMOTH!") == (:small, ["WHAT A MAMMOTH!"])
  expect typeset("MY MOTHER WOULD MOW WHOLE MEADOWS!")
    == (:small, ["MY MOTHER ", "WOULD MOW ", "WHOLE MEADOWS!"])
  expect typeset("A counterrevolutionary, of course.")
    == (:small, ["A counterrevolutionary, ", "of course."])
}

test "a word that's too wide for a row is broken, and never between a letter and its accents" {
  expect typeset("Supercalifragilisticexpialidocious")
    == (:small, ["Supercalifragilis", "ticexpialidocious"])
  letter = each("W", "W\u{323}\u{300}", "力")
  words = letter.repeat(34)
  expect typeset(words).1.map(row => "{row}") == [10, 12, 12].map(count => letter.repeat(count))
}

test "the stock answers are all in large print" {
  parts = small_talk.answer(each(the_twelve()), each(Topic.all)).parts
  expect parts.all(part => typeset(part).0 == :large)
}

const narrow: List<Text> = [" ", "i", "e", "m", "A", "W", "<", "&", "'", "é", "o\u{323}\u{300}"]
const wide: List<Text> = ["力", "🐐", "🇬🇭"]

type Pick = Int where 0 <= it < 14

// Returns the widths that the rows are squeezed to, if any are.
fn expect_shown_in_full(words: Str) -> List<Text> {
  shapes = viewer.read(draw(words).xml(), 1)
  text = only(find(shapes, "speech", "text"))
  expect text.text == words
  expect not words.contains("  ") or text.attribute("xml:space") == "preserve"

  // The bubble's inside goes from 84 to 380 across, and from -138 to -60 down.
  size = text.number("font-size")
  expect size >= 20.0
  rows = find(shapes, "speech", "tspan")
  for at, row in rows {
    estimate = F64(lettering.width(row.text)) * size / 100.0
    width = if row.attributes.has("textLength") { row.number("textLength") } else { estimate }
    expect 84.0 < row.number("x") - width / 2.0 and row.number("x") + width / 2.0 < 380.0
    expect -138.0 < row.number("y") - size and row.number("y") + size / 4.0 < -60.0
    expect at == 0 or row.number("y") - rows[at - 1].number("y") > size
  }

  rows.filter_map(row => row.attributes.get("textLength")).map(length => copy length)
}

test "any 1 to 34 characters are shown as written, inside the bubble" (picks: [Pick; 34]) {
  characters = picks.map(pick => (narrow + wide)[pick])
  for count in 1..=34 {
    words = characters[..count].join("")
    is_squeezed = not expect_shown_in_full(words).is_empty()
    expect not is_squeezed or wide.any(character => words.contains(character))
  }
}

test "only the widest characters are squeezed" {
  expect expect_shown_in_full(each(narrow).repeat(34)) == []
  expect expect_shown_in_full(each(wide).repeat(34)).has("276")
}

test "a bubble by her card has room for any name, and sets her words as any bubble does" {
  (name, length) = each(("Ama", ""), ("W".repeat(12), ""), ("☀️".repeat(12), "276"))
  words = each("One.", "طار إلى Accra أمس.", "W".repeat(34))
  drawn = draw_by_card(words, name, each(Bank.all)).xml()
  expect drawn.contains(speech(words).xml())

  speaker = only(find(viewer.read(drawn, 1), "speaker", "text"))
  expect speaker.text == name and speaker.attribute("textLength") == length
}
