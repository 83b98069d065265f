// Guests for the other tests to enter.

const names: List<Text> = ["Adjoa", "Efua", "Nkechi", "Wanjiru"]

// An answer of a guest's own, none of whose parts is in any other answer.
pub fn written_for(seat: Seat, topic: Topic) -> Answer {
  Answer {
    gist: "The {seat} guest on the {topic}.",
    parts: List.filled_by(topic.answer_beats, at => "Part {at + 1} of the {seat} {topic}."),
  }
}

// She has her own answer on each of `topics`.
pub fn guest(seat: Seat, rules: [Rule] = [], topics: [Topic] = []) -> Contestant {
  var answers: [Answer?; 3] = [none, none, none]
  for topic in topics { answers[Int(topic)] = written_for(seat, topic) }
  :guest(Frozen.of(Guest { seat, name: names[Int(seat)], habit: "came {seat}", rules, answers }))
}

pub fn the_twelve() -> List<Contestant> { the_eight + Seat.all.map(seat => guest(seat)) }

type Place = Int where 0 <= it < 12

// Any two of twelve women, or one and her double. The guests among them have any rules, and their
// own answers on any topics.
pub data Pairing { north: Place, south: Place, rules: [List<Rule>; 4], topics: [List<Topic>; 4] }

pub fn Pairing.rivals(self) -> manners.Pair<Contestant> {
  women = the_eight + Seat.all.map(seat => guest(seat, @rules[Int(seat)], @topics[Int(seat)]))
  manners.Pair { north: women[@north], south: women[@south] }
}

test "no two women have the same id, even if a guest takes one for her name" {
  expect Set.of(the_twelve().map(woman => woman.id())).size == 12
  impostor = Contestant.guest(Frozen.of(Guest { seat: :first, name: "yaa", habit: "is modest" }))
  expect impostor.id() != Contestant.yaa.id()
}
