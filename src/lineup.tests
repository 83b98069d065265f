// Up to four guests, each with any list of rules, and their own answers on any topics.
pub data Party { rules: List<List<Rule>>, topics: [List<Topic>; 4] = [[], [], [], []] }
  where rules.size <= 4

pub fn Party.lineup(self) -> Lineup {
  var lineup = Lineup()
  for at, rules in @rules {
    lineup.enter(["Adjoa", "Efua", "Nkechi", "Wanjiru"][at], "came {Seat.all[at]}")
    for rule in rules { lineup.add_rule(rule) }
    for topic in Set.of(@topics[at]) {
      lineup.add_answer(topic, contestants.written_for(Seat.all[at], topic))
    }
  }

  lineup
}

fn entering(women: [(Str, Str)]) -> List<Text> {
  var lineup = Lineup()
  for (name, habit) in women { lineup.enter(name, habit) }
  lineup.entrants()[8..].map(woman => "{woman.name()}/{woman.habit()}")
}

test "guests come after the eight, in order, each with her own rules and answers" (party: Party) {
  entrants = party.lineup().entrants()
  expect entrants[..8] == the_eight and entrants.size == 8 + party.rules.size
  for at, rules in party.rules {
    expect entrants[8 + at] == contestants.guest(Seat.all[at], rules, party.topics[at])
  }
}

test "a fifth guest is refused" {
  women = ["A", "B", "C", "D", "E"].map(name => (name, "pulls"))
  expect entering(women[..4]).size == 4
  expect entering(women) fails Refusal.full
}

test "a name is 1 to 12 printable characters, however many bytes they take" {
  name =
    each("A", "Oluwafunmike", "é".repeat(12), "o\u{323}\u{300}".repeat(12), "<'&\">", "comfort")
  expect entering([(name, "pulls")]) == ["{name}/pulls"]
}

test "any other name is refused" {
  name =
    each("", "Oluwafunmiket", "A B", "A,B", "A\tB", "A\u{a0}B", "A\u{1b}", "\u{202e}A", "\u{ffff}")
  expect entering([(name, "pulls")]) fails Refusal.bad_name
}

test "no two women have the same name, however it's encoded" {
  expect entering([(each(the_eight).name(), "pulls")]) fails Refusal.name_taken
  expect entering([("Adé", "pulls"), (each("Adé", "Ade\u{301}"), "rests")]) fails Refusal.name_taken
}

test "a habit is 1 to 34 printable characters" {
  expect entering([("A", "é".repeat(34)), ("B", "x"), ("C", "waits,  then <asks>")]).size == 3
  expect entering([("A", each("", "x".repeat(35), "a\tb", "a\u{0}"))]) fails Refusal.bad_habit
}

// Gives a guest an answer, whose first part is its gist.
fn answering(topic: Topic, parts: [Text]) -> Answer? {
  var lineup = Party { rules: [[]] }.lineup()
  lineup.add_answer(topic, Answer { gist: parts[0], parts: parts[1..] })
  lineup.guests[0].answers[Int(topic)]
}

test "an answer is a gist, and a part for each beat that any woman's takes" {
  (topic, beats) = each((Topic.weather, 2), (Topic.roof, 3), (Topic.mother, 4))
  parts: List<Text> = List.filled(1 + each(0..=6), "Well.")
  if parts.size == 1 + beats {
    expect answering(topic, parts) == Answer { gist: "Well.", parts: parts[1..] }
  } else {
    expect answering(topic, parts) fails Refusal.wrong_length
  }
}

test "each part of an answer, and its gist, is 1 to 34 printable characters" {
  var parts: List<Text> = ["A", "B", "C", "D"]
  at = each(0..4)
  parts[at] = each("x", "W".repeat(34), "o\u{323}\u{300}".repeat(34), "waits,  then <asks>")
  expect answering(:roof, parts) == Answer { gist: parts[0], parts: parts[1..] }

  parts[at] = each("", "x".repeat(35), "a\tb", "a\u{0}", "\u{202e}a")
  expect answering(:roof, parts) fails Refusal.bad_part
}

test "an answer needs a guest who has none on its topic" {
  topic = each(Topic.all)
  answer = contestants.written_for(:second, topic)
  var nobody = Lineup(), answered = Party { rules: [[]], topics: [[topic], [], [], []] }.lineup()
  expect nobody.add_answer(topic, answer) fails Refusal.no_speaker
  expect answered.add_answer(topic, answer) fails Refusal.answered
}
