// Up to four guests, with any rules.
pub data Party { habits: List<List<Rule>> } where habits.size <= 4

pub fn Party.lineup(self) -> Lineup {
  var lineup = Lineup()
  for at, rules in @habits {
    lineup.enter(["Adjoa", "Efua", "Nkechi", "Wanjiru"][at], "came {Seat.all[at]}")
    for rule in rules { lineup.add_rule(rule) }
  }

  lineup
}

fn entering(women: [(Str, Str)]) -> List<Text> {
  var lineup = Lineup()
  for (name, habit) in women { lineup.enter(name, habit) }
  lineup.entrants()[8..].map(woman => "{woman.title()}/{woman.habit()}")
}

test "guests come after the eight, in order, each with her own rules" (party: Party) {
  entrants = party.lineup().entrants()
  expect entrants[..8] == the_eight and entrants.size == 8 + party.habits.size
  for at, rules in party.habits {
    expect entrants[8 + at] == contestants.guest(Seat.all[at], rules)
  }
}

test "a fifth guest is refused" {
  women = ["A", "B", "C", "D", "E"].map(name => (name, "pulls"))
  expect entering(women[..4]).size == 4
  expect entering(women) fails Refusal.full
}

test "a name is 1 to 12 printable characters, however many bytes they take" {
  name =
    each("A", "Oluwafunmike", "é".repeat(12), "o\u{323}\u{300}".repeat(12), "<'&\">", "comfort")
  expect entering([(name, "pulls")]) == ["{name}/pulls"]
}

test "any other name is refused" {
  name =
    each("", "Oluwafunmiket", "A B", "A,B", "A\tB", "A\u{a0}B", "A\u{1b}", "\u{202e}A", "\u{ffff}")
  expect entering([(name, "pulls")]) fails Refusal.bad_name
}

test "no two women have the same name, however it's encoded" {
  expect entering([(each(the_eight).title(), "pulls")]) fails Refusal.name_taken
  expect entering([("Adé", "pulls"), (each("Adé", "Ade\u{301}"), "rests")]) fails Refusal.name_taken
}

test "a habit is 1 to 34 printable characters" {
  expect entering([("A", "é".repeat(34)), ("B", "x"), ("C", "waits,  then <asks>")]).size == 3
  expect entering([("A", each("", "x".repeat(35), "a\tb", "a\u{0}"))]) fails Refusal.bad_habit
}
