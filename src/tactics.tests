import ./manners { Pair, Woman, take_turn }

// North's view after some beats, each given as north's wish and then south's.
fn view_after(wishes: [(Wish, Wish)]) -> View {
  var women = Pair { north: Woman(), south: Woman() }
  for (north, south) in wishes { women = take_turn(women, Pair { north, south }).women }
  View {
    beat: wishes.size,
    me: women.north,
    rival: women.south,
    to_dock: 5000,
    lead: -70,
    cross_current: 45,
  }
}

test "each measure reads its own part of the view" {
  view = view_after([(:pull, :pull), (:pull, :rest), (:ask(:mother), :pull)])
  expect Measure.all.map(measure => (measure.word, measure.value_in(view))) == [
    ("beat", 3),
    ("jaw", 10),
    ("rival-jaw", 11),
    ("owed", 4),
    ("to-go", 5000),
    ("lead", -70),
    ("current", 45),
  ]
}

test "what's owed counts down as her rival answers, and leaves out her own answer" {
  wishes = [(Wish.ask(:roof), Wish.pull)] + List.filled(3, (Wish.pull, Wish.pull))
  expect List.filled_by(5, beats => Measure.owed.value_in(view_after(wishes[..beats])))
    == [0, 3, 2, 1, 0]
  expect Measure.owed.value_in(view_after([(:pull, :ask(:roof))])) == 0
}

test "below and above are strict" {
  number = each(-71, -70, -69)
  holding = Relation.all.filter(relation => {
    Condition { measure: :lead, relation, number }.holds(view_after([]))
  })

  expect holding.map(relation => relation.symbol) == [[">", "=", "<"][number + 71]]
}

test "she follows the first rule whose conditions all hold, and otherwise pulls" {
  fresh = Condition { measure: :jaw, relation: :equal, number: 12 }
  ahead = Condition { measure: :lead, relation: :above, number: 0 }
  rules = [
    Rule { wish: :ask(:roof), conditions: [fresh, ahead] },
    Rule { wish: :rest, conditions: [fresh] },
    Rule { wish: :ask(:mother) },
  ]

  expect wish(rules, View { ..view_after([]), lead: 1 }) == :ask(:roof)
  expect wish(rules, view_after([])) == :rest
  expect wish(rules, view_after([(:pull, :pull)])) == :ask(:mother)
  expect wish(rules[..2], view_after([(:pull, :pull)])) == :pull
  expect wish([], view_after([])) == :pull
}

test "she passes over a question that would interrupt or be a repeat" {
  rules = [Rule { wish: :ask(:weather) }, Rule { wish: :ask(:roof) }]
  wishes = [(Wish.ask(:weather), Wish.pull)] + List.filled(2, (Wish.pull, Wish.pull))
  expect List.filled_by(4, beats => wish(rules, view_after(wishes[..beats])))
    == [:ask(:weather), :pull, :pull, :ask(:roof)]
}
