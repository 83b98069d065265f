// Each beat's acts, as north's and then south's, from the start of a match.
fn acts_for(wishes: [(Wish, Wish)]) -> List<(Act, Act)> {
  var women = Pair { north: Woman(), south: Woman() }, acts = List<(Act, Act)>()
  for (north, south) in wishes {
    turn = take_turn(women, Pair { north, south })
    acts.push((turn.acts.north, turn.acts.south))
    women = turn.women
  }

  acts
}

fn answer(topic: Topic, index: Size) -> Act { :answer(Part { topic, index }) }

test "asking costs one beat, and answering costs the whole answer" {
  expect acts_for([(:ask(:weather), :pull), (:pull, :pull), (:pull, :pull), (:pull, :pull)]) == [
    (:ask(:weather), :pull),
    (:pull, answer(:weather, 0)),
    (:pull, answer(:weather, 1)),
    (:pull, :pull),
  ]
}

test "two who ask at once both answer" {
  expect acts_for([(:ask(:weather), :ask(:roof)), (:pull, :pull), (:pull, :pull), (:pull, :pull)])
    == [
      (:ask(:weather), :ask(:roof)),
      (answer(:roof, 0), answer(:weather, 0)),
      (answer(:roof, 1), answer(:weather, 1)),
      (answer(:roof, 2), :pull),
    ]
}

test "a question that interrupts, or is a repeat, becomes a rest" {
  expect acts_for([
    (:ask(:weather), :rest),
    (:ask(:roof), :ask(:roof)),
    (:rest, :rest),
    (:ask(:weather), :rest),
    (:ask(:roof), :rest),
  ]).map(acts => acts.0) == [:ask(:weather), :rest, :rest, :rest, :ask(:roof)]
}

test "pulling tires a jaw, resting restores it, and talking does neither" {
  var woman = Woman()
  expect woman.strength(:pull) == 16
  for _ in 0..20 { woman = woman.after(:pull, :rest) }
  expect woman.strength(:pull) == 4
  expect woman.after(:rest, :rest).jaw == 3
  expect woman.after(each(Act.ask(:roof), answer(:roof, 0)), :rest).jaw == 0
  expect Woman().after(:rest, :rest).jaw == 12
}

test "whatever they wish, every question is followed by its whole answer" (wishes: [(Wish, Wish)]) {
  acts = acts_for(wishes + List.filled(4, (Wish.pull, Wish.pull)))
  for beat, (north, south) in acts {
    if north is :ask(topic) {
      for index in 0..topic.answer_beats { expect acts[beat + 1 + index].1 == answer(topic, index) }
    }

    if south is :ask(topic) {
      for index in 0..topic.answer_beats { expect acts[beat + 1 + index].0 == answer(topic, index) }
    }
  }
}
