test "a reply has one line for each beat of the answer" {
  topic = each(Topic.all)
  expect reply(each(Contestant.all), topic).lines.size == topic.answer_beats
}

test "Akosua says nothing aloud" {
  expect reply(:akosua, each(Topic.all)).lines
    .all(line => { line.starts_with("(") and line.ends_with(")") })
}

test "all that's said is short enough for a speech bubble" {
  topic = each(Topic.all)
  expect question(topic).size <= 30
  expect reply(each(Contestant.all), topic).lines.all(line => line.size <= 30)
}
