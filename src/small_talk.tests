import ./contestants { Seat, guest, the_twelve, written_for }
import ./manners { Line }

test "a reply has one line for each beat of the answer" {
  topic = each(Topic.all)
  expect reply(each(the_twelve()), topic).lines.size == topic.answer_beats
}

test "Akosua says nothing aloud" {
  expect reply(:akosua, each(Topic.all)).lines
    .all(line => { line.starts_with("(") and line.ends_with(")") })
}

test "all that's said is short enough for a speech bubble" {
  topic = each(Topic.all)
  expect question(topic).size <= 30
  expect reply(each(the_twelve()), topic).lines.all(line => line.size <= 30)
}

test "the words of an act are the speaker's own, a line at a time" {
  expect words(:zainab, :ask(:roof)) == "Did you get your roof seen to?"
  expect words(:zainab, :answer(Line { topic: :roof, index: 0 })) == "The goat is still up there."
  expect words(:akosua, :answer(Line { topic: :weather, index: 1 })) == "(mimes an umbrella)"
  expect words(:zainab, each(Act.pull, :rest)) is none
}

test "every guest's usual answers have the same three gists" {
  speaker = guest(each(Seat.all))
  expect Topic.all.map(topic => reply(speaker, topic).gist)
    == ["Rain is possible.", "The roof is holding.", "Her mother is well."]
}

test "a guest gives her own answer where she has one, and otherwise her usual one" {
  (seat, own, topic) = (each(Seat.all), each(Topic.all), each(Topic.all))
  expect reply(guest(seat, topics: [own]), topic)
    == if topic == own { written_for(seat, topic) } else { reply(guest(seat), topic) }
}
