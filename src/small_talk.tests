import ./contestants { Seat, guest, the_twelve, written_for }
import ./manners { Part }

test "an answer has one part for each of its beats" {
  topic = each(Topic.all)
  expect answer(each(the_twelve()), topic).parts.size == topic.answer_beats
}

test "Akosua says nothing aloud" {
  expect answer(:akosua, each(Topic.all)).parts
    .all(part => { part.starts_with("(") and part.ends_with(")") })
}

test "all that's said is short enough for a speech bubble" {
  topic = each(Topic.all)
  expect question(topic).size <= 30
  expect answer(each(the_twelve()), topic).parts.all(part => part.size <= 30)
}

test "the words of an act are the speaker's own, a part at a time" {
  expect words(:zainab, :ask(:roof)) == "Did you get your roof seen to?"
  expect words(:zainab, :answer(Part { topic: :roof, index: 0 })) == "The goat is still up there."
  expect words(:akosua, :answer(Part { topic: :weather, index: 1 })) == "(mimes an umbrella)"
  expect words(:zainab, each(Act.pull, :rest)) is none
}

test "every guest's stock answers have the same three gists" {
  speaker = guest(each(Seat.all))
  expect Topic.all.map(topic => answer(speaker, topic).gist)
    == ["Rain is possible.", "The roof is holding.", "Her mother is well."]
}

test "a guest gives her own answer where she has one, and otherwise her stock one" {
  (seat, own, topic) = (each(Seat.all), each(Topic.all), each(Topic.all))
  expect answer(guest(seat, topics: [own]), topic)
    == if topic == own { written_for(seat, topic) } else { answer(guest(seat), topic) }
}
