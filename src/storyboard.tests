import ./bout { cut_off_by_dusk, play }
import ./canal { Canal }
import ./contestants { Contestant }

const calm = Canal { cross_currents: [0; 8] }

test "the frames are the match's beats, and the ferry is still before and after" (
  canal: Canal,
  rivals: Pair<Contestant>,
) {
  played = play(canal, rivals)
  beats = frames(played).map(frame => frame.beat)
  end = 2 + played.beats.size
  expect beats[2..end] == played.beats
  expect beats[..2].all(beat => beat.after == played.beats[0].before)
  expect beats[end..].all(beat => beat.after.ferry == played.final_state().ferry)
  expect every i in 1..beats.size { beats[i].before == beats[i - 1].after }
}

test "every answer is heard in full, even after the ferry has docked" (
  canal: Canal,
  rivals: Pair<Contestant>,
) {
  bank = each(Bank.all)
  played = play(canal, rivals)
  heard = frames(played).filter_map(frame => {
    act = frame.beat.acts.on(bank)
    if act is :answer(_) { small_talk.words(rivals.on(bank), act) } else { none }
  })

  asked = played.final_state().women.on(bank.opposite()).asked
  expect heard == asked.flat_map(topic => small_talk.reply(rivals.on(bank), topic).lines)
}

test "a caption never says what isn't so" (canal: Canal, rivals: Pair<Contestant>) {
  played = play(canal, rivals)
  for frame in frames(played) {
    position = frame.beat.before.ferry.position
    said = frame.caption.ferry
    if frame.played < played.beats.size {
      expect (said == "The ferry has entered a field.") == position.is_in_field()
    }

    for bank in Bank.all {
      if rivals.north != rivals.south and said.contains(rivals.on(bank).title) {
        expect position.side() == bank
      }
    }

    if lulls.has(frame.caption.talk) {
      expect not frame.beat.acts.north.is_talk() and not frame.beat.acts.south.is_talk()
    }
  }
}

test "the captions stay level" (canal: Canal, rivals: Pair<Contestant>) {
  for frame in frames(play(canal, rivals)) {
    for sentence in [frame.caption.talk, frame.caption.ferry] {
      expect sentence.ends_with(".") and not sentence.contains("!") and sentence.size <= 60
    }
  }
}

test "a question and the gist of its answer are both reported" {
  captions = frames(play(calm, Pair { north: :comfort, south: :yaa })).map(frame => frame.caption)
  expect captions.any(caption => caption.talk == "Comfort asks after Yaa's mother.")
  expect captions.any(caption => caption.talk == "Her mother is well.")
}

test "nightfall is a draw, and no excuse for half an answer" {
  ending = copy frames(cut_off_by_dusk())[2 + 72..]
  expect ending.all(frame => frame.caption.ferry == "It is too dark to continue. It is a draw.")
  expect ending.filter_map(frame => small_talk.words(:yaa, frame.beat.acts.south))
    == small_talk.reply(:yaa, :mother).lines
}

expect [7, 99, 100, 305].map(distance) == ["7 cm", "99 cm", "1.00 m", "3.05 m"]
