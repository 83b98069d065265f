import ./bout { play }
import ./canal { Canal }
import ./contestants { Pairing }

test "the frames are the match's beats, and the ferry is still before and after" (
  canal: Canal,
  pairing: Pairing,
) {
  rivals = pairing.rivals()
  played = play(canal, rivals)
  beats = frames(played).map(frame => frame.beat)
  end = 2 + played.beats.size
  expect beats[2..end] == played.beats
  expect beats[..2].all(beat => beat.after == played.beats[0].before)
  expect beats[end..].all(beat => beat.after.ferry == played.final_state().ferry)
  expect every i in 1..beats.size { beats[i].before == beats[i - 1].after }
}

test "every answer is heard in full, even after the ferry has docked" (
  canal: Canal,
  pairing: Pairing,
) {
  rivals = pairing.rivals()
  bank = each(Bank.all)
  played = play(canal, rivals)
  heard = frames(played).filter_map(frame => {
    act = frame.beat.acts.on(bank)
    if act is :answer(_) { small_talk.words(rivals.on(bank), act) } else { none }
  })

  asked = played.final_state().women.on(bank.opposite()).asked
  expect heard == asked.flat_map(topic => small_talk.answer(rivals.on(bank), topic).parts)
}

test "waiting for an answer after the match doesn't give a woman a jaw that she never had" {
  played = play(Canal.from_seed(19), Pair { north: :ngozi, south: :fatou })
  jaws = frames(played)[2 + played.beats.size..].map(frame => frame.beat.before.women.north.jaw)
  expect jaws == List.filled(8, played.final_state().women.north.jaw)
}
