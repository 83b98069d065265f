// A recorded match as a run of frames, each one beat long. There's a still opening, then the beats
// as they were played, and then a still ending in which any answer is finished.
import ./bout { Beat, Bout, State, crossings, lead_changes }
import ./canal { Bank }
import ./manners { Pair, is_polite, turn_after_match }
import ./small_talk

pub const opening_frames = 2

// These come after any answer has been finished, so nobody talks in them.
pub const closing_frames = 4

// `played` counts the match's beats that were over when this frame began.
pub data Frame { beat: Beat, played: Size, lead_changes: Int }

pub fn frames(bout: Bout) -> List<Frame> {
  // The replay is given the very beats that were scored.
  claim result.size >= opening_frames + bout.beats.size
  claim every i in 0..bout.beats.size { result[opening_frames + i].beat == bout.beats[i] }

  // The frames before and after them add nothing to the match, and each follows on from the last.
  claim every i in 0..result.size {
    opening_frames <= i < opening_frames + bout.beats.size or is_idle(result[i].beat)
  }

  claim every i in 1..result.size { result[i].beat.before == result[i - 1].beat.after }

  // A frame counts just the beats and the changes of lead that came before it.
  claim every i in 0..result.size {
    result[i].played == min(max(i - opening_frames, 0), bout.beats.size)
      and result[i].lead_changes == crossings(bout.beats[..result[i].played])
  }

  // Every question is followed by its whole answer, even if the match ends first.
  claim every i in 0..result.size {
    every asker: Bank { gets_her_answer(result.map(frame => frame.beat), i, asker) }
  }

  // Manners hold in every frame, so nobody gives an answer that she doesn't owe.
  claim every frame in result { is_mannerly(frame.beat) }

  beats = with_opening_and_ending(bout)
  var frames = List<Frame>()
  for at, beat in beats {
    played = (at - opening_frames).clamp(0, bout.beats.size)
    frames.push(Frame { beat, played, lead_changes: lead_changes(bout.beats[..played]) })
  }

  prove frames.map(frame => frame.beat) == beats
  prove every i in 0..beats.size {
    every asker: Bank { gets_her_answer(beats, i, asker) }
  } by {
    manners_finish_every_answer(beats, i)
  }

  frames
}

// Says that if she asks on this beat, her rival says each part of the answer on those that follow.
spec fn gets_her_answer(beats: [Beat], at: Int, asker: Bank) -> Bool {
  beat = beats.get(at) else return true
  :ask(topic) = beat.acts.on(asker) else return true
  at + topic.answer_beats < beats.size and every index in 0..topic.answer_beats {
    beats[at + 1 + index].acts.on(asker.opposite()) is :answer(part)
      and part.topic == topic
      and part.index == index
  }
}

// A guest who is asked for an answer of her own says each part as written, one to a frame, starting
// with the next.
pub proof fn own_answer_is_said_in_full(bout: Bout, at: Size, asker: Bank, part: Size) {
  spec shown = frames(bout)
  spec speaker = bout.rivals.on(asker.opposite())
  claim if at < shown.size
      and shown[at].beat.acts.on(asker) is :ask(topic)
      and speaker is :guest(guest)
      and guest.answers[Int(topic)] is some(own)
      and own.parts.size == topic.answer_beats
      and part < own.parts.size {
    at + 1 + part < shown.size
      and small_talk.words(speaker, shown[at + 1 + part].beat.acts.on(asker.opposite()))
        == own.parts[part]
  }
}

spec fn is_mannerly(beat: Beat) -> Bool {
  is_polite(beat.before.women.north, beat.acts.north, beat.acts.south, beat.after.women.north)
    and is_polite(beat.before.women.south, beat.acts.south, beat.acts.north, beat.after.women.south)
}

spec fn ends_with_nothing_owed(beats: [Beat]) -> Bool {
  beats.last() is some(last)
    and last.after.women.north.owes is none
    and last.after.women.south.owes is none
}

proof fn manners_finish_every_answer(beats: [Beat], at: Int) {
  require 0 <= at < beats.size, ends_with_nothing_owed(beats)
  require every beat in beats { is_mannerly(beat) }
  require every i in 1..beats.size { beats[i].before == beats[i - 1].after }
  claim gets_her_answer(beats, at, :north)
  claim gets_her_answer(beats, at, :south)

  prove if at + 1 < beats.size {
    is_mannerly(beats[at + 1]) and beats[at + 1].before == beats[at].after
  }
}

// Says that nobody pulls or asks, and the ferry and both jaws stay as they are.
spec fn is_idle(beat: Beat) -> Bool {
  beat.after.ferry == beat.before.ferry
    and beat.after.women.north.jaw == beat.before.women.north.jaw
    and beat.after.women.south.jaw == beat.before.women.south.jaw
    and beat.acts.north is :rest | :answer(_)
    and beat.acts.south is :rest | :answer(_)
}

fn with_opening_and_ending(bout: Bout) -> List<Beat> {
  claim result.size >= opening_frames + bout.beats.size
  claim result[opening_frames..opening_frames + bout.beats.size] == bout.beats
  claim every i in 0..result.size {
    opening_frames <= i < opening_frames + bout.beats.size or is_idle(result[i])
  }

  claim every i in 1..result.size { result[i].before == result[i - 1].after }
  claim ends_with_nothing_owed(result) and every beat in result { is_mannerly(beat) }

  List.filled(opening_frames, pause(bout.beats[0].before)) + bout.beats + ending(bout.final_state())
}

fn pause(state: State) -> Beat {
  Beat { before: state, acts: Pair { north: :rest, south: :rest }, after: state }
}

// The end of a match is no excuse for half an answer.
fn ending(final_state: State) -> List<Beat> {
  claim result.size >= closing_frames and result[0].before == final_state
  claim every i in 1..result.size { result[i].before == result[i - 1].after }
  claim ends_with_nothing_owed(result)
  claim every beat in result { is_idle(beat) and is_mannerly(beat) }

  var beats = List<Beat>(), before = final_state
  while before.women.north.owes is not none or before.women.south.owes is not none {
    invariant before == if beats.is_empty() { final_state } else { beats[beats.size - 1].after }
    invariant beats.is_empty() or beats[0].before == final_state

    turn = turn_after_match(before.women)
    after = State { ..before, women: turn.women }
    beats.push(Beat { before, acts: turn.acts, after })
    before = after
  }

  beats + List.filled(closing_frames, pause(before))
}
