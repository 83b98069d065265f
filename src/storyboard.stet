// A recorded match as a run of captioned frames, each one beat long. There's a still opening, then
// the beats as they were played, and then a still ending in which any answer is finished.
import ./bout { Beat, Bout, State, crossings, lead_changes }
import ./canal { Bank, Vector }
import ./contestants { Contestant }
import ./manners { Act, Pair, Topic, is_polite, turn_after_match }
import ./small_talk

pub const opening_frames = 2
const closing_frames = 4

// A caption has a sentence on the conversation and one on the ferry. Each stays up while it's true.
pub data Caption { talk: Text, ferry: Text, is_gist: Bool = false }

// `played` counts the match's beats that were over when this frame began.
pub data Frame { beat: Beat, played: Size, lead_changes: Int, caption: Caption }

pub fn frames(bout: Bout) -> List<Frame> {
  // The replay is given the very beats that were scored.
  claim result.size >= opening_frames + bout.beats.size
  claim every i in 0..bout.beats.size { result[opening_frames + i].beat == bout.beats[i] }

  // The frames before and after them add nothing to the match, and each follows on from the last.
  claim every i in 0..result.size {
    opening_frames <= i < opening_frames + bout.beats.size or is_idle(result[i].beat)
  }

  claim every i in 1..result.size { result[i].beat.before == result[i - 1].beat.after }

  // A frame counts just the beats and the changes of lead that came before it.
  claim every i in 0..result.size {
    result[i].played == min(max(i - opening_frames, 0), bout.beats.size)
      and result[i].lead_changes == crossings(bout.beats[..result[i].played])
  }

  // Every question is followed by its whole answer, even if the match ends first.
  claim every i in 0..result.size {
    every asker: Bank { gets_her_answer(result.map(frame => frame.beat), i, asker) }
  }

  // Manners hold in every frame, so nobody gives an answer that she doesn't owe.
  claim every frame in result { is_mannerly(frame.beat) }

  beats = with_opening_and_ending(bout)
  talk = talk_captions(bout, beats)
  var frames = List<Frame>(), ferry = "The ferry is ready."
  for at, beat in beats {
    played = (at - opening_frames).clamp(0, bout.beats.size)
    changes = lead_changes(bout.beats[..played])
    if played == bout.beats.size {
      ferry = verdict(bout)
    } else if played > 0 and ferry_news(bout, played, changes) is some(news) {
      ferry = news
    }

    caption = Caption { talk: talk[at].sentence, ferry, is_gist: talk[at].is_gist }
    frames.push(Frame { beat, played, lead_changes: changes, caption })
  }

  prove frames.map(frame => frame.beat) == beats
  prove every i in 0..beats.size {
    every asker: Bank { gets_her_answer(beats, i, asker) }
  } by {
    manners_finish_every_answer(beats, i)
  }

  frames
}

// Says that if she asks on this beat, her rival says each line of the answer on those that follow.
spec fn gets_her_answer(beats: [Beat], at: Int, asker: Bank) -> Bool {
  beat = beats.get(at) else return true
  :ask(topic) = beat.acts.on(asker) else return true
  at + topic.answer_beats < beats.size and every index in 0..topic.answer_beats {
    beats[at + 1 + index].acts.on(asker.opposite()) is :answer(line)
      and line.topic == topic
      and line.index == index
  }
}

// A guest who is asked for an answer of her own says each part as written, one to a frame, starting
// with the next.
pub proof fn own_answer_is_said_in_full(bout: Bout, at: Size, asker: Bank, part: Size) {
  spec shown = frames(bout)
  spec speaker = bout.rivals.on(asker.opposite())
  claim if at < shown.size
      and shown[at].beat.acts.on(asker) is :ask(topic)
      and speaker is :guest(guest)
      and guest.answers[Int(topic)] is some(own)
      and own.lines.size == topic.answer_beats
      and part < own.lines.size {
    at + 1 + part < shown.size
      and small_talk.words(speaker, shown[at + 1 + part].beat.acts.on(asker.opposite()))
        == own.lines[part]
  }
}

spec fn is_mannerly(beat: Beat) -> Bool {
  is_polite(beat.before.women.north, beat.acts.north, beat.acts.south, beat.after.women.north)
    and is_polite(beat.before.women.south, beat.acts.south, beat.acts.north, beat.after.women.south)
}

spec fn ends_with_nothing_owed(beats: [Beat]) -> Bool {
  beats.last() is some(last)
    and last.after.women.north.owes is none
    and last.after.women.south.owes is none
}

proof fn manners_finish_every_answer(beats: [Beat], at: Int) {
  require 0 <= at < beats.size, ends_with_nothing_owed(beats)
  require every beat in beats { is_mannerly(beat) }
  require every i in 1..beats.size { beats[i].before == beats[i - 1].after }
  claim gets_her_answer(beats, at, :north)
  claim gets_her_answer(beats, at, :south)

  prove if at + 1 < beats.size {
    is_mannerly(beats[at + 1]) and beats[at + 1].before == beats[at].after
  }
}

// Says that nobody pulls or asks, and the ferry and both jaws stay as they are.
spec fn is_idle(beat: Beat) -> Bool {
  beat.after.ferry == beat.before.ferry
    and beat.after.women.north.jaw == beat.before.women.north.jaw
    and beat.after.women.south.jaw == beat.before.women.south.jaw
    and beat.acts.north is :rest | :answer(_)
    and beat.acts.south is :rest | :answer(_)
}

fn with_opening_and_ending(bout: Bout) -> List<Beat> {
  claim result.size >= opening_frames + bout.beats.size
  claim result[opening_frames..opening_frames + bout.beats.size] == bout.beats
  claim every i in 0..result.size {
    opening_frames <= i < opening_frames + bout.beats.size or is_idle(result[i])
  }

  claim every i in 1..result.size { result[i].before == result[i - 1].after }
  claim ends_with_nothing_owed(result) and every beat in result { is_mannerly(beat) }

  List.filled(opening_frames, pause(bout.beats[0].before)) + bout.beats + ending(bout.final_state())
}

fn pause(state: State) -> Beat {
  Beat { before: state, acts: Pair { north: :rest, south: :rest }, after: state }
}

// The end of a match is no excuse for half an answer.
fn ending(final_state: State) -> List<Beat> {
  claim result.size >= closing_frames and result[0].before == final_state
  claim every i in 1..result.size { result[i].before == result[i - 1].after }
  claim ends_with_nothing_owed(result)
  claim every beat in result { is_idle(beat) and is_mannerly(beat) }

  var beats = List<Beat>(), before = final_state
  while before.women.north.owes is not none or before.women.south.owes is not none {
    invariant before == if beats.is_empty() { final_state } else { beats[beats.size - 1].after }
    invariant beats.is_empty() or beats[0].before == final_state

    turn = turn_after_match(before.women)
    after = State { ..before, women: turn.women }
    beats.push(Beat { before, acts: turn.acts, after })
    before = after
  }

  beats + List.filled(closing_frames, pause(before))
}

const nothing_said: Str = "Nothing is said."
const mouths_full: Str = "Both ladies have their mouths full."
const both_answering: Str = "Both answer in full. Neither is listening."

const lulls: List<Text> = [
  nothing_said,
  "The conversation lapses.",
  "There is a companionable silence.",
  mouths_full,
]

// A guest's gist may read just like another sentence, so the words alone can't tell them apart.
data Talk { sentence: Text, is_gist: Bool = false }

fn remark(sentence: Str) -> Talk { Talk { sentence } }

fn gist(speaker: Contestant, topic: Topic) -> Talk {
  Talk { sentence: small_talk.reply(speaker, topic).gist, is_gist: true }
}

fn talk_captions(bout: Bout, beats: [Beat]) -> List<Talk> {
  var captions = List<Talk>(), caption = remark("The ladies take their ropes.")
  var silent_beats = 0, lull_count = 0
  for at, beat in beats {
    is_silent = not beat.acts.north.is_talk() and not beat.acts.south.is_talk()
    is_over = at >= opening_frames + bout.beats.size
    silent_beats = if is_silent { silent_beats + 1 } else { 0 }
    if talk_news(bout, beat.acts) is some(news) {
      caption = news
    } else if at == beats.size - closing_frames + 1 {
      caption = remark("The ladies are thanked.")
    } else if silent_beats == 3 and not is_over {
      caption = remark(lulls[lull_count % lulls.size])
      lull_count += 1
    } else if (caption == remark(both_answering) and is_silent)
        or (caption == remark(mouths_full) and is_over) {
      caption = remark(nothing_said)
    }

    captions.push(caption)
  }

  captions
}

// The gist of an answer waits for its second line, which leaves time to read about the question.
fn talk_news(bout: Bout, acts: Pair<Act>) -> Talk? {
  north = bout.rivals.north
  south = bout.rivals.south
  match (acts.north, acts.south) {
    (:ask(_), :ask(_)) => remark("Both ladies ask at once.")
    (:ask(topic), _) => remark(inquiry(north.title(), topic, south.title()))
    (_, :ask(topic)) => remark(inquiry(south.title(), topic, north.title()))
    (:answer(line), :answer(_)) if line.index > 0 => remark(both_answering)
    (:answer(line), _) if line.index > 0 => gist(north, line.topic)
    (_, :answer(line)) if line.index > 0 => gist(south, line.topic)
    else => none
  }
}

fn inquiry(asker: Str, topic: Topic, rival: Str) -> Text {
  match topic {
    :weather => "{asker} consults {rival} about the weather."
    :roof => "{asker} inquires about {rival}'s roof."
    :mother => "{asker} asks after {rival}'s mother."
  }
}

// What the ferry did on the last beat played, if it's worth a remark. Setting off always is.
fn ferry_news(bout: Bout, played: Size, lead_changes: Int) -> Text? {
  beat = bout.beats[played - 1]
  from = beat.before.ferry.position
  to = beat.after.ferry.position
  if to.is_in_field() and not from.is_in_field() { return "The ferry has entered a field." }
  if from.is_in_field() and not to.is_in_field() { return "The ferry has rejoined the canal." }
  if played > 1 and to.side() == from.side() { return none }

  bank = to.side() else return "The ferry is undecided."
  leader = bout.rivals.on(bank).title()
  if lead_changes == 0 { return "The ferry inclines toward {leader}." }
  match lead_changes % 4 {
    1 => "The ferry now favors {leader}."
    2 => "The ferry has gone back to {leader}."
    3 => "On reflection, the ferry prefers {leader}."
    else => "{leader} has the ferry for the time being."
  }
}

fn verdict(bout: Bout) -> Text {
  match bout.outcome() {
    :docked(bank) => {
      margin = distance(bout.final_state().ferry.position.across.abs())
      "The ferry has docked on {bout.rivals.on(bank).title()}'s side, by {margin}."
    }
    :dead_center => "The ferry has docked in the middle. It is a draw."
    :in_field => "The ferry has arrived in a field. It is a draw."
    :nightfall => "It is too dark to continue. It is a draw."
  }
}

fn distance(centimeters: Int) -> Text {
  if centimeters < 100 { return "{centimeters} cm" }
  "{centimeters / 100}.{(centimeters % 100).zero_pad(2)} m"
}
