// The words under each frame of a replay, which the report prints as its commentary.
import ./bout { Bout }
import ./contestants { Contestant }
import ./manners { Act, Pair, Topic }
import ./small_talk
import ./storyboard { Frame, closing_frames }

// A sentence on the conversation. A guest's gist may read just like one of the program's own, so
// the words alone can't tell them apart.
pub data Talk { sentence: Text, is_gist: Bool = false }

// A caption has a sentence on the conversation and one on the ferry. Each stays up while it's true.
pub data Caption { talk: Talk, ferry: Text }

// The caption of each of a match's frames.
pub fn for_frames(bout: Bout, frames: [Frame]) -> List<Caption> {
  talk = talk_captions(bout, frames)
  var captions = List<Caption>(), ferry = "The ferry is ready."
  for at, frame in frames {
    if frame.played == bout.beats.size {
      ferry = verdict(bout)
    } else if frame.played > 0
        and ferry_news(bout, frame.played, frame.lead_changes) is some(news) {
      ferry = news
    }

    captions.push(Caption { talk: talk[at], ferry })
  }

  captions
}

const nothing_said: Str = "Nothing is said."
const mouths_full: Str = "Both ladies have their mouths full."
const both_answering: Str = "Both answer in full. Neither is listening."

const lulls: List<Text> = [
  nothing_said,
  "The conversation lapses.",
  "There is a companionable silence.",
  mouths_full,
]

fn remark(sentence: Str) -> Talk { Talk { sentence } }

fn gist(speaker: Contestant, topic: Topic) -> Talk {
  Talk { sentence: small_talk.answer(speaker, topic).gist, is_gist: true }
}

fn talk_captions(bout: Bout, frames: [Frame]) -> List<Talk> {
  // The thanks wait until the second closing frame, so that the verdict always comes up before
  // them.
  thanks_at = frames.size - closing_frames + 1

  var captions = List<Talk>(), caption = remark("The ladies take their ropes.")
  var silent_beats = 0, lull_count = 0
  for at, frame in frames {
    acts = frame.beat.acts
    is_silent = not acts.north.is_talk() and not acts.south.is_talk()
    is_over = frame.played == bout.beats.size
    silent_beats = if is_silent { silent_beats + 1 } else { 0 }
    if talk_news(bout, acts) is some(news) {
      caption = news
    } else if at == thanks_at {
      caption = remark("The ladies are thanked.")
    } else if silent_beats == 3 and not is_over {
      caption = remark(lulls[lull_count % lulls.size])
      lull_count += 1
    } else if has_gone_stale(caption, is_silent, is_over) {
      caption = remark(nothing_said)
    }

    captions.push(caption)
  }

  captions
}

// Most sentences stay true until the next comes up, but two can stop being true with no news to
// replace them. Two answers that end together leave no gist to follow "Both answer", and the
// winner's mouth isn't full after the match, when she drops her rope.
fn has_gone_stale(shown: Talk, is_silent: Bool, is_over: Bool) -> Bool {
  (shown == remark(both_answering) and is_silent) or (shown == remark(mouths_full) and is_over)
}

// The gist of an answer waits for its second part, which leaves time to read about the question.
fn talk_news(bout: Bout, acts: Pair<Act>) -> Talk? {
  north = bout.rivals.north
  south = bout.rivals.south
  match (acts.north, acts.south) {
    (:ask(_), :ask(_)) => remark("Both ladies ask at once.")
    (:ask(topic), _) => remark(inquiry(north.name(), topic, south.name()))
    (_, :ask(topic)) => remark(inquiry(south.name(), topic, north.name()))
    (:answer(part), :answer(_)) if part.index > 0 => remark(both_answering)
    (:answer(part), _) if part.index > 0 => gist(north, part.topic)
    (_, :answer(part)) if part.index > 0 => gist(south, part.topic)
    else => none
  }
}

fn inquiry(asker: Str, topic: Topic, rival: Str) -> Text {
  match topic {
    :weather => "{asker} consults {rival} about the weather."
    :roof => "{asker} inquires about {rival}'s roof."
    :mother => "{asker} asks after {rival}'s mother."
  }
}

// What the ferry did on the last beat played, if it's worth a remark. Setting off always is.
fn ferry_news(bout: Bout, played: Size, lead_changes: Int) -> Text? {
  beat = bout.beats[played - 1]
  from = beat.before.ferry.position
  to = beat.after.ferry.position
  if to.is_in_field() and not from.is_in_field() { return "The ferry has entered a field." }
  if from.is_in_field() and not to.is_in_field() { return "The ferry has rejoined the canal." }
  if played > 1 and to.side() == from.side() { return none }

  bank = to.side() else return "The ferry is undecided."
  leader = bout.rivals.on(bank).name()
  if lead_changes == 0 { return "The ferry inclines toward {leader}." }
  match lead_changes % 4 {
    1 => "The ferry now favors {leader}."
    2 => "The ferry has gone back to {leader}."
    3 => "On reflection, the ferry prefers {leader}."
    else => "{leader} has the ferry for the time being."
  }
}

fn verdict(bout: Bout) -> Text {
  match bout.outcome() {
    :docked(bank) => {
      margin = distance(bout.final_state().ferry.position.across.abs())
      "The ferry has docked on {bout.rivals.on(bank).name()}'s side, by {margin}."
    }
    :dead_center => "The ferry has docked in the middle. It is a draw."
    :in_field => "The ferry has arrived in a field. It is a draw."
    :nightfall => "It is too dark to continue. It is a draw."
  }
}

fn distance(centimeters: Int) -> Text {
  if centimeters < 100 { return "{centimeters} cm" }
  "{centimeters / 100}.{(centimeters % 100).zero_pad(2)} m"
}
