import ./bout { Beat, cut_off_by_dusk, play, samples, staged }
import ./canal { Bank, Canal, calm }
import ./contestants { Pairing }
import ./lineup { Party }
import ./manners { Wish }
import ./tournament { Tournament }

// A frame, with the two sentences of its caption.
data Captioned { beat: Beat, played: Size, talk: Text, ferry: Text }

fn captioned(bout: Bout) -> List<Captioned> {
  frames = storyboard.frames(bout)
  captions = for_frames(bout, frames)
  expect captions.size == frames.size
  List.filled_by(frames.size, at => Captioned {
    beat: frames[at].beat,
    played: frames[at].played,
    talk: captions[at].talk.sentence,
    ferry: captions[at].ferry,
  })
}

test "a caption never says what isn't so" (canal: Canal, pairing: Pairing) {
  rivals = pairing.rivals()
  played = play(canal, rivals)
  for frame in captioned(played) {
    position = frame.beat.before.ferry.position
    said = frame.ferry
    if frame.played < played.beats.size {
      expect (said == "The ferry has entered a field.") == position.is_in_field()
    }

    for bank in Bank.all {
      if rivals.north != rivals.south and said.contains(rivals.on(bank).name()) {
        expect position.side() == bank
      }
    }

    if lulls.has(frame.talk) {
      expect not frame.beat.acts.north.is_talk() and not frame.beat.acts.south.is_talk()
    }
  }
}

test "the captions stay level" (canal: Canal, pairing: Pairing) {
  rivals = pairing.rivals()
  for frame in captioned(play(canal, rivals)) {
    for sentence in [frame.talk, frame.ferry] {
      expect sentence.ends_with(".") and not sentence.contains("!") and sentence.size <= 60
    }
  }
}

test "a question and the gist of its answer are both reported" {
  captions = captioned(play(calm, Pair { north: :comfort, south: :yaa }))
  expect captions.any(caption => caption.talk == "Comfort asks after Yaa's mother.")
  expect captions.any(caption => caption.talk == "Her mother is well.")
}

fn verdict_shown(played: Bout) -> Text { captioned(played)[2 + played.beats.size].ferry }

test "each way of ending has its own verdict" {
  expect samples().map(verdict_shown) == [
    "The ferry has docked on Comfort's side, by 2.95 m.",
    "The ferry has docked on Comfort's side, by 1.09 m.",
    "The ferry has arrived in a field. It is a draw.",
    "The ferry has docked in the middle. It is a draw.",
    "The ferry has docked in the middle. It is a draw.",
    "It is too dark to continue. It is a draw.",
  ]
}

test "a win is announced only at the end, by the ferry's distance from the center line" (
  canal: Canal,
  pairing: Pairing,
) {
  rivals = pairing.rivals()
  played = play(canal, rivals)
  :docked(bank) = played.outcome() else return
  centimeters = played.final_state().ferry.position.across.abs()
  margin = if centimeters < 100 {
    "{centimeters} cm"
  } else {
    "{(F64(centimeters) / 100.0).to_fixed(2)} m"
  }

  announcement = "The ferry has docked on {rivals.on(bank).name()}'s side, by {margin}."
  for at, frame in captioned(played) {
    expect (frame.ferry == announcement) == (at >= 2 + played.beats.size)
  }
}

test "the captions say who asked whom about what, and give the gist of her own answer" (
  canal: Canal,
  pairing: Pairing,
) {
  rivals = pairing.rivals()
  bank = each(Bank.all)
  (speaker, rival) = (rivals.on(bank), rivals.on(bank.opposite()))
  for frame in captioned(play(canal, rivals)) {
    said = frame.talk
    match (frame.beat.acts.on(bank), frame.beat.acts.on(bank.opposite())) {
      (:ask(_), :ask(_)) => expect said == "Both ladies ask at once."
      (:ask(topic), _) => {
        expect said.starts_with(speaker.name()) and said.ends_with(" {topic}.")
        expect said.contains(" {rival.name()}")
      }
      (:answer(part), :answer(_)) if part.index > 0 => expect said.starts_with("Both answer")
      (:answer(part), _) if part.index > 0 => {
        expect said == small_talk.answer(speaker, part.topic).gist
      }
      else => {}
    }
  }
}

test "each change of lead in the canal is reported as it happens" (canal: Canal, pairing: Pairing) {
  rivals = pairing.rivals()
  played = play(canal, rivals)
  for frame in captioned(played) {
    if not 0 < frame.played < played.beats.size { continue }
    beat = played.beats[frame.played - 1]
    (from, to) = (beat.before.ferry.position, beat.after.ferry.position)
    if from.side() == to.side() or from.is_in_field() or to.is_in_field() { continue }
    subject = if to.side() is some(bank) { rivals.on(bank).name() } else { "undecided" }
    expect frame.ferry.contains(subject)
  }
}

test "nightfall is a draw, and no excuse for half an answer" {
  ending = copy captioned(cut_off_by_dusk())[2 + 72..]
  expect ending.all(frame => frame.ferry == "It is too dark to continue. It is a draw.")
  expect ending.filter_map(frame => small_talk.words(:yaa, frame.beat.acts.south))
    == small_talk.answer(:yaa, :mother).parts
}

expect [7, 99, 100, 305].map(distance) == ["7 cm", "99 cm", "1.00 m", "3.05 m"]

// The frame that begins when this many beats of a match have been played.
fn frame_after(played: Size, seed: Int, north: Contestant, south: Contestant) -> Captioned {
  captioned(play(Canal.from_seed(seed), Pair { north, south }))[2 + played]
}

test "the winner's mouth isn't said to be full once she has dropped her rope" {
  played = play(Canal.from_seed(31), Pair { north: :zainab, south: :fatou })
  captions = for_frames(played, storyboard.frames(played))
  expect captions[2 + 44].talk.sentence == "Both ladies have their mouths full."
  expect captions[2 + 45] == Caption {
    talk: Talk { sentence: "Nothing is said." },
    ferry: "The ferry has docked on Zainab's side, by 3.24 m.",
  }
}

test "two women who are pulling again aren't said to be answering" {
  frame = frame_after(28, 69, :yaa, :fatou)
  expect frame.beat.acts.north is :pull and frame.beat.acts.south is :pull
  expect frame.talk == "Nothing is said."
}

test "a ferry that sets off along the center line isn't still said to be ready" {
  frame = frame_after(each(1..=5), 76, :comfort, :akosua)
  expect frame.beat.before.ferry.position.along > 0
  expect frame.ferry == "The ferry is undecided."
}

// Whether a viewer would agree with the sentence on the talk. One that isn't known here is false.
fn is_talk_true(played: Bout, shown: [Captioned], at: Size) -> Bool {
  said = shown[at].talk
  (acts, last_acts) = (shown[at].beat.acts, shown[max(at - 1, 0)].beat.acts)
  is_silent = Bank.all.all(bank => acts.on(bank) is :pull | :rest)
  is_over = at >= 2 + played.beats.size
  match said {
    "The ladies take their ropes." => at < 2
    "Nothing is said." | "There is a companionable silence." => is_silent
    "The conversation lapses." =>
      is_silent and Bank.all.any(bank => not shown[at].beat.before.women.on(bank).asked.is_empty())
    "Both ladies have their mouths full." => is_silent and not is_over
    "The ladies are thanked." => is_silent and is_over
    "Both ladies ask at once." =>
      [acts, last_acts].any(both => both.north is :ask(_) and both.south is :ask(_))
    "Both answer in full. Neither is listening." =>
      acts.north is :answer(_) and acts.south is :answer(_)
    else => Bank.all.any(bank => {
      // It reports her latest question as it's asked or a beat later, and after that its answer.
      (asker, rival) = (played.rivals.on(bank), played.rivals.on(bank.opposite()))
      topic = shown[at].beat.after.women.on(bank).asked.last() else return false
      if acts.on(bank) is :ask(_) or last_acts.on(bank) is :ask(_) {
        said.starts_with(asker.name())
          and said.contains(" {rival.name()}")
          and said.ends_with(" {topic}.")
      } else {
        said == small_talk.answer(rival, topic).gist
      }
    })
  }
}

// The same for the sentence on the ferry, which is about where it is as the frame begins.
fn is_news_true(played: Bout, shown: [Captioned], at: Size) -> Bool {
  said = shown[at].ferry
  here = shown[at].beat.before.ferry.position
  earlier = shown[..at].map(frame => frame.beat.before.ferry.position)
  has_arrived = here.along >= 12_000
  match said {
    "The ferry is ready." => at <= 2
    "The ferry is undecided." => here.across == 0
    "The ferry has entered a field." => here.is_in_field()
    "The ferry has rejoined the canal." =>
      not here.is_in_field() and earlier.any(was => was.is_in_field())
    "The ferry has docked in the middle. It is a draw." => has_arrived and here.across == 0
    "The ferry has arrived in a field. It is a draw." => has_arrived and here.is_in_field()
    "It is too dark to continue. It is a draw." => not has_arrived and at >= 2 + 72
    else => {
      bank = here.side() else return false
      match said.replace(played.rivals.on(bank).name(), "LEADER").cut_text(", by ").0 {
        "The ferry inclines toward LEADER." | "The ferry now favors LEADER." => true
        "On reflection, the ferry prefers LEADER." => true
        "LEADER has the ferry for the time being." => not has_arrived
        "The ferry has gone back to LEADER." => earlier.any(was => was.side() == bank)
        "The ferry has docked on LEADER's side" => has_arrived and not here.is_in_field()
        else => false
      }
    }
  }
}

// Each sentence that's false, with the frame that shows it.
fn false_captions(played: Bout) -> List<(Int, Text)> {
  shown = captioned(played)
  var found = List<(Int, Text)>()
  for at, frame in shown {
    if not is_talk_true(played, shown, at) { found.push((at, frame.talk)) }
    if not is_news_true(played, shown, at) { found.push((at, frame.ferry)) }
  }

  found
}

test "every sentence is true in every frame that shows it, in any tournament" (
  canal: Canal,
  party: Party,
) {
  for played in Tournament.play(canal, party.lineup()).bouts { expect false_captions(played) == [] }
}

test "every sentence is true whatever the women wish" (canal: Canal, scripts: Pair<List<Wish>>) {
  expect false_captions(staged(canal, Pair { north: :bisi, south: :yaa }, scripts)) == []
}

test "every sentence is true however the match ends" {
  expect false_captions(each(samples())) == []
}
