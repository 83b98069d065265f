// What the women say to each other.
import ./contestants { Contestant }
import ./manners { Act, Topic }

// An answer has a part for each of its beats. The captions report only its gist.
pub data Answer { gist: Text, parts: List<Text> }

// The words that go with an act, if it's talk.
pub fn words(speaker: Contestant, act: Act) -> Text? {
  match act {
    :ask(topic) => question(topic)
    :answer(part) => answer(speaker, part.topic).parts[part.index]
    :pull | :rest => none
  }
}

table question(topic: Topic) -> Text {
  :weather => "Will it rain, do you think?"
  :roof    => "Did you get your roof seen to?"
  :mother  => "And how is your mother?"
}

pub fn answer(speaker: Contestant, topic: Topic) -> Answer {
  // The only written answer that a woman can give is her own, on that topic.
  claim result
    == if speaker is :guest(guest) and guest.answers[Int(topic)] is some(own) {
      own
    } else {
      stock_answer(speaker, topic)
    }

  own_answer(speaker, topic) else stock_answer(speaker, topic)
}

// The answer that a guest's author wrote for her, if there is one.
pub fn own_answer(speaker: Contestant, topic: Topic) -> Answer? {
  :guest(guest) = speaker else return none
  guest.answers[Int(topic)]
}

fn stock_answer(speaker: Contestant, topic: Topic) -> Answer {
  (gist, parts) = match topic {
    :weather => on_the_weather(speaker)
    :roof => on_her_roof(speaker)
    :mother => on_her_mother(speaker)
  }

  Answer { gist, parts }
}

// Akosua never speaks, but she has manners, so she answers in mime.
fn on_the_weather(speaker: Contestant) -> (Text, List<Text>) {
  match speaker {
    :akosua => ("Rain is indicated.", ["(studies the sky)", "(mimes an umbrella)"])
    :comfort => ("Her knee expects rain.", ["My knee says Thursday.", "The other knee disagrees."])
    :bisi => ("It may or may not rain.", ["Oh, it will pour!", "Unless it doesn't!"])
    :ngozi => ("She is open to rain.", ["I was about to ask you.", "I would not rule it out."])
    :fatou => ("Rain is due at four.", ["At four o'clock.", "It has been told."])
    :zainab => ("She has washing out.", ["It had better not.", "I have sheets on the line."])
    :philomena => ("It will rain eventually.", ["In time.", "It always has."])
    :yaa => ("The frogs expect rain.", ["The frogs think so.", "They are seldom wrong."])
    :guest(guest) => (
      "Rain is possible.",
      match guest.seat {
        :first => ["It might.", "I have brought two umbrellas."]
        :second => ["I am not from here.", "At home it would."]
        :third => ["It could do.", "It has all that it needs."]
        :fourth => ["The swallows are low.", "They may just be tired."]
      },
    )
  }
}

fn on_her_roof(speaker: Contestant) -> (Text, List<Text>) {
  match speaker {
    :akosua => ("The roof has a hole.", ["(outlines a roof)", "(outlines a hole)", "(widens it)"])
    :comfort => ("A man has seen the roof.", ["A man came.", "He saw it.", "That was in March."])
    :bisi => ("The roof has been found.", ["It blew off!", "It's at my cousin's!", "It suits her!"])
    :ngozi => (
      "The roof is on loan.",
      ["I lent it to a neighbor.", "She lent me a wall.", "We are square."],
    )
    :fatou => (
      "The roof leaks regularly.",
      ["It drips once a second.", "I have timed it.", "I see no reason to interfere."],
    )
    :zainab => (
      "There is a goat on the roof.",
      ["The goat is still up there.", "He covers the hole.", "We do not discuss it."],
    )
    :philomena => (
      "The roof can wait.",
      ["I can't mend it in the rain.", "And when it's dry,", "it doesn't leak."],
    )
    :yaa => (
      "The roof has been seen to.",
      ["I had no ladder.", "So I tipped the house over.", "It took the afternoon."],
    )
    :guest(guest) => (
      "The roof is holding.",
      match guest.seat {
        :first => ["It is holding.", "I put a stone on it.", "Then one on the stone."]
        :second => ["It is holding.", "My husband is under it.", "We change over on Sunday."]
        :third => ["It is holding nicely.", "The walls have gone.", "Nobody has told it."]
        :fourth => ["It is holding.", "Mostly water.", "We are thinking of fish."]
      },
    )
  }
}

fn on_her_mother(speaker: Contestant) -> (Text, List<Text>) {
  match speaker {
    :akosua => (
      "Her mother appears to be well.",
      ["(nods)", "(indicates a small woman)", "(indicates a large anvil)", "(lifts it, fondly)"],
    )
    :comfort => (
      "Her mother is well.",
      ["How kind of you to ask.", "She is very well.", "She asks after your mother.", "Daily."],
    )
    :bisi => (
      "Her mother is well, and engaged.",
      ["Wonderful! She's engaged!", "To the dentist!", "Not that dentist!", "His father!"],
    )
    :ngozi => (
      "Her mother is well.",
      ["She is well, thank you.", "She still has your dish.", "You still have hers.", "She knows."],
    )
    :fatou => (
      "Her mother is well on all counts.",
      ["First, the hip: good.", "Second, the eyes: good.", "Third, the temper:", "excellent."],
    )
    :zainab => (
      "Her mother is well, and watching.",
      ["She is well.", "She is behind that tree.", "She says I am slouching.", "Yes, Mama."],
    )
    :philomena => (
      "Her mother is well.",
      ["She is well.", "She is ninety-four.", "She tows only barges now.", "Doctor's orders."],
    )
    :yaa => (
      "Her mother is well.",
      [
        "Very well, thank you.",
        "She bit through a chain.",
        "It was not her chain.",
        "We sent yams.",
      ],
    )
    :guest(guest) => (
      "Her mother is well.",
      match guest.seat {
        :first => [
          "She is well, thank you.",
          "She packed my lunch.",
          "It came by barge.",
          "Do have some.",
        ]
        :second => [
          "She is very well.",
          "She has moved house.",
          "About forty meters.",
          "For the shade.",
        ]
        :third => [
          "She is well.",
          "She thinks I am a nurse.",
          "If you should see her,",
          "I am a nurse.",
        ]
        :fourth => [
          "Well, thank you.",
          "She has a new tooth.",
          "We don't know whose.",
          "It pulls left.",
        ]
      },
    )
  }
}
