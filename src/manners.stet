// What two women may do on a beat. A contestant only makes a wish, and this decides her act.
import ./canal { Bank }

// A woman may ask about each topic once in a match, and a full answer takes this many beats.
pub table Topic | answer_beats: Int {
  weather       | 2
  roof          | 3
  mother        | 4
}

pub const fresh_jaw = 12
const rest_recovery = 3
const spent_jaw_strength = 4

pub type Jaw = Int where 0 <= it <= fresh_jaw

// One beat's worth of an answer. Parts count from 0.
pub data Part { topic: Topic, index: Size }

pub type Wish = pull | rest | ask(Topic)

// A woman does just one of these on a beat.
pub type Act = pull | rest | ask(Topic) | answer(Part)

pub fn Act.is_talk(self) -> Bool { self is :ask(_) | :answer(_) }

pub type Woman {
  pub readonly jaw: Jaw = fresh_jaw,
  pub readonly asked: List<Topic> = [],
  pub readonly owes: Part? = none,  // the next part of the answer that she's giving
}
  // Nobody asks the same question twice.
  claim every topic in @asked { @asked.count(each => each == topic) == 1 }

pub fn Woman.new() -> Woman { Woman {} }

// It's rude to interrupt, so a question has to wait until nobody is answering.
pub fn Woman.may_ask(self, topic: Topic, rival: Woman) -> Bool {
  not @asked.has(topic) and @owes is none and rival.owes is none
}

// The strength that she puts on her rope during this act.
pub fn Woman.strength(self, act: Act) -> Int {
  claim (result > 0) == (act is :pull)
  claim if act is :ask(_) | :answer(_) | :rest { result == 0 }
  claim result == strength_on_rope(@jaw, act)

  if act is :pull { spent_jaw_strength + @jaw } else { 0 }
}

fn Woman.act_on(self, wish: Wish, rival: Woman) -> Act {
  if @owes is some(part) { return :answer(part) }
  match wish {
    :pull => :pull
    :ask(topic) if @may_ask(topic, rival) => :ask(topic)
    :ask(_) | :rest => :rest
  }
}

fn Woman.after(self, act: Act, rival_act: Act) -> Woman {
  proved require if act is :ask(topic) { not @asked.has(topic) }

  var woman = Woman { ..self, owes: none }
  match act {
    :pull => woman.jaw = max(@jaw - 1, 0)
    :rest => woman.jaw = min(@jaw + rest_recovery, fresh_jaw)
    :ask(topic) => woman.asked.push(topic)
    :answer(part) => if part.index + 1 < part.topic.answer_beats {
      woman.owes = Part { ..part, index: part.index + 1 }
    }
  }

  if rival_act is :ask(topic) { woman.owes = Part { topic, index: 0 } }
  woman
}

// One thing for each bank.
pub data Pair<T> { north: T, south: T }

pub fn Pair.on(self, bank: Bank) -> read T {
  claim if bank is :north { identical(result, @north) }
  claim if bank is :south { identical(result, @south) }

  if bank is :north { @north } else { @south }
}

// What the women did on one beat, and how it left them.
pub data Turn { acts: Pair<Act>, women: Pair<Woman> }

// Says that one woman kept her manners through a beat, on which her rival did `rival_act`.
pub spec fn is_polite(before: Woman, act: Act, rival_act: Act, after: Woman) -> Bool {
  // She says the part that she owes, and otherwise isn't answering.
  says_her_part = if before.owes is some(part) {
    act == :answer(part)
  } else {
    act is not :answer(_)
  }

  // She owes the next part until the answer is complete, or the first if she has just been asked.
  owes_the_rest = if act is :answer(part) and part.index + 1 < part.topic.answer_beats {
    after.owes is some(next) and next.topic == part.topic and next.index == part.index + 1
  } else if rival_act is :ask(topic) {
    after.owes is some(next) and next.topic == topic and next.index == 0
  } else {
    after.owes is none
  }

  never_interrupts = not (act is :ask(_) and rival_act is :answer(_))
  spends_her_question = if act is :ask(topic) {
    not before.asked.has(topic) and after.asked == before.asked + [topic]
  } else {
    after.asked == before.asked
  }

  says_her_part and owes_the_rest and never_interrupts and spends_her_question
}

// These two rules spell out their numbers, so that a slip in a constant can't change them too.
pub spec fn strength_on_rope(jaw: Int, act: Act) -> Int {
  if act is :pull { 4 + jaw } else { 0 }
}

pub spec fn jaw_after(jaw: Int, act: Act) -> Int {
  match act {
    :pull => if jaw == 0 { 0 } else { jaw - 1 }
    :rest => if jaw > 9 { 12 } else { jaw + 3 }
    :ask(_) | :answer(_) => jaw
  }
}

// Says that a woman got her wish, unless manners forbade it.
pub spec fn is_granted(woman: Woman, rival: Woman, wish: Wish, act: Act) -> Bool {
  if woman.owes is not none { return act is :answer(_) }
  match wish {
    :pull => act is :pull
    :rest => act is :rest
    :ask(topic) => if woman.asked.has(topic) or rival.owes is not none {
      act is :rest
    } else {
      act == :ask(topic)
    }
  }
}

pub fn take_turn(women: Pair<Woman>, wishes: Pair<Wish>) -> Turn {
  claim is_polite(women.north, result.acts.north, result.acts.south, result.women.north)
  claim is_polite(women.south, result.acts.south, result.acts.north, result.women.south)
  claim result.women.north.jaw == jaw_after(women.north.jaw, result.acts.north)
  claim result.women.south.jaw == jaw_after(women.south.jaw, result.acts.south)
  claim is_granted(women.north, women.south, wishes.north, result.acts.north)
  claim is_granted(women.south, women.north, wishes.south, result.acts.south)

  // Only an answer can keep a woman from pulling.
  claim (result.acts.north is :pull) == (wishes.north is :pull and women.north.owes is none)
  claim (result.acts.south is :pull) == (wishes.south is :pull and women.south.owes is none)

  north = women.north.act_on(wishes.north, women.south)
  south = women.south.act_on(wishes.south, women.north)
  Turn {
    acts: Pair { north, south },
    women: Pair { north: women.north.after(north, south), south: women.south.after(south, north) },
  }
}

// Once the match is over, any answer goes on, but nobody's jaw changes.
pub fn turn_after_match(women: Pair<Woman>) -> Turn {
  var turn = take_turn(women, Pair { north: :rest, south: :rest })
  turn.women.north.jaw = women.north.jaw
  turn.women.south.jaw = women.south.jaw
  turn
}
