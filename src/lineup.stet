// Who is entered: the eight, and then up to four guests.
import unicode
import ./contestants { Contestant, Guest, Seat, the_eight }
import ./manners { Topic }
import ./small_talk { Answer }
import ./tactics { Rule }

pub table Refusal | message: Str {
  full            | "there is room for only four guests"
  bad_name        | "a name is 1 to 12 printable characters, without spaces or commas"
  name_taken      | "another woman has that name"
  bad_habit       | "a habit is 1 to 34 printable characters"
  no_guest        | "a rule can't come before the first guest"
  no_speaker      | "an answer can't come before the first guest"
  answered        | "she already has an answer on that topic"
  bad_part        | "each part of an answer is 1 to 34 printable characters"
  wrong_length    | "an answer is a gist and then 2 parts for weather, 3 for roof or 4 for mother"
}

pub type Lineup { pub readonly guests: List<Guest> = [] }
  claim @guests.size <= 4 and every at, guest in @guests { Int(guest.seat) == at }

  // An answer has a part for each of its beats, and none left over.
  claim every guest in @guests {
    every topic: Topic {
      if guest.answers[Int(topic)] is some(answer) { answer.parts.size == topic.answer_beats }
    }
  }

pub fn Lineup.new() -> Lineup { Lineup {} }

pub fn Lineup.enter(edit self, name: Str, habit: Str) {
  seat = Seat.all.get(@guests.size) else fail Refusal.full
  if not is_printable(name, 12) or name.has(' ') or name.has(',') { fail Refusal.bad_name }

  // An accented letter can be encoded in two ways, which nobody could tell apart in the standings.
  if @entrants().any(woman => unicode.nfc(woman.name()) == unicode.nfc(name)) {
    fail Refusal.name_taken
  }

  if not is_printable(habit, 34) { fail Refusal.bad_habit }
  @guests.push(Guest { seat, name, habit })
}

fn is_printable(words: Str, max_characters: Int) -> Bool {
  1 <= unicode.grapheme_count(words) <= max_characters
    and words.char_list().all(unicode.is_printable)
}

// The rule is for the guest who was entered last.
pub fn Lineup.add_rule(edit self, take rule: Rule) {
  if @guests.is_empty() { fail Refusal.no_guest }
  @guests[@guests.size - 1].rules.push(rule)
}

// So is the answer. It has to fill the beats that any woman's would, since a shorter one would
// free her sooner, and the end of a longer one would go unsaid.
pub fn Lineup.add_answer(edit self, topic: Topic, take answer: Answer) {
  spec before = old @guests
  claim if fails { identical(@guests, before) }

  // It's hers alone, is kept as written, and replaces nothing.
  claim if succeeds {
    last = before.size - 1
    @guests.size == before.size
      and identical(@guests[..last], before[..last])
      and identical(@guests[last], Guest { ..before[last], answers: @guests[last].answers })
      and before[last].answers[Int(topic)] is none
      and every each: Topic {
        @guests[last].answers[Int(each)]
          == if each == topic { old answer } else { before[last].answers[Int(each)] }
      }
  }

  if @guests.is_empty() { fail Refusal.no_speaker }

  edit guest = @guests[@guests.size - 1]
  if guest.answers[Int(topic)] is not none { fail Refusal.answered }
  if not is_printable(answer.gist, 34) or not answer.parts.all(part => is_printable(part, 34)) {
    fail Refusal.bad_part
  }

  if answer.parts.size != topic.answer_beats { fail Refusal.wrong_length }
  guest.answers[Int(topic)] = answer
}

// Everyone, in order of entry.
pub fn Lineup.entrants(self) -> List<Contestant> {
  claim result.size == 8 + @guests.size and result[..8] == the_eight
  claim every at, guest in @guests { result[8 + at] is :guest(entered) and entered.value == guest }

  the_eight + @guests.map(guest => Contestant.guest(Frozen.of(guest)))
}
