// The eight strongwomen and their guests, each with one simple habit.
import ./manners { Topic, Wish, Woman, fresh_jaw }
import ./small_talk { Reply }
import ./tactics { Condition, Rule }

// A guest's place in the order of entry, which gives her a cloth, a face and her usual answers.
pub table Seat | id: Literal {
  first        | "first-guest"
  second       | "second-guest"
  third        | "third-guest"
  fourth       | "fourth-guest"
}

pub data Guest {
  seat: Seat,
  name: Text,
  habit: Text,
  rules: List<Rule> = [],
  answers: [Reply?; 3] = [none, none, none],  // those that her author wrote, by topic
}

pub type Contestant =
  | akosua
  | comfort
  | bisi
  | ngozi
  | fatou
  | zainab
  | philomena
  | yaa
  | guest(Frozen<Guest>)  // Every match of hers shares her rules, which may be many.

pub const the_eight: List<Contestant> = [
  :akosua,
  :comfort,
  :bisi,
  :ngozi,
  :fatou,
  :zainab,
  :philomena,
  :yaa,
]

fn Contestant.billing(self) -> (Literal, Str, Str) {
  match self {
    :akosua => ("akosua", "Akosua", "never speaks")
    :comfort => ("comfort", "Comfort", "asks after your mother at the dock")
    :bisi => ("bisi", "Bisi", "asks everything at once")
    :ngozi => ("ngozi", "Ngozi", "returns every question")
    :fatou => ("fatou", "Fatou", "does everything on schedule")
    :zainab => ("zainab", "Zainab", "turns sociable when losing")
    :philomena => ("philomena", "Philomena", "saves herself for later")
    :yaa => ("yaa", "Yaa", "asks when the current is hers")
    :guest(guest) => (guest.seat.id, guest.name, guest.habit)
  }
}

// What the picture's markup calls her. A guest's name could be anything, so it has no part in this.
pub fn Contestant.id(self) -> Literal { @billing().0 }

pub fn Contestant.title(self) -> Str { @billing().1 }

pub fn Contestant.habit(self) -> Str { @billing().2 }

// What a contestant can see. It's the same from either bank: a positive number is in her favor.
pub data View { beat: Size, me: Woman, rival: Woman, to_dock: Int, lead: Int, cross_current: Int }

pub fn Contestant.wish(self, view: View) -> Wish {
  claim if self is :akosua { result is not :ask(_) }

  // Comfort asks only after your mother, at her first chance in the last 15 m.
  claim if self is :comfort {
    if view.to_dock <= 1500 and view.me.may_ask(:mother, view.rival) {
      result == :ask(:mother)
    } else {
      result is not :ask(_)
    }
  }

  // A guest's name, seat and answers make no difference to her play.
  claim if self is :guest(guest) { result == tactics.wish(guest.rules, view) }

  if self is :guest(guest) { return tactics.wish(guest.rules, view) }

  question = @question(view)
  if question is some(topic) { return :ask(topic) }
  if @wants_rest(view) { :rest } else { :pull }
}

const shortest_first: [Topic; 3] = [:weather, :roof, :mother]
const longest_first: [Topic; 3] = [:mother, :roof, :weather]

fn Contestant.question(self, view: View) -> Topic? {
  match self {
    :comfort if view.to_dock <= 1500 => view.first_allowed([:mother])
    :bisi => view.first_allowed(shortest_first)
    :ngozi => view.first_allowed(view.rival.asked)
    :fatou if view.beat % 12 == 11 => view.first_allowed(shortest_first)
    :zainab if view.lead < -120 => view.first_allowed(shortest_first)
    :philomena if view.to_dock <= 3000 => view.first_allowed([:roof, :weather])
    :yaa if view.to_dock < 6000 and view.cross_current > 40 => view.first_allowed(longest_first)
    :akosua | :comfort | :fatou | :zainab | :philomena | :yaa | :guest(_) => none
  }
}

fn Contestant.wants_rest(self, view: View) -> Bool {
  is_final_haul = view.to_dock <= 900
  match self {
    :fatou => view.beat % 3 == 2
    :philomena => view.to_dock > 3000 and view.me.jaw < fresh_jaw - 1
    :akosua => view.me.jaw <= 7 and not is_final_haul
    :comfort | :bisi | :ngozi | :zainab | :yaa => view.me.jaw <= 5 and not is_final_haul
    :guest(_) => false
  }
}

fn View.first_allowed(self, topics: [Topic]) -> Topic? {
  topics.first_where(topic => @me.may_ask(topic, @rival))
}

// A guest with these lines always wishes what Comfort would:
//     ask mother when to-go < 1501
//     rest when jaw < 6 and to-go > 900
pub proof fn comfort_can_be_spelled_out(guest: Contestant, view: View) {
  require guest is :guest(entered)
    and entered.rules == [
      Rule {
        wish: :ask(:mother),
        conditions: [Condition { measure: :to_go, relation: :below, number: 1501 }],
      },
      Rule {
        wish: :rest,
        conditions: [
          Condition { measure: :jaw, relation: :below, number: 6 },
          Condition { measure: :to_go, relation: :above, number: 900 },
        ],
      },
    ]
  claim guest.wish(view) == Contestant.comfort.wish(view)
}
